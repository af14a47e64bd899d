# Counting Down the Till
A full-screen terminal program for closing a bakery's registers in Mexican pesos. Enter each drawer's count and sales. It shows who is short, estimates tomorrow's need for change, and proposes swaps between drawers, a deposit and an order for rolls of coins. Then it prints a slip for each drawer, and one for the bank.

    stet build
    tmp/main data

`data` is the folder for the shop's records, and is made if it's missing. Each number is saved there just after it's entered.

## Closing a day
Tab and Shift-Tab turn the pages, the arrows and Page Up and Page Down move, and `q` quits. To fill in a cell, type a number and press Enter. Esc takes the number back, and Delete clears a cell of the count.

| Page | What it's for |
|-|-|
| Count | Enter each drawer's coins, bills and cash sales, and on the first day what it opened with. If tomorrow will be busier or quieter, enter its sales too. `a` adds a drawer, and `x` removes the last. |
| Purchases | What customers typically spend and pay with. These start as a guess, so adjust them to your shop. `a` adds one, and `x` removes one. |
| Change | Each drawer's pieces beside those that it needs tomorrow. |
| Swaps | What each drawer hands to another. |
| Deposit | What stays in each drawer, and what is banked. |
| Rolls | The order. Set how many coins your bank puts in a roll here. |
| Slips | The slips as they'll be printed. |
| History | Each drawer's result at every closing. Enter shows a closing's slips, and `r` reopens the last closing to correct it. |

Press `c` and then `y` to close the day. The slips are saved in `data/slips/` and sent to the default printer with `lp`, and `p` prints them again. Tomorrow's table starts from what each drawer keeps, plus its rolls.

## Which swaps it finds
Once the proposed swaps are made, no plain swap is left that would lower the number of rolls in the order.
- In a plain swap, one drawer hands over spare bills of one denomination. It gets exactly their value from another drawer, in spare pieces of one denomination of smaller value.
- A piece is spare if it was counted in that drawer, hasn't been handed over, and the drawer can do without it tomorrow.

The proposed swaps often mix denominations too, but the order isn't always the smallest possible. The search can miss a saving that takes:
- mixed denominations, or coins for coins
- two or more swaps, none of which saves a roll alone, as when two drawers each have half of what a third lacks
- passing pieces on through a third drawer, or sharing out differently those that an earlier swap took.

It counts rolls, and not what they cost.

## What's proved
These hold for every plan that the program proposes:
- Every counted coin and bill ends up in exactly one drawer or the deposit.
- Both sides of a swap are worth the same. All of a drawer's swaps together use only pieces that were counted in it.
- What a drawer keeps and banks is worth just what was counted in it, so no swap moves a shortage. Closing records each drawer's own count, opening cash and sales, and only reopening removes or changes a closing.
- No coin is banked, and no drawer gives up a piece that the estimate says it needs.
- Once the swaps are made, no plain swap is left that would lower the number of rolls that its two drawers lack.
- The order is in whole rolls. With them, each drawer has every coin in its estimate, and every bill or its value in smaller pieces.

## What's only tested
- The estimate itself, and that a cashier who follows the plan never runs out of change on the replayed days.
- That spare bills are banked, and that the plan orders no more rolls than the drawers lack after the swaps.
- That a drawer's spare pieces are all that it can do without, and that useful mixed swaps are found.
- That each pair of drawers has at most one swap, with no denomination going both ways, and that the search ends.
- That the screen and the slips show the plan's numbers, and that the keys put numbers where they belong.
- Carrying the drawers over to tomorrow, saving, loading and printing. Printing is tested with a stand-in for `lp`, and not on paper.

A saved closing's swaps and deposit are checked as the file is read, and so is that it has a drawer and orders whole rolls. A damaged file is reported and left alone.
