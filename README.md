# Counting Down the Till
A full-screen terminal program for closing a bakery's registers in Mexican pesos. Enter each drawer's count and sales. It shows who is short, estimates tomorrow's need for change, and proposes swaps between drawers, a deposit and an order for rolls of coins. Then it prints a slip for each drawer, and one for the bank.

    stet build
    tmp/main data

`data` is the folder for the shop's records, and is made if it's missing. Each number is saved there just after it's entered.

## Closing a day
Tab and Shift-Tab turn the pages, the arrows and Page Up and Page Down move, and `q` quits. To fill in a cell, type a number and press Enter. Esc takes the number back, and Delete clears a cell of the count. In the middle of a number no letter is a command, not even `q`, so `3x50` stays in its cell and is refused.

| Page | What it's for |
|-|-|
| Count | Enter each drawer's coins, bills and cash sales, and on the first day what it opened with. If tomorrow will be busier or quieter, enter its sales too. `a` adds a drawer, and `x` removes the last. |
| Purchases | What customers typically spend and pay with. These start as a guess, so adjust them to your shop. `a` adds one, and `x` removes one. |
| Change | Each drawer's pieces beside those that it needs tomorrow. |
| Swaps | What each drawer hands to another. |
| Deposit | What stays in each drawer, and what is banked. |
| Rolls | The order. Set how many coins your bank puts in a roll here. |
| Slips | The slips as they'll be printed. |
| History | Each drawer's result at every closing. Enter shows a closing's slips, and `r` reopens the last closing to correct it. |

Press `c` and then `y` to close the day. The slips are saved in `data/slips/` and sent to the default printer with `lp`, and `p` prints them again. If they don't print, a red line says so until they do. Tomorrow's table starts from what each drawer keeps, plus its rolls.

The estimate of tomorrow's change has no margin. It just covers 20 replayed days, so a real day can need more. To keep more change, raise "Sales tomorrow".

## Correcting a day
Reopening brings back the day's table, with "Sales tomorrow" as the amounts that it was planned for. When you close it again, it keeps the number, date and time of its first closing.
- If you change only cash sales or "Opened with", the results change. The swaps, the deposit, the order and tomorrow's opening cash stay as they were.
- If you change a count, sales tomorrow or the drawers, the day is planned afresh. So it is if the purchases or the roll sizes have changed since it was closed, even before you reopened it.

A new plan starts from the count before any swaps or deposit. The program can't know whether you've already moved the cash. If you have, put it back as it was counted before you follow the new slips.

To go back another day, clear the reopened day's counts, cash sales and sales tomorrow, and reopen again. Note them first, since you'll have to type them in again.

## Which swaps it finds
Once the proposed swaps are made, no plain swap is left that would lower the number of rolls in the order.
- In a plain swap, one drawer hands over spare bills of one denomination. It gets exactly their value from another drawer, in spare pieces of one denomination of smaller value.
- A piece is spare if it was counted in that drawer, hasn't been handed over, and the drawer can do without it tomorrow.

The proposed swaps often mix denominations too, but the order isn't always the smallest possible. The search can miss a saving that takes:
- mixed denominations, or coins for coins
- two or more swaps, none of which saves a roll alone, as when two drawers each have half of what a third lacks
- passing pieces on through a third drawer, or sharing out differently those that an earlier swap took.

It counts rolls, and not what they cost.

## What's proved
These hold for every plan that the program proposes:
- Every counted coin and bill ends up in exactly one drawer or the deposit.
- Both sides of a swap are worth the same. All of a drawer's swaps together use only pieces that were counted in it.
- What a drawer keeps and banks is worth just what was counted in it, so no swap moves a shortage.
- The plan uses the book's purchases and roll sizes. Each drawer's estimate is for its own sales tomorrow, or today's if those are left out.
- The estimate is the fewest pieces of each denomination that give every customer the usual change on every replayed day. A replayed day ends with the customer who brings it up to those sales.

These hold for every new plan. A corrected day that keeps its moves has the ones that it was closed with, which an earlier version may have planned.
- Each pair of drawers has at most one swap, in which no denomination goes both ways.
- A drawer has a use for the pieces in its estimate, and for the smaller ones that stand in for bills that it's missing. All the rest are spare. Every spare bill is banked, and no other bill or coin is.
- No drawer gives up a piece that the estimate says it needs. None ends up lacking more of anything, or ordering more rolls, than if it had made no swaps.
- The order is in whole rolls. With them, each drawer has every coin in its estimate, and every bill or its value in smaller pieces. With any one roll fewer, it would lack a coin that it has a use for.
- Once the swaps are made, no plain swap is left that would lower the number of rolls ordered for its two drawers. The searches for swaps always end.

And these hold of the book:
- Closing records the proposed plan, with each drawer's own count, opening cash and sales. It's refused only if a drawer's sales are missing, and only reopening removes or changes a closing.
- A closing's result for a drawer is that drawer's own opening cash and sales, less what it kept and banked.
- After a closing, each drawer has a blank column that opens with what it kept plus its rolls. That's its count, less its deposit, plus its rolls, so a shortage isn't carried over.
- Reopening brings back each drawer's count, opening cash, sales and sales tomorrow, which is always an amount. It's refused exactly when nothing has been closed, or the table that it would replace isn't as the closing left it: it has a count, any sales, other opening cash or another number of drawers.
- If you close a day, reopen it, change only cash sales or opening cash and close it again, it has the same swaps, deposit and order, and leaves the same table for tomorrow.
- A reopened day keeps its saved moves if its counts, sales tomorrow, estimates and roll sizes are the same as they were. Any other table gets a new plan.
- Nothing changes the number, date or time of a day that has been closed, even while it's reopened. A new day gets the time at which it's closed.
- The commands that add or remove a drawer or a purchase, or ask to close the day, never run in the middle of a number. Typing a character leaves the book alone.
- Closing and reopening leave the purchases and the roll sizes alone, and change nothing if they're refused.
- The plan that's kept for the screen is always the one for the book as it stands.
- Any change marks the book as unsaved until a save of that book has succeeded, and no slips are printed while it's marked.

The proofs are about calls that return. They don't rule out a panic, and they stop at the plan and the book, short of the screen, the paper and the disk.

## What's only tested
- That the replay draws purchases as often as their customers say, and the same ones on every run. That the usual change is the fewest pieces, though its value is proved.
- That a cashier who follows the plan never runs out of change on the replayed days, even with smaller pieces in place of bills.
- That useful mixed swaps are found, that no swap is empty, and which plain swap is chosen first.
- That the screen and the slips show the plan's numbers, and that the keys put numbers where they belong, and a number with a stray character is refused. That no letter quits or is offered in the middle of a number, and when a number begins and ends. The slips of random tables are read back and acted out.
- That a reopened day keeps its date and its moves after a restart, and that an earlier version's records open.
- Saving, loading and printing, including a kill, a power cut or a failing disk during a closing. Printing is tested with a stand-in for `lp`, and not on paper.
- That the largest numbers and a ten-year history cause no panic.

## What's checked as it runs
- A number is checked against its limits when it's entered, and when it's read from the file.
- A saved closing's swaps and deposit are checked as the file is read, even if it's reopened, and so is that it has a drawer and orders whole rolls. A file that fails is reported and left alone. An edit that keeps those rules isn't noticed.
