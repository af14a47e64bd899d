# Counting Down the Till
This is a full-screen terminal program for closing a bakery's registers in Mexican pesos. You enter each drawer's count and sales. It shows who is short, estimates tomorrow's need for change, and proposes swaps between drawers, a deposit and an order for rolls of coins. Then it prints a slip for each drawer, and one for the bank.

## A first closing
Build the program, and give it a new or empty folder for the shop's records. Each entry is saved there as you make it.

    stet build
    tmp/main data

It opens on the Count page, with two drawers. In this example, every customer buys a $12 pastry with a $20 bill. Drawer 1 ends the day with only bills, and Drawer 2 with only coins.

| To do this | Press |
|-|-|
| Go to Purchases, and remove all but one. | Tab, Tab, and `x` 11 times |
| Make it $12, paid with $20, and go back. | `12` Enter, `20` Enter, Shift-Tab, Shift-Tab |
| Say that Drawer 1 opened with $530. | `530` Enter |
| Count one $500 and one $100. | Down, `1` Enter, Down, `1` Enter |
| Enter its cash sales of $120. | Down 9 times, `120` Enter |
| Skip "Sales tomorrow", and open Drawer 2 with $130. | Enter, `130` Enter |
| Count 30 x $5, 30 x $2 and 40 x $1. | Down 8 times, `30` Enter, `30` Enter, `40` Enter |
| Enter its cash sales of $120. | Down, Down, `120` Enter |
| Ask to close the day. | `c` |

The program shows the result:

    Drawer 1: short $50.00
    Drawer 2: exact
    Deposit: $600.00
    Rolls to order: $0.00

Press `y` to close the day, and then `q` to quit. These three slips, with your own date and time, are saved in `data/slips/1.txt` and sent to the default printer with `lp`.

    DRAWER 1                            DRAWER 2
    Closing #1 2027-01-08 21:30         Closing #1 2027-01-08 21:30
    ================================    ================================
    Opened with              $530.00    Opened with              $130.00
    Cash sales               $120.00    Cash sales               $120.00
    Counted                  $600.00    Counted                  $250.00
    Result              short $50.00    Result                     exact

    Give to Drawer 2         $100.00    Give to Drawer 1         $100.00
        1 x $100             $100.00       14 x $5                $70.00
                                           10 x $2                $20.00
    Get from Drawer 2        $100.00       10 x $1                $10.00
       14 x $5                $70.00
       10 x $2                $20.00    Get from Drawer 1        $100.00
       10 x $1                $10.00        1 x $100             $100.00

    Put in the deposit       $500.00    Put in the deposit       $100.00
        1 x $500             $500.00        1 x $100             $100.00

    Leave in the drawer      $100.00    Leave in the drawer      $150.00
       14 x $5                $70.00       16 x $5                $80.00
       10 x $2                $20.00       20 x $2                $40.00
       10 x $1                $10.00       30 x $1                $30.00

    Add from the bank        nothing    Add from the bank        nothing

    Opens tomorrow           $100.00    Opens tomorrow           $150.00

    Signed _________________________    Signed _________________________

    BANK
    Closing #1 2027-01-08 21:30
    ================================
    Deposit                  $600.00
        1 x $500             $500.00
        1 x $100             $100.00

    Order                    nothing

If they don't print, the day is still closed. A red line says so until `p` prints them, and quitting before then exits with 1. Tomorrow's table starts from what each drawer keeps, plus its rolls.

## The pages
Tab and Shift-Tab turn the pages, and the bottom lines say what you can type. Esc takes back a number, and Delete clears a cell. While you're in the middle of a number or on a note, no letter is a command, not even `q`.

| Page | What you do there |
|-|-|
| Count | Enter each drawer's cash and sales. `a` adds a drawer, and `x` removes one whose column is clear. |
| Vouchers | Record cash that was paid out, put in, passed to another drawer or sent to the safe. The results allow for it, and the safe's bills join the deposit. |
| Purchases | Say what customers typically spend and pay with. These start as a guess, so adjust them to your shop. |
| Change, Swaps, Deposit | See what each drawer needs tomorrow, hands to another, and keeps. |
| Rolls | See the order, and set how many coins your bank puts in a roll. |
| Slips | See the slips before they're printed. |
| History | See each drawer's result at every closing. Enter shows a closing's slips, and `r` reopens the last day. |

## Correcting a day
Reopen the day from History, correct it, and close it again. It keeps its number, date and time. Its slips then say "Correction 1", the next time "Correction 2", and the highest is in force.

Correcting cash sales, "Opened with" or vouchers leaves the swaps, the order and what the drawers bank as they were. Changing a count, sales tomorrow or the drawers makes a new plan, and so can changing the purchases or roll sizes. A new plan starts from the count before any swaps or deposit. If you've already moved the cash, put it back before you follow the new slips.

To go back another day, write down the reopened day's counts, cash sales and sales tomorrow, clear them, and reopen again. You'll have to type them in again. Don't enter tonight's count until "Correcting" has gone from the screen.

## Backups
The records are in `data/book.json`. Quit before you put a backup in its place, or move the folder.
- If that file changes while the program is open, it saves and prints nothing, and a red line says so. Write down what you've entered since, and then quit and start again. A copy that's made at the very instant of a save can still be overwritten, and one at the instant of printing doesn't stop the slips.
- If the file is missing and there are saved slips, the program won't start. Put the file back, or move `data/slips` out of `data` to start afresh.
- After you put back an older backup, new days take the numbers of the days that it lacks. The slips of those are kept, under names such as `2-old-1.txt`.
- A damaged file is reported and left alone, but an edit that still adds up isn't noticed.
- An earlier version's records open here, but it may not be able to read them once this one has saved them.

## Limits of the plan
The estimate of change has no margin. It just covers 20 replayed days, so a real day can need more. To keep more change, raise "Sales tomorrow".

No roll is ordered that a *plain swap* would save. In a plain swap, one drawer hands over spare bills of one denomination, and gets exactly their value from another, in spare pieces of one smaller denomination. A piece is spare if it was counted in that drawer, hasn't been handed over, and isn't needed there tomorrow.

The order still isn't always the smallest possible. The search counts rolls and not their cost, and it can miss a saving that takes mixed denominations, coins for coins, several swaps together or a third drawer.

## What's proved, and what's only tested
These rules are proved. The proofs are about the plan and the records, and they don't rule out a crash.
- Every counted coin and bill ends up in exactly one drawer or the deposit. Both sides of a swap are worth the same and use only pieces that were counted there, so no swap moves a shortage.
- A finished voucher counts exactly once, and only for the drawers that it names. The deposit is exactly what the drawers bank, plus the bills that went to the safe.
- In a new plan, the estimate is the fewest pieces that give every replayed customer the usual change. No coin is banked, and no drawer gives up a piece that its estimate needs. Each drawer orders just the whole rolls that it lacks, and no plain swap would save one. A corrected day may keep an older plan, which these rules don't cover.
- Closing records the proposed plan. A day then stays in the records until it's closed again, and never loses its number, date or time. Each correction is numbered one higher.
- If you reopen the last day and change only cash sales, opening cash or vouchers, its swaps, its order and what its drawers bank stay the same.
- A drawer isn't removed while its column has anything in it, or a voucher on the page or waiting names it.
- No slips are printed while a change is unsaved. A save goes ahead only if it has just found book.json missing, or holding bytes that the window remembers as its own.

The rest is only tested. That includes what the keys do, what the screen and the slips show, how the replay draws its customers, and finding mixed swaps. It also includes which bytes the window remembers, reading older records, and saving through a kill, a power cut or a failing disk. Printing is tested with a stand-in for `lp`, and not on paper. The limits on numbers and notes are checked as they're typed or read.
