# Counting Down the Till
A full-screen terminal program for closing a bakery's registers in Mexican pesos. Enter each drawer's count and sales, and a voucher for any other cash that left or entered it. It shows who is short, estimates tomorrow's need for change, and proposes swaps between drawers, a deposit and an order for rolls of coins. Then it prints a slip for each drawer, and one for the bank.

    stet build
    tmp/main data

`data` is the folder for the shop's records, and is made if it's missing. Each number and note is saved there just after it's entered.

## Closing a day
Tab and Shift-Tab turn the pages, the arrows and Page Up and Page Down move, and `q` quits. To fill in a cell, type a number and press Enter. Esc takes the number back, and Delete clears a cell of the count. In the middle of a number no letter is a command, not even `q`, so `3x50` stays in its cell and is refused.

| Page | What it's for |
|-|-|
| Count | Enter each drawer's coins, bills and cash sales, and on the first day what it opened with. If tomorrow will be busier or quieter, enter its sales too. `a` adds a drawer, and `x` removes the cursor's. |
| Vouchers | Cash that left or entered a drawer during the day. `a` adds one, and `x` removes one after asking. |
| Purchases | What customers typically spend and pay with. These start as a guess, so adjust them to your shop. `a` adds one, and `x` removes one. |
| Change | Each drawer's pieces beside those that it needs tomorrow. |
| Swaps | What each drawer hands to another. |
| Deposit | What stays in each drawer, and what is banked, with a column for any bills from the safe. |
| Rolls | The order. Set how many coins your bank puts in a roll here. |
| Slips | The slips as they'll be printed. |
| History | Each drawer's result at every closing. Enter shows a closing's slips, and `r` reopens the last day that's closed, to correct it. |

Press `c` and then `y` to close the day. The slips are saved in `data/slips/` and sent to the default printer with `lp`, and `p` prints them again. If they don't print, a red line says so until they do. Tomorrow's table starts from what each drawer keeps, plus its rolls.

The estimate of tomorrow's change has no margin. It just covers 20 replayed days, so a real day can need more. To keep more change, raise "Sales tomorrow".

## Adding and removing drawers
When a register is away, clear its column on Count, including "Opened with", and press `x` there. It then needs no sales and gets no slip, until you add it again. A drawer can't be removed while a voucher names it, or if it's the only one.

The others keep their numbers, so a shop can have just Drawers 1 and 3. `a` adds the lowest number that isn't on Count, and each drawer's results stay under its own number in History.

Records from an earlier version open as they were. Once this version has saved them, the earlier one can't read them.

## Vouchers
Enter these at any time of day. Press `a`, and fill in the row, with Enter after each cell. The line at the bottom says what to type. To change a part, move to its cell and type over it, or press Delete to clear it.

| Kind | Type | What happened | What else to enter |
|-|-|-|-|
| Paid out | `1` | Cash left the drawer and the shop. | The amount |
| Put in | `2` | Cash entered the drawer from outside. | The amount |
| Passed | `3` | Cash went to another drawer. | That drawer, under "To", and the amount |
| To safe | `4` | Bills went to the safe. | How many, under "Bills", and their value, under "Of" |

Each also has a drawer, and may have a note of up to 30 characters. While the cursor is on a note, every letter goes in it, so press Enter or Left before a command. A `?` marks a missing part. Until that's entered the voucher counts for nothing, and the day can't be closed.

A drawer's result allows for its vouchers, and its slip lists them. They don't change the plan. The safe's bills are sealed, so they join that day's deposit, and are never swapped or kept as change.

## Correcting a day
Reopening brings back the day's table and vouchers, with "Sales tomorrow" as the amounts that it was planned for. When you close it again, it keeps the number, date and time of its first closing. Under that date, its slips say "Correction 1", the next time "Correction 2", and so on, even if nothing changed. The highest is in force.
- If you change only cash sales or "Opened with", the results change. The swaps, the deposit, the order and tomorrow's opening cash stay as they were.
- If you change its vouchers, the results change, and so may the safe's part of the deposit. Nothing else does.
- If you change a count, sales tomorrow or the drawers, the day is planned afresh. So it is if the purchases or the roll sizes differ from what they were when you reopened it, unless they give the estimate and roll sizes that it was closed with.

While Count holds a reopened day, every page says "Correcting #2", with that day's date and time. The closing question says so too, and gives the results that the day was last closed with. History keeps those results, marked "reopened", and counts them in its totals. Enter there shows the day's last slips, but `p` doesn't print them.

Today's vouchers wait while an earlier day is reopened, even if you quit, and come back when it's closed again. A drawer can't be removed while one of them names it. If you've added or removed a drawer today, undo that before you reopen.

A new plan starts from the count before any swaps or deposit. The program can't know whether you've already moved the cash. If you have, put it back as it was counted before you follow the new slips.

To go back another day, clear the reopened day's counts, cash sales and sales tomorrow, and reopen again. Note them first, since you'll have to type them in again. Its vouchers come back by themselves. Don't enter tonight's count until "Correcting" has gone.

## Backups and lost records
The records are in `data/book.json`. Quit before you put a backup in its place, or move the folder.

If that file isn't what the open window last read or saved, the window leaves it alone and prints nothing. At your next entry, closing or `p`, a red line says that the records have changed. Note what you've entered since, as it isn't saved, and then quit and start again. If the file is only deleted, the window saves it again at your next entry, `p` or `q`.

The file is compared just before each save, and two windows on one computer take turns. But a copy that another program or computer makes at the very instant of a save can still be overwritten, and one at the instant of printing doesn't stop the slips.

If `book.json` is missing and there are saved slips, the program says so, changes nothing and exits with 1. Put the file or a backup of it back. Or, to start afresh, move `data/slips` out of `data`, or name a new folder.

After you put back an older backup, new days take the numbers of the days that it lacks. The saved slips of those are kept, under names such as `2-old-1.txt`.

## Which swaps it finds
Once the proposed swaps are made, no plain swap is left that would lower the number of rolls in the order.
- In a plain swap, one drawer hands over spare bills of one denomination. It gets exactly their value from another drawer, in spare pieces of one denomination of smaller value.
- A piece is spare if it was counted in that drawer, hasn't been handed over, and the drawer can do without it tomorrow.

The proposed swaps often mix denominations too, but the order isn't always the smallest possible. The search can miss a saving that takes:
- mixed denominations, or coins for coins
- two or more swaps, none of which saves a roll alone, as when two drawers each have half of what a third lacks
- passing pieces on through a third drawer, or sharing out differently those that an earlier swap took.

It counts rolls, and not what they cost.

## What's proved
The proofs cover the plan and the records, and not the screen, the paper or the disk. They don't rule out a crash. That each key runs its command is only tested.

### Every plan
- Every counted coin and bill ends up in exactly one drawer or the deposit.
- Both sides of a swap are worth the same. All of a drawer's swaps together use only pieces that were counted in it.
- What a drawer keeps and banks is worth just what was counted in it, so no swap moves a shortage.
- The deposit is exactly what the drawers bank, plus the bills that the day's vouchers sent to the safe. No coin goes to the safe.

### Every new plan
A corrected day may keep its old plan. These rules then go by the estimate and roll sizes that it was closed with, and an earlier version's plan may not meet them.
- The plan uses the numbers on the Purchases and Rolls pages, and no voucher. Each drawer's estimate is for its own sales tomorrow, or today's if those are left out.
- The estimate is the fewest pieces of each denomination that give every customer the usual change on every replayed day. A replayed day ends with the customer who brings it up to those sales.
- Each pair of drawers has at most one swap, in which no denomination goes both ways.
- A drawer has a use for the pieces in its estimate, and for stand-ins for any bills that it's missing. Those are the next smaller bills, then a $20 coin for a $20 bill, and one $10 coin toward a $50. All other pieces are spare.
- Every spare bill is banked, and no other bill or coin is.
- No drawer gives up a piece that the estimate says it needs. None ends up lacking more of anything, or ordering more rolls, than if it had made no swaps.
- Each drawer orders its own whole rolls. With them, it has every coin in its estimate, and every bill or its value in smaller pieces.
- With any one roll fewer, a drawer would lack a coin that it has a use for. Its spare coins don't count toward that, however many it has.
- Once the swaps are made, no plain swap is left that would lower the number of rolls ordered for its two drawers. The searches for swaps always end.

### Closing a day
- Closing records the proposed plan, the day's vouchers, and each drawer's own number, count, opening cash and sales. It's refused exactly when a drawer's sales are missing or a voucher is unfinished.
- A drawer's recorded shortage is its own opening cash and sales, plus what that day's vouchers brought in, less what they took out, less its count.
- After a closing, each drawer has a blank column. It opens with its count, less what it banked, plus its rolls, so a shortage isn't carried over.
- Only reopening takes back a closing. Even then it stays in the records just as it was, until that day is closed again.
- A day's first closing is recorded as no correction, and each one after it as a correction that's one higher.
- A new day gets the time at which it's closed. After that, nothing changes its number, date or time, even while it's reopened.
- Closing and reopening leave the purchases and the roll sizes alone, and change nothing if they're refused.

### Reopening a day
- Reopening brings back each drawer's count, opening cash and sales, and its sales tomorrow as an amount.
- It's refused exactly when nothing has been closed, or Count isn't as the closing left it: it has a count, any sales, other opening cash or other drawers.
- A reopened day gets a new plan if its drawers, counts or sales tomorrow have changed. So it does if the purchases or roll sizes have changed since it was reopened, unless they give the estimates and roll sizes that it was closed with. Otherwise it keeps its saved plan.
- Close a day, reopen it, change only cash sales, opening cash or vouchers, and close it again. It has the same swaps and order, and each drawer banks the same pieces and opens tomorrow with the same amount. That holds even if the purchases and roll sizes were changed before it was reopened.

That last rule is proved for going back one day.

### Vouchers
- A finished voucher counts exactly once, and only for the drawers that it names. One that passes cash adds up to nothing for the shop.
- Closing and reopening leave every day with its own vouchers, in order. Nothing changes those of a closed day, or those that are waiting.
- Entering a number or a note changes no voucher but its own.
- A new voucher starts with the first drawer on Count. No voucher is ever left naming a drawer that its day doesn't have, even while it's waiting.

### Drawers
- Only the cursor's drawer is removed. That's refused exactly when anything is entered in its column, it's the only one, or a voucher names it, on the page or waiting.
- Adding a drawer adds the lowest number that isn't on Count, with a clear column.
- Neither changes any other column. Both leave Count with at least one drawer, and its numbers in order with no two the same.
- Nothing else changes which drawers are on Count.

### Typing and saving
- While you're in the middle of a number or on a note, no command adds or removes a drawer or a purchase, adds a voucher, or asks to remove one or to close the day. Telling when you are is only tested.
- A character that goes in a cell doesn't itself change the records.
- The plan is never out of date with what's been entered.
- Any change counts as unsaved until it has been saved successfully, and no slips are printed until then.
- A save goes ahead only if it has just found book.json missing, or holding bytes that the window remembers as its own. That those are just what it last read or wrote is only tested, and so is the same check before printing.

## What's only tested
- That the replay draws purchases as often as their customers say, and the same ones on every run. That the usual change is the fewest pieces, though its value is proved.
- That a cashier who follows the plan never runs out of change on the replayed days, even with smaller pieces in place of bills.
- That useful mixed swaps are found, that no swap is empty, and which plain swap is chosen first.
- That the screen and the slips show the plan's numbers and the vouchers, and that the keys put numbers where they belong, and a number with a stray character is refused. That no letter quits or is offered in the middle of a number, and when a number begins and ends. The slips of random tables are read back and acted out.
- That the screen, the slips and History show each drawer under its own number, that a plan doesn't depend on the numbers, and where the cursor goes when a drawer is added or removed. That a removed drawer is still gone after a restart.
- That each part of a voucher is stored as it's typed or else refused, and that no letter of a note quits or is offered. The slips of random vouchers are read back and added up.
- That a reopened day keeps its date, its moves and its vouchers after a restart, that waiting vouchers are still there, and that an earlier version's records open, with each count and voucher under the drawer that it had.
- That History lists every day's last results, that every page and the closing question name a reopened day, and that each slip has its correction's number, even after a restart.
- That a line feed does all that Enter does.
- That changed records are reported, even when two windows save at once, and that a deleted book is saved again. That a missing one is noticed, and that no closing replaces another day's saved slips.
- Saving, loading and printing, including a kill, a power cut or a failing disk during a closing. Printing is tested with a stand-in for `lp`, and not on paper.
- That the largest numbers, a thousand drawers on Count, a thousand vouchers in a day and a ten-year history cause no panic.

## What's checked as it runs
- A number or a note is checked against its limits when it's entered, and when it's read from the file.
- That Count has a drawer, and its numbers in order with no two the same, is checked at every change to it, and when it's read from the file.
- A saved closing's swaps and deposit are checked as the file is read, even if it's reopened, and so is that it has a drawer, has its numbers in order and orders whole rolls. So is that its vouchers are finished, and that the vouchers of a closed day, on the page or waiting name drawers that are there. A file that fails is reported and left alone. An edit that keeps those rules isn't noticed.
