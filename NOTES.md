# Notes

## Open questions
None.

## Rules that must always hold
1. Every counted coin and bill ends up in exactly one drawer or the deposit. The deposit is exactly what the drawers bank, plus the bills that went to the safe that day.
2. In a swap, both drawers hand over the same amount, and only pieces that were counted in them. So a shortage stays with its own drawer.
3. No coin goes to the bank, and no drawer gives up change that it needs tomorrow.
4. The order is in whole rolls: enough for tomorrow's change, not a roll more, and none that a plain swap would save.
5. What's been entered, and every day that's been closed, is still there after a restart. The program never saves over records that it hasn't seen.
6. A closed day's results stay in History until it's closed again. It always keeps its number, date and time, and each correction is numbered one higher.
7. Correcting only a day's cash sales, opening cash or vouchers changes only its results and the safe's part of the deposit.
8. Every voucher counts exactly once, on its own day, and only for the drawers that it names. So passing cash never changes what the whole shop is short or over.
9. There's always a drawer on Count, no two have the same number, and none is removed with anything in its column.
10. No letter in the middle of a number is a command, and nor is any letter of a note, even its first.

## Other rules
### The plan
- A shortage is the opening cash plus the cash sales and the vouchers' net amount, less the count. It isn't carried into the next day, and a surplus is never set against it.
- There's no plan, and no closing, until every drawer's sales are entered, even as 0. Sales tomorrow are today's unless they're entered.
- A replayed day draws purchases at random until tomorrow's sales are reached, and is the same on every run. Customers pay and get change in the fewest pieces, with twenties as bills, and what they pay serves later customers.
- A bill that a drawer needs and can't get is made up of smaller bills, and in the end of $20 and $10 coins. Spare coins don't stand in for other coins. Every spare bill is banked.
- Each pair of drawers has at most one swap, in which no denomination goes both ways. First each pair, in order, trades what one lacks and the other can spare, paying in bills if it can. Then plain swaps are added, each the one that saves the most rolls with the fewest pieces. No swap leaves a drawer lacking more.
- Each roll goes whole to one drawer. Rolls don't reduce the deposit, and count as there by the next closing, so if they don't come, "Opened with" has to be lowered.

### Vouchers
- Vouchers don't change the plan, so the safe's bills are never swapped or kept as change. A voucher isn't checked against what its drawer held.
- A new one is "Paid out" of the first drawer on Count, and can name only drawers that are there. Changing its kind keeps its drawer and note, and its amount unless either kind is "To safe".
- An unfinished one has a `?` for each missing part. It's saved, counts for nothing, is on no slip, and stops only its own day from closing.
- A drawer's slip lists its vouchers. The bank's says how much is from the safe on any day that has a voucher, and Deposit has the safe's column only if bills went there.

### Drawers
- Drawers keep their numbers, and are shown and planned in that order. `a` adds the lowest number that isn't on Count, with that number's history, and moves the cursor there.
- A drawer can't be removed while a voucher names it, on the page or waiting. After a removal the cursor goes to the next drawer, or else the one before.
- History has a column for each drawer that's on Count or in any closing.

### Correcting
- A day can be reopened only while the next table is as its closing left it, with no count or sales, and the same drawers and opening cash. Its sales tomorrow come back as amounts.
- The vouchers on the page wait until the reopened day is closed again. After going back several days, each later day's vouchers come back, but not its count or drawers.
- The purchases and roll sizes make a new plan only if they differ from when the day was reopened, and don't give the estimate and roll sizes that it was closed with. A day that keeps its moves keeps its estimate and roll sizes, and rules 3 and 4 go by those. It does so even if the search would now find better swaps. If today's roll sizes differ, Rolls shows both.
- Every page names a reopened day, and the closing question gives its last results. History marks it "reopened", counts it in the totals, and shows its last slips but won't print them.
- Closing a day again is a correction even if nothing changed. A proposal's slips never have that line.

### Typing
- A count goes up to 9,999, sales up to $999,999.99, and a roll or a purchase's customers up to 999. A price or a payment goes up to $99,999.50 and a voucher up to $999,999.50, in steps of 50¢, which is the smallest coin. The safe takes 1 to 9,999 bills of one denomination.
- A note has up to 30 characters as a reader counts them, and no control character.
- A number may have a `$`, and commas between its thousands. One with any other mark is refused, and stays in its cell. Pasted text is ignored.
- A digit on a cell that can't be typed in turns the letter commands off too, until a key that isn't a character.
- A line feed is an Enter, unless the key before it was a carriage return, however long before.
- Raising a price above its payment raises the payment to match.

### Saving and printing
- A failed save is shown in red and retried, and slips wait for it. Quitting with an entry unsaved or slips unprinted says so and exits with 1. The next run doesn't remember them, and reopening a day forgets its unprinted slips.
- The records have changed if any byte of book.json has. Saving goes on once the file is as the window left it, or is deleted. A deleted file is saved again at the next entry, `p` or `q`, but a folder that's gone isn't made again.
- Only one window can have a folder open. A second can open a copy that's put in its place, and then only the first of the two to save can go on.
- A new day is dated by the computer's local time when it's closed. Its file of slips is replaced only when slips with the same number, date and time are printed.
- A file in `slips` counts as saved slips only if its name begins with a day's number and ends in `.txt`.

### Older records
- An earlier version's drawers are numbered from 1, and its corrections aren't counted.
- A day that an earlier version reopened keeps its moves only if today's purchases and roll sizes agree with its plan. One that the earliest versions left reopened is taken for a new day.
