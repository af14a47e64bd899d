# Notes

## Open questions
None.

## Rules that must always hold
1. Every coin and bill that I counted ends up in exactly one drawer or in the deposit.
2. In a swap, both drawers hand over the same amount, and only pieces that I counted in them.
3. A shortage stays recorded against its own drawer, whatever is swapped.
4. No coin goes to the bank, and no drawer gives up change that it needs tomorrow.
5. The order is in whole rolls: enough for tomorrow's change, and not a roll more.
6. No roll is ordered that a plain swap would save. README.md says what a plain swap is.
7. What I've entered, and every day that I've closed, is still there when I come back.
8. Correcting only a closed day's cash sales or opening cash moves no coin or bill, and changes no order. Correcting its vouchers changes only the results and the safe's part of the deposit.
9. A day keeps its date, however often I correct it.
10. No letter that I type in the middle of a number stores, adds or removes anything. No letter of a note is a command, not even its first.
11. Every voucher counts exactly once, on its own day, and only for the drawers that it names.
12. Passing cash between drawers never changes what the shop as a whole is short or over.
13. The deposit is exactly what the drawers bank, plus the bills that went to the safe that day.
14. There's always a drawer on Count, and no two have the same number.
15. A drawer is never removed with anything entered in its column.
16. A closed day's results stay in History until I close that day again.
17. The program never saves over records that it hasn't seen.
18. Each correction of a day is numbered one higher than the one before.

## Other rules
- A shortage is the opening cash plus the cash sales, plus what vouchers brought in, less what they took out, less the count. It isn't carried into the next day, and a surplus is never set against it.
- A drawer's need is the fewest pieces that get it through each of 20 replayed days. Each day draws purchases at random until tomorrow's sales are reached, and is the same on every run.
- In the replay, customers pay and get change in the fewest pieces, with twenties as bills. What they pay is available to later customers.
- A bill that a drawer needs and can't get is made up of smaller bills, and in the end of $20 and $10 coins, which can be ordered.
- Spare coins don't stand in for other coins.
- Each pair of drawers has at most one swap, in which no denomination goes both ways. Earlier drawers choose first.
- First each pair trades what one lacks and the other can spare, paying in bills if it can. Then plain swaps are added to that, each the one that saves its two drawers the most rolls, with the fewest pieces.
- Each roll goes whole to one drawer.
- Rolls are charged to the bank account, so they don't reduce the deposit, and are taken to be in the drawers by the next closing. If they don't come, the manager has to lower "Opened with", or the drawer shows short.
- There are no 10¢ or 20¢ coins, since shops round cash to 50¢.
- Vouchers don't change the estimate, the swaps, what each drawer keeps and banks, the order or tomorrow's opening cash. The safe's bills are never swapped or kept as change.
- A new voucher starts as "Paid out" of the first drawer on Count, with no amount. A number that isn't on Count is refused as its drawer or its "To". Changing its kind keeps its drawer and note, and its amount unless either kind is "To safe".
- An unfinished voucher is saved, but counts for nothing and is on no slip. The day can't be closed until it's finished or removed. One that's waiting doesn't stop an earlier day from closing.
- A voucher isn't checked against what its drawer held, so it can leave the drawer over.
- A voucher's amount is $0.50 to $999,999.50 in steps of 50¢, or 1 to 9,999 bills of one denomination for the safe.
- A note has up to 30 characters as a reader counts them, so a letter and its accent are one. One with a control character is refused. While the cursor is on a note, there are no letter commands.
- The Deposit page has the safe's column only if bills went there. The bank's slip says how much is from the safe on any day that has a voucher, even if that's nothing.
- The starting purchases and roll sizes are guesses, which the manager can change.
- The screen and the slips are in English.
- There's no plan, and the day can't be closed, until every drawer's sales are entered, even as 0.
- `x` on Count removes the cursor's drawer. It's refused, with a reason that names the drawer, if it's the only one, its column isn't clear, or a voucher names it, on the page or waiting. In the "All" column it removes nothing.
- After a removal the cursor stays on its row, and goes to the next drawer, or to the one before if there's no next.
- Drawers keep their numbers, and are shown and planned in that order. A removed one stays removed until it's added again. An earlier version's drawers are numbered from 1, as it showed them.
- `a` adds the lowest number that isn't on Count, with a clear column, and the cursor goes to the top of it. The drawer has that number's history.
- History has a column for each drawer that's on Count or in any closing that it lists. It's blank for a day that didn't have that drawer.
- The last closing can be reopened only while the next table is as that closing left it. So a change to its "Opened with", or a drawer that was added or removed, has to be undone first, and made again afterward. Another drawer in place of the removed one doesn't undo it. A voucher that names an added drawer has to be changed or removed first.
- When a day is reopened, the vouchers on the page wait as they stand, and come back when that day is closed again. After going back several days, a later day's vouchers come back, but its count is typed in again, and its drawers are added or removed again.
- After a reopening, sales tomorrow come back as the amounts that the day was planned for, and never as "same as today".
- A day that's closed keeps its swaps and slips, even if the search would now find better ones. It keeps its swaps, its order and what its drawers bank through a reopening too, unless its counts, sales tomorrow or drawers differ from its last closing's. Rule 6 is about a new plan, and such a day orders nothing new.
- The purchases and roll sizes plan a reopened day afresh only if they differ from what they were when that day was reopened. Even then it keeps its moves if they give the estimate and roll sizes that it was closed with. For a day that an earlier version reopened, that's the only test.
- A day that keeps its moves keeps its estimate and the size of its rolls too, and rules 4 and 5 go by those. If today's roll sizes differ, the Rolls page shows both.
- Slips are printed only for a closing that has been saved. A new day is numbered, and dated by the computer's local time when it's closed.
- A day that's closed again keeps the number, date and time of its first closing, even after a restart or going back through several days. Its old file of slips stays until the new ones are printed.
- Corrections that an earlier version made aren't counted, so such a day's next is "Correction 1". A proposal's slips never have that line.
- The closing question lists a reopened day's last results apart from the new ones, for the drawers that it had then.
- The earliest versions kept no record of a day that they left reopened. It's taken for a new day, and dated when it's closed. Its sales tomorrow stay as that version left them.
- A count goes up to 9,999, a drawer's sales up to $999,999.99, a price or a payment up to $99,999.50 in steps of 50¢, and a roll or a purchase's customers up to 999.
- A number may have a `$`, and commas between its thousands. One with any other mark in it, such as `120,50` or `20+15`, is refused. Pasted text is ignored.
- A line feed is an Enter, unless the key before it was a carriage return, however long before.
- Once anything has been typed in a cell, every letter goes in that cell, `q` included, and the bottom line offers no letter commands. They come back when the number is accepted or taken back.
- A digit on a cell that can't be typed in, such as a total, turns the letter commands off too, until Esc or any other key that isn't a character.
- Raising a price above its payment raises the payment to match.
- A failed save is shown in red and retried. Quitting while it still fails loses those changes, says so and exits with 1.
- Slips that couldn't be printed are reported in red until `p` prints them, or their day is reopened. Quitting before then says so again and exits with 1, and the next run doesn't remember it.
- Records have changed if any byte of book.json has. That's a failed save like any other, so it's retried, and goes through once the file is as the window left it, or is deleted.
- If they've changed, quitting exits with 1 only if an entry is unsaved or slips are waiting to be printed.
- A folder that's moved or deleted while it's open isn't made again, so saves fail until it's back.
- A file in `slips` counts as saved slips if its name begins with a day's number and ends in `.txt`. Nothing else there stops a new book.
- A file of slips is replaced only by slips with the same number, date and time. Any other is renamed first.
- Only one copy of the program can have a folder open. A second can open a copy that's put in its place, and then only the first of the two to save can go on.
