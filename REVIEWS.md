# Reviews

## 2027-01-09, of d14f670
**No bug found.**

### What was tried
All of it in the built program, on a terminal.
- Removing and adding drawers, with vouchers and reopenings, and odd numbers and notes.
- About 700 random shops, with random keys and screens from 1 x 1 up. None panicked. The printed slips of every closing were read back and acted out by a separate script, and each swap, deposit and result added up.
- Going back two days with changed purchases, and closing both again. The book came out the same.
- Folders written by five earlier builds, each left with a day reopened. Their slips came out the same.
- Signals, a kill and a closed terminal just after an entry, a second copy through a link, a pipe in place of the terminal, and an `lp` that fails or hangs.
- A book.json that's cut short, empty, foreign, newer or a link out of the folder. Each is refused and left alone.
- The largest counts and sales, and ten years of closings. An ordinary day on top of those takes under a second.

### For the owner to decide
The program does these as README.md or NOTES.md says, or neither rules them out. Each was seen, and could hurt a user. The worst come first.
1. **Nothing on the screen says that the table is a reopened day.** Close two days, go back to the first, and close it again. Count is now blank, like a new day, and History has lost day 2 and its shortages. Type tonight's count and close. It's recorded as day 2, with day 2's date and vouchers, and day 2's own count is gone for good. Should Count and the closing question name the day, or day 2's count come back?
2. **A removed drawer's cash drops out of the records.** Drawer 2 opens with $2,175. Clear that, as `x` requires, and remove it. No voucher, deposit or result says where the money went. Added again, it opens with $0, so the 60 x $10 still in it show as "over $600.00". Should it come back with what it last held?
3. **Rolls count as in the drawer before they come.** A drawer keeps $600 and orders $1,575. If the rolls don't come and nobody lowers "Opened with", it's "short $1,575.00" the next night. The plan also relies on them for tomorrow's first customers.
4. **Correcting a typo in the sales keeps the order that it caused.** Close one empty drawer with sales of 80000, reopen, and correct them to 8000. The order stays $14,375. It falls to $3,525 only if "Sales tomorrow" is corrected too.
5. **Rolls are ordered for a drawer that has plenty of coins.** One drawer with sales of $8,000, no bills and 2,000 of each coin up to $10 orders four rolls of $20 coins, for $1,600. Its spare $10 coins don't stand in for $20 bills. And three drawers that each lack a single $1 order three rolls.
6. **A voucher can be far more than its drawer held.** Paying $999,999.50 out of a drawer that had $2,200 closes with no warning but its "over" result. A smaller slip of that kind would hide a shortage.
7. **A book.json that's missing or replaced isn't noticed.** If it's missing, the program starts a new book, whose first closing overwrites slips/1.txt. A backup that's copied in while the program is open is overwritten at the next entry.
8. **Two small slips of the keyboard go through.** `1.500` is taken as $1.50, though `12.345` is refused. `x` on Purchases removes a row without asking, and there's no undo.
