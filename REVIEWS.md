# Reviews

## 2027-01-09, of d14f670
**No bug found.**

### What was tried
All of it in the built program, on a terminal.
- Removing and adding drawers, with vouchers and reopenings, and odd numbers and notes.
- About 700 random shops, with random keys and screens from 1 x 1 up. None panicked. The printed slips of every closing were read back and acted out by a separate script, and each swap, deposit and result added up.
- Going back two days with changed purchases, and closing both again. The book came out the same.
- Folders written by five earlier builds, each left with a day reopened. Their slips came out the same.
- Signals, a kill and a closed terminal just after an entry, a second copy through a link, a pipe in place of the terminal, and an `lp` that fails or hangs.
- A book.json that's cut short, empty, foreign, newer or a link out of the folder. Each is refused and left alone.
- The largest counts and sales, and ten years of closings. An ordinary day on top of those takes under a second.

### For the owner to decide
The program does these as README.md or NOTES.md says, or neither rules them out. Each was seen, and could hurt a user. The worst come first.
1. **Nothing on the screen says that the table is a reopened day.** Close two days, go back to the first, and close it again. Count is now blank, like a new day, and History has lost day 2 and its shortages. Type tonight's count and close. It's recorded as day 2, with day 2's date and vouchers, and day 2's own count is gone for good. Should Count and the closing question name the day, or day 2's count come back?
2. **A removed drawer's cash drops out of the records.** Drawer 2 opens with $2,175. Clear that, as `x` requires, and remove it. No voucher, deposit or result says where the money went. Added again, it opens with $0, so the 60 x $10 still in it show as "over $600.00". Should it come back with what it last held?
3. **Rolls count as in the drawer before they come.** A drawer keeps $600 and orders $1,575. If the rolls don't come and nobody lowers "Opened with", it's "short $1,575.00" the next night. The plan also relies on them for tomorrow's first customers.
4. **Correcting a typo in the sales keeps the order that it caused.** Close one empty drawer with sales of 80000, reopen, and correct them to 8000. The order stays $14,375. It falls to $3,525 only if "Sales tomorrow" is corrected too.
5. **Rolls are ordered for a drawer that has plenty of coins.** One drawer with sales of $8,000, no bills and 2,000 of each coin up to $10 orders four rolls of $20 coins, for $1,600. Its spare $10 coins don't stand in for $20 bills. And three drawers that each lack a single $1 order three rolls.
6. **A voucher can be far more than its drawer held.** Paying $999,999.50 out of a drawer that had $2,200 closes with no warning but its "over" result. A smaller slip of that kind would hide a shortage.
7. **A book.json that's missing or replaced isn't noticed.** If it's missing, the program starts a new book, whose first closing overwrites slips/1.txt. A backup that's copied in while the program is open is overwritten at the next entry.
8. **Two small slips of the keyboard go through.** `1.500` is taken as $1.50, though `12.345` is refused. `x` on Purchases removes a row without asking, and there's no undo.

## 2027-01-09, second review, of 4b6651f
**Two bugs found.** Each needs an unusual setup, and neither is in the plan's arithmetic.

### What was tried
All of it in the built program, on a terminal, where the review above didn't look.
- Three shops of three drawers, for 120 days each. A script served new customers from what each plan left, and typed in each night's count. All 1,080 results were "exact". Making change from any pieces at hand, a drawer ran out on just one of those days.
- 100 random shops, each with its three drawers in all six orders.
- Ten time zone settings, and folder names with spaces, quotes, accents, a leading dash or missing parents, or inside another shop's folder. A stand-in for `lp` got the right file and the printer settings.
- Keypad, Alt, Ctrl and function keys in a number, typing before the screen is up, Ctrl-Z, and resizing during the closing question for 25 drawers.
- Notes with quotes, emoji, and wide, invisible or right-to-left characters, through a closing, a restart and a reopening.
- The folder moved, deleted or replaced while it's open.
- The time for an entry once there's a plan. It's under 0.1 s with 2,000 purchases, and 2 s with three drawers of the largest sales in 50c purchases.

### Bugs
1. **Once the folder has been replaced, two copies can have it open, and a closed day is lost.** Gap 7 above is close to this, but here a rule is broken, and what's lost is new work.
   - Input: run `tmp/main data` in a new folder, enter 100 as "Opened with", and leave it open. Run `mv data old; cp -r old data`, as when restoring a backup. In a second window run `tmp/main data`, enter sales of 500 and 700, close the day and quit. In the first window, enter any count.
   - Right answer: the second copy is refused, or else the closing survives. NOTES.md says that only one copy can have a folder open, and its rule 7 that every closed day is still there.
   - What it did: the second copy opened, closed and printed day 1, and exited with 0. After the entry in the first window, book.json had no closing. Neither window warned.
2. **An Enter that arrives as a line feed is dropped, and the numbers run together.** The keypad's Enter can arrive that way under tmux. So does any Enter that's typed before the screen is up.
   - Input: run it in tmux, from a terminal whose keypad Enter sends `Esc O M`. Move to Drawer 1's $1,000 row, type 2, 5 and 8 with the keypad's Enter after each, and press Down. `tmux send-keys KPEnter` gives the same key.
   - Right answer: 2 x $1,000, 5 x $500 and 8 x $200, which is $6,100. README.md says to type a number and press Enter, and outside tmux that key works.
   - What it did: it took 258 x $1,000, or $258,000, with no message. Likewise, without tmux, 500, Enter, 2, Enter before the screen was up, and then 5, Enter, saved "Opened with" as $50,025. The wrong number does show in its cell.

### For the owner to decide
The documents allow these. Each was seen, and could hurt a user. The worst come first.
1. **Corrected slips look just like the ones that they replace.** Close with 4 x $500, reopen, correct that to 3, and close again. Two bank slips now have the same number, date and time, one for $2,000 and one for $1,500. Neither says which is in force, and the records keep no trace of the first. Should a corrected slip say so?
2. **A drawer can spend hundreds of small coins on bills that it can do without.** Give three drawers sales of $8,000, and each 50 x 50c, 173 x $2, 116 x $5, 35 x $10, 4 x $20 bill and 8 x $50. Drawer 1 also has 523 x $1 and 13 x $100. Drawer 2 has 123 x $1, 7 x $100 and 10 x $200, and Drawer 3 has 12 x $100 and 3 x $200. Drawer 1, which alone would order nothing, counts out 400 x $1 for two $200s, and then banks four $100s. Drawer 3 orders a roll of $1. With Drawers 2 and 3 the other way round, nothing is ordered. In 29 of the 100 random shops, another order of the drawers gave fewer rolls. Should coins go first to the drawers that lack them?
3. **Skipping a voucher's note can reverse the voucher.** Enter $50 paid out of Drawer 1, which leaves the cursor on its note. Start the next voucher with `a`, 1, Enter, 2, Enter. None is added. The first gets the note "a1" and becomes "Put in", which moves Drawer 1's result by $100.
4. **Alt and a letter is a command, even in the middle of a number.** It's taken as Esc and then that letter. On Purchases, 12 and Alt-x removes the row, and on Count, 20 and Alt-a adds a drawer. Should rule 10 cover that?
5. **An amount is taken as a count.** `$500` in the $100 row is 500 bills, or $50,000. Should a count refuse a `$`?
6. **Correcting a typo in a price keeps the payment that it caused.** For $12 paid with $20, type a price of 120 and then 12. It's now paid with $120.
