// What holds across a closing, a reopening and a second closing, and as the book is read.
part of book

// Closes a day, changes the purchases and roll sizes, reopens it, changes any of its cash sales and
// opening cash, replaces its vouchers, and closes it again. It has the same moves and time, and
// leaves the same table and vouchers for tomorrow.
pub fn correcting_moves_nothing(
  take book: Book,
  purchases: Purchases,
  rolls: RollSizes,
  corrections: [(Opening, Sales)],
  vouchers: [Voucher],
  first_time: LocalTime,
  second_time: LocalTime,
) -> ProofOnly<Bool> {
  proved require corrections.size == book.entries.size
  proved require every entry in book.entries { entry.sales is not none }
  proved require every voucher in book.vouchers { voucher.is_finished() }
  proved require every voucher in vouchers { voucher.is_finished() }
  claim succeeds and result

  day = book.closings.size
  book.close(first_time)
  spec first = book.closings[day]
  spec tomorrow = (book.entries, book.vouchers)

  (book.purchases, book.rolls) = (purchases, rolls)
  book.reopen()

  // So the day keeps its moves, whatever those purchases and roll sizes are.
  prove book.reopened[0].closing == first and book.reopened[0].was_reopened_with(purchases, rolls)
  book.entries = List.filled_by(corrections.size, at => {
    Entry { ..book.entries[at], opening: corrections[at].0, sales: corrections[at].1 }
  })

  book.vouchers = vouchers
  book.close(second_time)
  second = book.closings[day]
  proof_only(
    moves_alike(second.plan, first.plan)
      and second.time == first.time
      and (book.entries, book.vouchers) == tomorrow,
  )
}

proof fn reopenings_come_back(days: [ReopenedDay], reopenings: [Frozen<Reopening>]) {
  require every at, day in days { day.when_reopened == reopenings.get(at) }
  claim days.filter_map(day => day.when_reopened) == reopenings[..min(days.size, reopenings.size)]

  if days.size > 0 { reopenings_come_back(days[..days.size - 1], reopenings) }
}
