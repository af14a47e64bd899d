// The book as book.json has it.
part of book

// The file has the two halves of each reopened day in separate lists, in the same order. The days
// that an earlier version reopened come last, and have no second half.
pub data SavedBook {
  entries: Entries = [Entry { number: 1 }, Entry { number: 2 }],
  vouchers: List<Voucher> = [],
  purchases: Purchases = usual_purchases,
  rolls: RollSizes = RollSizes {},
  closings: List<Frozen<Closing>> = [],
  reopened: List<Frozen<Closing>> = [],
  reopenings: List<Frozen<Reopening>> = [],
}

pub SavedBook is Json {
  is_saved = true
  version = 2
  fn upgrade(take old: BookV1) -> SavedBook { old.numbered() }
}

pub fn Book.to_saved(self) -> SavedBook {
  SavedBook {
    entries: @entries,
    vouchers: @vouchers,
    purchases: @purchases,
    rolls: @rolls,
    closings: @closings,
    reopened: @reopened.map(day => day.closing),
    reopenings: @reopened.filter_map(day => day.when_reopened) + @dayless,
  }
}

pub fn Book.from_saved(take saved: SavedBook) -> Book {
  claim result.to_saved() == old saved

  SavedBook { entries, vouchers, purchases, rolls, closings, reopened, reopenings } = take saved
  days = List.filled_by(reopened.size, at => {
    ReopenedDay { closing: reopened[at], when_reopened: reopenings.get(at) }
  })

  proof reopenings_come_back(days, reopenings)
  dayless = copy reopenings[min(reopened.size, reopenings.size)..]
  Book { entries, vouchers, purchases, rolls, closings, reopened: days, dayless }
}
