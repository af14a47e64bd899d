// The book as its first version saved it, when a drawer's position gave its number.
part of book

data EntryV1 {
  opening: Opening = 0,
  sales: Sales? = none,
  sales_tomorrow: Sales? = none,
  counted: Counted = Cash {},
}

type EntriesV1 = List<EntryV1> where it.size > 0

data BookV1 {
  entries: EntriesV1 = [EntryV1 {}, EntryV1 {}],
  vouchers: List<Voucher> = [],
  purchases: Purchases = usual_purchases,
  rolls: RollSizes = RollSizes {},
  closings: List<Frozen<Closing>> = [],
  reopened: List<Frozen<Closing>> = [],
  reopenings: List<Frozen<Reopening>> = [],
}

pub BookV1 is Json

fn BookV1.numbered(take self) -> SavedBook {
  claim never panics

  BookV1 { entries, vouchers, purchases, rolls, closings, reopened, reopenings } = take self
  numbered = List.filled_by(entries.size, at => {
    EntryV1 { opening, sales, sales_tomorrow, counted } = entries[at]
    Entry { number: at + 1, opening, sales, sales_tomorrow, counted }
  })

  SavedBook { entries: numbered, vouchers, purchases, rolls, closings, reopened, reopenings }
}
