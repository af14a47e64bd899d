// Reads the records that were saved before drawers had numbers. A drawer was then known by its
// position, which is one less than its number.
import json { Json }
import ./book { Closing, Entry, Reopening, SavedBook }
import ./cash { Cash }
import ./drawer { Counted, Drawer, Opening, Sales }
import ./replay { Purchases, usual_purchases }
import ./reserve { RollSizes }
import ./settlement { Moves, Swap }
import ./voucher { Amount, Bill, BillCount, Kind, Note, Voucher }

data EntryV1 {
  opening: Opening = 0,
  sales: Sales? = none,
  sales_tomorrow: Sales? = none,
  counted: Counted = Cash {},
}

type EntriesV1 = List<EntryV1> where it.size > 0

pub data BookV1 {
  entries: EntriesV1 = [EntryV1 {}, EntryV1 {}],
  vouchers: List<Voucher> = [],
  purchases: Purchases = usual_purchases,
  rolls: RollSizes = RollSizes {},
  closings: List<Frozen<Closing>> = [],
  reopened: List<Frozen<Closing>> = [],
  reopenings: List<Frozen<Reopening>> = [],
}

pub BookV1 is Json

pub fn BookV1.numbered(take self) -> SavedBook {
  claim never panics

  BookV1 { entries, vouchers, purchases, rolls, closings, reopened, reopenings } = take self
  numbered = List.filled_by(entries.size, at => {
    EntryV1 { opening, sales, sales_tomorrow, counted } = entries[at]
    Entry { number: at + 1, opening, sales, sales_tomorrow, counted }
  })

  SavedBook { entries: numbered, vouchers, purchases, rolls, closings, reopened, reopenings }
}

data DrawerV1 { opening: Opening, sales: Sales, sales_tomorrow: Sales, counted: Counted }

pub data MovesV1 { drawers: List<DrawerV1>, swaps: List<Swap>, banked: List<Cash> }

pub MovesV1 is Json

pub fn MovesV1.numbered(take self) -> Moves {
  claim never panics

  drawers = List.filled_by(@drawers.size, at => {
    DrawerV1 { opening, sales, sales_tomorrow, counted } = @drawers[at]
    Drawer { number: at + 1, opening, sales, sales_tomorrow, counted }
  })

  Moves { drawers, swaps: @swaps, banked: @banked }
}

pub data VoucherV1 {
  kind: Kind = :paid_out,
  drawer: Size = 0,
  to: Size? = none,
  amount: Amount? = none,
  bills: BillCount? = none,
  bill: Bill? = none,
  note: Note = "",
}
  where to != drawer
    and (to is none or kind == :passed)
    and if kind == :to_safe { amount is none } else { bills is none and bill is none }

pub VoucherV1 is Json

pub fn VoucherV1.numbered(take self) -> Voucher {
  claim never panics

  VoucherV1 { kind, drawer, to, amount, bills, bill, note } = take self
  Voucher { kind, drawer: drawer + 1, to: to.map(at => at + 1), amount, bills, bill, note }
}
