// Books and drawers for the tests of several modules.
import random
import zone { LocalTime }
import ./book { Book, Entry }
import ./cash { Cash, Denomination, Pesos, Pieces }
import ./drawer { Drawer, DrawerNumber }
import ./plan { Plan }
import ./replay { Purchase }
import ./reserve { spare }
import ./swaps { Trader }
import ./voucher { Amount, Kind, Voucher }

pub fn closing_time() -> LocalTime { evening_of(8, "21:40") }

// `day` is in January 2027.
pub fn evening_of(day: Int, time: Str = "21:30") -> LocalTime {
  LocalTime.read("2027-01-{day.zero_pad(2)}T{time}:00") else panic("it's a time")
}

// Both drawers need ten each of $1, $2 and $5. The first has only bills, and is $50 short. The
// second has $2 and $5 coins to spare, and is $3 over.
pub fn evening_book() -> Book {
  var book = Book.new()
  book.purchases = [Purchase { price: 12, paid: 20, customers: 1 }]
  book.entries = [
    Entry {
      number: 1,
      opening: 500,
      sales: 120,
      counted: Cash.of([(1, :bill_500), (1, :bill_50), (1, :bill_20)]),
    },
    Entry {
      number: 2,
      opening: 130,
      sales: 90,
      sales_tomorrow: 120,
      counted: Cash.of([(13, :coin_1), (30, :coin_2), (30, :coin_5)]),
    },
  ]
  book
}

// Whether the book is as it should be once that evening has been closed and reopened.
pub fn is_evening_reopened(book: Book) -> Bool {
  var evening = evening_book()
  evening.entries[0].sales_tomorrow = 120
  (book.entries, book.purchases, book.rolls) == (evening.entries, evening.purchases, evening.rolls)
    and book.closings.is_empty()
}

// The only drawer sold $210, but was closed on 2 January with sales of $120. So it's $90 over. It
// banks twenty $20 bills, orders nothing, and opens tomorrow with $760.
pub fn mistaken_book() -> Book {
  var book = Book.new()
  book.purchases = [Purchase { price: 12, paid: 50, customers: 1 }]
  counted = Cash.of([(30, :bill_20), (40, :coin_10), (20, :coin_5), (20, :coin_2), (20, :coin_1)])
  book.entries = [Entry { number: 1, opening: 950, sales: 120, counted }]
  book.close(evening_of(2))
  book
}

// The first drawer is $500 short and the second is $160 over, but for any vouchers. Each banks ten
// $20 bills, and the second four $50s too. They open tomorrow with $1,900 and $380.
pub fn bakery_book(vouchers: [Voucher] = []) -> Book {
  var book = Book.new()
  book.purchases = [Purchase { price: 12, paid: 50, customers: 1 }]
  book.entries = [
    column(2_000, 600, [0, 0, 0, 0, 0, 60, 0, 50, 50, 50, 50, 0]),
    column(500, 120, [0, 0, 0, 0, 4, 20, 0, 10, 10, 10, 10, 0], number: 2),
  ].map(drawer => Entry {
    number: drawer.number,
    opening: drawer.opening,
    sales: drawer.sales,
    counted: drawer.counted,
  })

  add_vouchers(edit book, vouchers)
  book
}

pub fn plan_of(book: Book) -> Plan { book.proposal() else panic("its sales are entered") }

pub fn add_vouchers(edit book: Book, vouchers: [Voucher]) {
  for voucher in vouchers {
    book.add_voucher()
    book.replace_voucher(book.vouchers.size - 1, voucher)
  }
}

// These take $485.50 out of the first drawer, and bring $160 into the second.
pub fn bakery_vouchers() -> List<Voucher> {
  [
    Voucher { kind: :paid_out, drawer: 1, amount: 185.50, note: "azúcar" },
    Voucher { kind: :to_safe, drawer: 1, bills: 4, bill: :bill_50 },
    Voucher { kind: :passed, drawer: 1, to: 2, amount: 100 },
    Voucher { kind: :put_in, drawer: 2, amount: 60, note: "cambio" },
  ]
}

// What's typed on the Vouchers page to enter those.
pub const bakery_voucher_keys =
  "a\r\r185.50\razúcar\r" + "a4\r\r4\r50\r\r" + "a3\r\r2\r100\r\r" + "a2\r2\r60\rcambio\r"

// The counts go from the $1,000 down to the 50c, as they do on the screen.
pub fn column(opening: Pesos, sales: Pesos, counts: [Int; 12], number: DrawerNumber = 1) -> Drawer {
  var counted = Cash {}
  for at, kind in Denomination.all.reversed() { counted.set(kind, counts[at]) }
  Drawer { number, opening, sales, sales_tomorrow: sales, counted }
}

// Two to five drawers, each of which has hardly any of some denominations and plenty of others.
// Their numbers may have gaps.
pub fn uneven_drawers(edit rng: random.Rng) -> List<Drawer> {
  var number = 0
  List.filled_by(rng.between(2, 5), _ => {
    number += rng.between(1, 2)
    var counts = [0; 12]
    for at in 0..12 {
      counts[at] = rng.below(if rng.chance(0.5) { 4 } else { 10 + 15 * at })
    }

    column(0, Pesos(rng.below(3_000)), counts, number)
  })
}

// A drawer that offers all that it can do without.
pub fn trader(need: [(Pieces, Denomination)], held: [(Pieces, Denomination)]) -> Trader {
  Trader { need: Cash.of(need), held: Cash.of(held), spare: spare(Cash.of(need), Cash.of(held)) }
}

// A finished voucher of any kind, in a shop that has at least two drawers.
pub fn any_voucher(edit rng: random.Rng, drawers: [DrawerNumber]) -> Voucher {
  at = rng.below(drawers.size)
  drawer = drawers[at]
  amount = Amount(Pesos.units(50 * rng.between(1, 1_999_999)))
  kind = Kind.all[rng.below(Kind.all.size)]
  match kind {
    :paid_out | :put_in => Voucher { kind, drawer, amount }
    :passed => Voucher {
      kind,
      drawer,
      amount,
      to: drawers[(at + rng.between(1, drawers.size - 1)) % drawers.size],
    }
    :to_safe => {
      Voucher {
        kind,
        drawer,
        bills: rng.between(1, 9_999),
        bill: Denomination.all[rng.between(6, 11)],
      }
    }
  }
}
