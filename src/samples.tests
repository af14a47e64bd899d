// Books for the tests of several modules.
import zone { LocalTime }
import ./book { Book, Entry }
import ./cash { Cash }
import ./replay { Purchase }

pub fn closing_time() -> LocalTime {
  LocalTime.read("2027-01-08T21:40:00") else panic("it's a time")
}

// Both drawers need ten each of $1, $2 and $5. The first has only bills, and is $50 short. The
// second has $2 and $5 coins to spare, and is $3 over.
pub fn evening_book() -> Book {
  var book = Book.new()
  book.purchases = [Purchase { price: 12, paid: 20, customers: 1 }]
  book.entries = [
    Entry {
      opening: 500,
      sales: 120,
      counted: Cash.of([(1, :bill_500), (1, :bill_50), (1, :bill_20)]),
    },
    Entry {
      opening: 130,
      sales: 90,
      sales_tomorrow: 120,
      counted: Cash.of([(13, :coin_1), (30, :coin_2), (30, :coin_5)]),
    },
  ]
  book
}
