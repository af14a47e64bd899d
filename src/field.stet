// The numbers that the manager can type, and where each goes in the book.
import ./book { Book }
import ./cash { Denomination, Pesos }
import ./drawer { Opening, Sales, max_count }

// Each case starts with the position of its drawer.
pub type Field = pieces(Size, Denomination) | opening(Size) | sales(Size) | sales_tomorrow(Size)

pub table Rejection | message: Str {
  bad_count         | "A count is a whole number, up to 9,999."
  bad_opening       | "The opening cash is in pesos and centavos, up to $999,999,999.99."
  bad_sales         | "Sales are in pesos and centavos, up to $999,999.99."
}

// An empty text clears the field.
pub fn enter(edit book: Book, field: Field, typed: Str) {
  claim if fails { identical(book, old book) }

  match field {
    :pieces(at, kind) => {
      count = if typed.is_empty() { 0 } else { read_count(typed) else fail Rejection.bad_count }
      var counted = book.entries[at].counted
      counted.set(kind, count)
      book.entries[at].counted = counted
    }
    :opening(at) => book.entries[at].opening = if typed.is_empty() {
      0
    } else {
      read_opening(typed)
    }
    :sales(at) => book.entries[at].sales = read_sales(typed)
    :sales_tomorrow(at) => book.entries[at].sales_tomorrow = read_sales(typed)
  }
}

fn read_count(typed: Str) -> Size? {
  count = try typed.to_int()
  if 0 <= count <= max_count { count } else { none }
}

fn read_opening(typed: Str) -> Opening {
  amount = Pesos.read(typed) else fail Rejection.bad_opening
  Opening.of(amount) else fail Rejection.bad_opening
}

fn read_sales(typed: Str) -> Sales? {
  if typed.is_empty() { return none }
  amount = Pesos.read(typed) else fail Rejection.bad_sales
  some(Sales.of(amount) else fail Rejection.bad_sales)
}
