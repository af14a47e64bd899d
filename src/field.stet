// The numbers that the manager can type, and where each goes in the book.
import ./book { Book }
import ./cash { Denomination, Pesos }
import ./drawer { Opening, Sales, max_count }
import ./replay { Customers, Price, Purchase }
import ./reserve { Coin, RollSize }

// Each Size is the position of a drawer, or of a purchase.
pub type Field =
  | pieces(Size, Denomination)
  | opening(Size)
  | sales(Size)
  | sales_tomorrow(Size)
  | price(Size)
  | paid(Size)
  | customers(Size)
  | roll_size(Coin)

pub table Rejection | message: Str {
  not_a_number      | "Type just one number, such as 1250.50. Esc takes it back."
  bad_count         | "A count is a whole number, up to 9,999."
  bad_opening       | "The opening cash is in pesos and centavos, up to $9,999,999,999.99."
  bad_sales         | "Sales are in pesos and centavos, up to $999,999.99."
  bad_price         | "A price or a payment goes in steps of 50c, from $0.50 to $99,999.50."
  underpaid         | "The payment can't be less than the price."
  bad_customers     | "The number of customers is from 1 to 999."
  bad_roll_size     | "A roll holds from 1 to 999 coins."
}

// An empty text clears a drawer's field, and is rejected by the others.
pub fn enter(edit book: Book, field: Field, text: Str) {
  claim if fails { identical(book, old book) }
  claim book.closings == old book.closings and book.reopened == old book.reopened
  claim book.reopenings == old book.reopenings

  typed = bare_number(text) else fail Rejection.not_a_number
  match field {
    :pieces(at, kind) => {
      count = if typed.is_empty() { 0 } else { read_count(typed) else fail Rejection.bad_count }
      var counted = book.entries[at].counted
      counted.set(kind, count)

      // allow(slow-guard): there are only twelve counts.
      book.entries[at].counted = counted
    }
    :opening(at) => book.entries[at].opening = if typed.is_empty() {
      0
    } else {
      read_opening(typed)
    }
    :sales(at) => book.entries[at].sales = read_sales(typed)
    :sales_tomorrow(at) => book.entries[at].sales_tomorrow = read_sales(typed)
    :price(at) => {
      // The price is typed first, so the payment rises with it if it has to.
      price = read_price(typed)
      purchase = book.purchases[at]
      book.purchases[at] = Purchase { ..purchase, price, paid: max(purchase.paid, price) }
    }
    :paid(at) => {
      paid = read_price(typed)
      if paid < book.purchases[at].price { fail Rejection.underpaid }
      book.purchases[at].paid = paid
    }
    :customers(at) => {
      number = typed.to_int() else fail Rejection.bad_customers
      book.purchases[at].customers = Customers.of(number) else fail Rejection.bad_customers
    }
    :roll_size(coin) => {
      number = typed.to_int() else fail Rejection.bad_roll_size
      book.rolls.set(coin, RollSize.of(number) else fail Rejection.bad_roll_size)
    }
  }
}

// Leaves only digits and points. A $ and commas may stand only where the screen would put them.
fn bare_number(text: Str) -> Text? {
  if text.is_empty() { return "" }

  number = text.trim().trim_prefix("$")
  whole = number.cut('.').0
  digits = whole.replace(",", "")
  if whole != digits and whole != (try digits.to_int()).with_commas() { return none }

  bare = digits + number.trim_prefix(whole)
  if bare.is_empty() or bare.bytes.any(byte => byte is not '0'..='9' | '.') { none } else { bare }
}

fn read_count(typed: Str) -> Size? {
  count = try typed.to_int()
  if 0 <= count <= max_count { count } else { none }
}

fn read_opening(typed: Str) -> Opening {
  amount = Pesos.read(typed) else fail Rejection.bad_opening
  Opening.of(amount) else fail Rejection.bad_opening
}

fn read_sales(typed: Str) -> Sales? {
  if typed.is_empty() { return none }
  amount = Pesos.read(typed) else fail Rejection.bad_sales
  some(Sales.of(amount) else fail Rejection.bad_sales)
}

fn read_price(typed: Str) -> Price {
  amount = Pesos.read(typed) else fail Rejection.bad_price
  Price.of(amount) else fail Rejection.bad_price
}
