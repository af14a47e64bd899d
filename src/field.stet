// The numbers and notes that the manager can type, and where each goes in the book.
import ./book { Book, same_drawers }
import ./cash { Denomination, Pesos }
import ./drawer { DrawerNumber, Opening, Sales, max_count }
import ./replay { Customers, Price, Purchase }
import ./reserve { Coin, RollSize }
import ./voucher { Amount, Bill, BillCount, Kind, Note, Part, Voucher }

// Each Size is the position of a drawer, a purchase or a voucher.
pub type Field =
  | pieces(Size, Denomination)
  | opening(Size)
  | sales(Size)
  | sales_tomorrow(Size)
  | price(Size)
  | paid(Size)
  | customers(Size)
  | roll_size(Coin)
  | voucher(Size, Part)

pub table Rejection | message: Str {
  not_a_number      | "Type just one number, such as 1250.50. Esc takes it back."
  bad_count         | "A count is a whole number, up to 9,999."
  bad_opening       | "The opening cash is in pesos and centavos, up to $9,999,999,999.99."
  bad_sales         | "Sales are in pesos and centavos, up to $999,999.99."
  bad_price         | "A price or a payment goes in steps of 50c, from $0.50 to $99,999.50."
  underpaid         | "The payment can't be less than the price."
  bad_customers     | "The number of customers is from 1 to 999."
  bad_roll_size     | "A roll holds from 1 to 999 coins."
  bad_kind          | "Type 1 for Paid out, 2 for Put in, 3 for Passed or 4 for To safe."
  no_such_drawer    | "There's no such drawer. Type just the number of one that's on Count."
  same_drawer       | "Cash has to be passed to a different drawer. To reverse it, first delete \"To\"."
  bad_amount        | "An amount goes in steps of 50c, from $0.50 to $999,999.50."
  bad_bill_count    | "The number of bills is a whole number, from 1 to 9,999."
  bad_bill          | "Only bills go to the safe, and no coins. Type 20, 50, 100, 200, 500 or 1000."
  bad_note          | "A note has up to 30 characters, and none of them can be a control character."
}

// An empty text clears a drawer's field, or any part of a voucher but its kind and drawer. It's
// rejected by the others.
pub fn enter(edit book: Book, field: Field, text: Str) {
  claim if fails { identical(book, old book) }
  claim book.closings == old book.closings and book.reopened == old book.reopened
  claim book.dayless == old book.dayless and same_drawers(old book.entries, book.entries)

  // No voucher changes but the one that's typed in.
  claim book.vouchers.size == (old book.vouchers).size and every other, voucher in book.vouchers {
    (field is :voucher(at, _) and at == other) or voucher == (old book.vouchers)[other]
  }

  match field {
    :pieces(at, kind) => {
      var counted = book.entries[at].counted
      counted.set(kind, read_count(text))

      // allow(slow-guard): there are only twelve counts.
      book.entries[at].counted = counted
    }
    :opening(at) => book.entries[at].opening = read_opening(text)
    :sales(at) => book.entries[at].sales = read_sales(text)
    :sales_tomorrow(at) => book.entries[at].sales_tomorrow = read_sales(text)
    :price(at) => {
      // The price is typed first, so the payment rises with it if it has to.
      price = read_price(text)
      purchase = book.purchases[at]
      book.purchases[at] = Purchase { ..purchase, price, paid: max(purchase.paid, price) }
    }
    :paid(at) => {
      paid = read_price(text)
      if paid < book.purchases[at].price { fail Rejection.underpaid }
      book.purchases[at].paid = paid
    }
    :customers(at) => book.purchases[at].customers = read_customers(text)
    :roll_size(coin) => book.rolls.set(coin, read_roll_size(text))
    :voucher(at, part) => {
      book.replace_voucher(at, with_part(book.vouchers[at], part, text, book.numbers()))
    }
  }
}

// `numbers` has the drawers that are on Count.
fn with_part(voucher: Voucher, part: Part, text: Str, numbers: [DrawerNumber]) -> Voucher {
  require voucher.kind.has(part)
  claim if succeeds and voucher.fits(numbers) { result.fits(numbers) }

  match part {
    :kind => voucher.with_kind(read_kind(text))
    :drawer => {
      drawer = read_drawer(text, numbers)
      if voucher.to == drawer { fail Rejection.same_drawer }
      Voucher { ..voucher, drawer }
    }
    :to => {
      to = read_recipient(text, numbers)
      if to == voucher.drawer { fail Rejection.same_drawer }
      Voucher { ..voucher, to }
    }
    :bills => Voucher { ..voucher, bills: read_bill_count(text) }
    :bill => Voucher { ..voucher, bill: read_bill(text) }
    :amount => Voucher { ..voucher, amount: read_amount(text) }
    :note => Voucher { ..voucher, note: read_note(text) }
  }
}

// Each reader takes a cell's text just as it was typed, and fails with a Rejection if the cell
// can't hold it. One that returns none does so only for a cell that's been cleared.

fn read_count(text: Str) -> Size {
  if text.is_empty() { return 0 }
  count = bare_number(text).to_int() else fail Rejection.bad_count
  if not 0 <= count <= max_count { fail Rejection.bad_count }
  count
}

fn read_opening(text: Str) -> Opening {
  if text.is_empty() { return 0 }
  amount = Pesos.read(bare_number(text)) else fail Rejection.bad_opening
  Opening.of(amount) else fail Rejection.bad_opening
}

fn read_sales(text: Str) -> Sales? {
  if text.is_empty() { return none }
  amount = Pesos.read(bare_number(text)) else fail Rejection.bad_sales
  some(Sales.of(amount) else fail Rejection.bad_sales)
}

fn read_price(text: Str) -> Price {
  amount = Pesos.read(bare_number(text)) else fail Rejection.bad_price
  Price.of(amount) else fail Rejection.bad_price
}

fn read_customers(text: Str) -> Customers {
  count = bare_number(text).to_int() else fail Rejection.bad_customers
  Customers.of(count) else fail Rejection.bad_customers
}

fn read_roll_size(text: Str) -> RollSize {
  size = bare_number(text).to_int() else fail Rejection.bad_roll_size
  RollSize.of(size) else fail Rejection.bad_roll_size
}

fn read_kind(text: Str) -> Kind {
  choice = bare_number(text, if_not: :bad_kind).to_int() else fail Rejection.bad_kind
  Kind.all.get(choice - 1) else fail Rejection.bad_kind
}

fn read_drawer(text: Str, numbers: [DrawerNumber]) -> DrawerNumber {
  typed = bare_number(text, if_not: :no_such_drawer).to_int()
  numbers.first_where(number => typed == number) else fail Rejection.no_such_drawer
}

fn read_recipient(text: Str, numbers: [DrawerNumber]) -> DrawerNumber? {
  if text.is_empty() { none } else { read_drawer(text, numbers) }
}

fn read_bill_count(text: Str) -> BillCount? {
  if text.is_empty() { return none }
  count = bare_number(text, if_not: :bad_bill_count).to_int() else fail Rejection.bad_bill_count
  some(BillCount.of(count) else fail Rejection.bad_bill_count)
}

// A bare 20 is the bill, since the coin can't go to the safe.
fn read_bill(text: Str) -> Bill? {
  if text.is_empty() { return none }
  value = Pesos.read(bare_number(text.trim().trim_suffix(" bill"), if_not: :bad_bill))
  for kind in Denomination.all {
    if not kind.is_coin and value == kind.value { return kind }
  }

  fail Rejection.bad_bill
}

fn read_amount(text: Str) -> Amount? {
  if text.is_empty() { return none }
  amount = Pesos.read(bare_number(text)) else fail Rejection.bad_amount
  some(Amount.of(amount) else fail Rejection.bad_amount)
}

fn read_note(text: Str) -> Note { Note.of(text) else fail Rejection.bad_note }

// Leaves only digits and points. A $ and commas may stand only where the screen would put them, and
// it fails with `if_not` for any other mark. An empty text stays empty, for its reader to reject.
fn bare_number(text: Str, if_not: Rejection = :not_a_number) -> Text {
  if text.is_empty() { return "" }

  number = text.trim().trim_prefix("$")
  whole = number.cut('.').0
  digits = whole.replace(",", "")
  if whole != digits and whole != (digits.to_int() else fail if_not).with_commas() { fail if_not }

  bare = digits + number.trim_prefix(whole)
  if bare.is_empty() or bare.bytes.any(byte => byte is not '0'..='9' | '.') { fail if_not }
  bare
}
