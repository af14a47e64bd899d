// The numbers and notes that the manager can type, and where each goes in the book.
import ./book { Book, same_drawers }
import ./cash { Denomination, Pesos }
import ./drawer { DrawerNumber, Opening, Sales, max_count }
import ./replay { Customers, Price, Purchase }
import ./reserve { Coin, RollSize }
import ./voucher { Amount, Bill, BillCount, Kind, Note, Part, Voucher }

// Each Size is the position of a drawer, a purchase or a voucher.
pub type Field =
  | pieces(Size, Denomination)
  | opening(Size)
  | sales(Size)
  | sales_tomorrow(Size)
  | price(Size)
  | paid(Size)
  | customers(Size)
  | roll_size(Coin)
  | voucher(Size, Part)

pub table Rejection | message: Str {
  not_a_number      | "Type just one number, such as 1250.50. Esc takes it back."
  bad_count         | "A count is a whole number, up to 9,999."
  bad_opening       | "The opening cash is in pesos and centavos, up to $9,999,999,999.99."
  bad_sales         | "Sales are in pesos and centavos, up to $999,999.99."
  bad_price         | "A price or a payment goes in steps of 50c, from $0.50 to $99,999.50."
  underpaid         | "The payment can't be less than the price."
  bad_customers     | "The number of customers is from 1 to 999."
  bad_roll_size     | "A roll holds from 1 to 999 coins."
  bad_kind          | "Type 1 for Paid out, 2 for Put in, 3 for Passed or 4 for To safe."
  no_such_drawer    | "There's no such drawer. Type just the number of one that's on Count."
  same_drawer       | "Cash has to be passed to a different drawer. To reverse it, first delete \"To\"."
  bad_amount        | "An amount goes in steps of 50c, from $0.50 to $999,999.50."
  bad_bill_count    | "The number of bills is a whole number, from 1 to 9,999."
  bad_bill          | "Only bills go to the safe, and no coins. Type 20, 50, 100, 200, 500 or 1000."
  bad_note          | "A note has up to 30 characters, and none of them can be a control character."
}

// An empty text clears a drawer's field, or any part of a voucher but its kind and drawer. It's
// rejected by the others.
pub fn enter(edit book: Book, field: Field, text: Str) {
  claim if fails { identical(book, old book) }
  claim book.closings == old book.closings and book.reopened == old book.reopened
  claim book.dayless == old book.dayless and same_drawers(old book.entries, book.entries)

  // No voucher changes but the one that's typed in.
  claim book.vouchers.size == (old book.vouchers).size and every other, voucher in book.vouchers {
    (field is :voucher(at, _) and at == other) or voucher == (old book.vouchers)[other]
  }

  // Not every part of a voucher is a number.
  typed: Text = if field is :voucher(_, _) {
    text
  } else {
    bare_number(text) else fail Rejection.not_a_number
  }

  match field {
    :pieces(at, kind) => {
      count = if typed.is_empty() { 0 } else { read_count(typed) else fail Rejection.bad_count }
      var counted = book.entries[at].counted
      counted.set(kind, count)

      // allow(slow-guard): there are only twelve counts.
      book.entries[at].counted = counted
    }
    :opening(at) => book.entries[at].opening = if typed.is_empty() {
      0
    } else {
      read_opening(typed)
    }
    :sales(at) => book.entries[at].sales = read_sales(typed)
    :sales_tomorrow(at) => book.entries[at].sales_tomorrow = read_sales(typed)
    :price(at) => {
      // The price is typed first, so the payment rises with it if it has to.
      price = read_price(typed)
      purchase = book.purchases[at]
      book.purchases[at] = Purchase { ..purchase, price, paid: max(purchase.paid, price) }
    }
    :paid(at) => {
      paid = read_price(typed)
      if paid < book.purchases[at].price { fail Rejection.underpaid }
      book.purchases[at].paid = paid
    }
    :customers(at) => {
      number = typed.to_int() else fail Rejection.bad_customers
      book.purchases[at].customers = Customers.of(number) else fail Rejection.bad_customers
    }
    :roll_size(coin) => {
      number = typed.to_int() else fail Rejection.bad_roll_size
      book.rolls.set(coin, RollSize.of(number) else fail Rejection.bad_roll_size)
    }
    :voucher(at, part) => {
      book.replace_voucher(at, with_part(book.vouchers[at], part, typed, book.numbers()))
    }
  }
}

// `drawers` has those that are on Count.
fn with_part(voucher: Voucher, part: Part, text: Str, drawers: [DrawerNumber]) -> Voucher {
  require voucher.kind.has(part)
  claim if succeeds and voucher.fits(drawers) { result.fits(drawers) }

  match part {
    :kind => {
      at = read_position(text, Kind.all.size) else fail Rejection.bad_kind
      voucher.with_kind(Kind.all[at])
    }
    :drawer => {
      drawer = read_drawer(text, drawers)
      if voucher.to == drawer { fail Rejection.same_drawer }
      Voucher { ..voucher, drawer }
    }
    :to => {
      if text.is_empty() { return Voucher { ..voucher, to: none } }
      to = read_drawer(text, drawers)
      if to == voucher.drawer { fail Rejection.same_drawer }
      Voucher { ..voucher, to }
    }
    :bills => Voucher { ..voucher, bills: read_bill_count(text) }
    :bill => Voucher { ..voucher, bill: read_bill(text) }
    :amount => Voucher { ..voucher, amount: read_amount(text) }
    :note => Voucher { ..voucher, note: Note.of(text) else fail Rejection.bad_note }
  }
}

// Leaves only digits and points. A $ and commas may stand only where the screen would put them.
fn bare_number(text: Str) -> Text? {
  if text.is_empty() { return "" }

  number = text.trim().trim_prefix("$")
  whole = number.cut('.').0
  digits = whole.replace(",", "")
  if whole != digits and whole != (try digits.to_int()).with_commas() { return none }

  bare = digits + number.trim_prefix(whole)
  if bare.is_empty() or bare.bytes.any(byte => byte is not '0'..='9' | '.') { none } else { bare }
}

fn read_count(typed: Str) -> Size? {
  count = try typed.to_int()
  if 0 <= count <= max_count { count } else { none }
}

fn read_opening(typed: Str) -> Opening {
  amount = Pesos.read(typed) else fail Rejection.bad_opening
  Opening.of(amount) else fail Rejection.bad_opening
}

fn read_sales(typed: Str) -> Sales? {
  if typed.is_empty() { return none }
  amount = Pesos.read(typed) else fail Rejection.bad_sales
  some(Sales.of(amount) else fail Rejection.bad_sales)
}

fn read_price(typed: Str) -> Price {
  amount = Pesos.read(typed) else fail Rejection.bad_price
  Price.of(amount) else fail Rejection.bad_price
}

fn read_whole(text: Str) -> Int? { (try bare_number(text)).to_int() }

// Reads a number from 1 to `count`, and returns one less.
fn read_position(text: Str, count: Size) -> Size? {
  number = try read_whole(text)
  if 1 <= number <= count { number - 1 } else { none }
}

fn read_drawer(text: Str, drawers: [DrawerNumber]) -> DrawerNumber {
  number = read_whole(text)
  drawers.first_where(drawer => number == drawer) else fail Rejection.no_such_drawer
}

fn read_amount(text: Str) -> Amount? {
  if text.is_empty() { return none }
  typed = bare_number(text) else fail Rejection.not_a_number
  amount = Pesos.read(typed) else fail Rejection.bad_amount
  some(Amount.of(amount) else fail Rejection.bad_amount)
}

fn read_bill_count(text: Str) -> BillCount? {
  if text.is_empty() { return none }
  count = read_whole(text) else fail Rejection.bad_bill_count
  some(BillCount.of(count) else fail Rejection.bad_bill_count)
}

// A bare 20 is the bill, since the coin can't go to the safe.
fn read_bill(text: Str) -> Bill? {
  if text.is_empty() { return none }
  typed = bare_number(text.trim().trim_suffix(" bill")) else fail Rejection.bad_bill
  for kind in Denomination.all {
    if not kind.is_coin and Pesos.read(typed) == kind.value { return kind }
  }

  fail Rejection.bad_bill
}
