import ./book { Entry }
import ./cash { Cash }
import ./samples { bakery_book, bakery_vouchers }

test "each field goes to its own drawer, and can be cleared" {
  typing: List<(Field, Text)> = [
    (:pieces(1, :coin_5), "9999"),
    (:opening(1), "1500"),
    (:sales(1), "820.5"),
    (:sales_tomorrow(1), "0"),
  ]
  var book = Book.new()
  for (field, typed) in typing { enter(edit book, field, typed) }
  counted = Cash.of([(9_999, :coin_5)])
  expect book.entries == [
    Entry { number: 1 },
    Entry { number: 2, opening: 1500, sales: 820.50, sales_tomorrow: 0, counted },
  ]

  for (field, _) in typing { enter(edit book, field, "") }
  expect book == Book.new()
}

test "a number that doesn't fit its field is rejected" {
  var book = Book.new()
  expect enter(
    edit book,
    :pieces(0, :coin_1),
    each("10000", "1.5", "9".repeat(30)),
  ) fails :bad_count
  expect enter(edit book, :sales(0), each("1000000", "1.005", "1.2.3", ".")) fails :bad_sales
  expect enter(edit book, :opening(0), "10000000000") fails :bad_opening
}

test "a purchase's price is one that coins can pay, and its payment always covers it" {
  var book = Book.new()
  enter(edit book, :price(0), "30.5")
  expect book.purchases[0].price == 30.50 and book.purchases[0].paid == 30.50
  expect enter(edit book, :paid(0), "30") fails :underpaid
  expect enter(
    edit book,
    each(:price(0), :paid(0)),
    each("0", "40.25", "", "100000"),
  ) fails :bad_price
  expect enter(edit book, :customers(0), each("0", "1000", "")) fails :bad_customers
}

test "a number may have a $ and commas between its thousands, and nothing else" {
  var book = Book.new()
  enter(edit book, :sales(0), each("1,250.5", "$1250.50", " $1,250.50 "))
  expect book.entries[0].sales == 1250.50

  odd = each("12,50", "0,500", ",5", "5,", "1.2,5", "1e3", "+5", "-0", "$", " ", "$$5")
  expect enter(edit book, :sales(0), odd) fails :not_a_number
}

test "each part of a voucher goes to its own place, and leaves the rest of the book alone" {
  var book = bakery_book(bakery_vouchers()), expected = bakery_vouchers()
  (at, part, typed, voucher) = each(
    (0, Part.kind, "2", Voucher { ..expected[0], kind: :put_in }),
    (0, Part.drawer, "2", Voucher { ..expected[0], drawer: 2 }),
    (0, Part.amount, "0.5", Voucher { ..expected[0], amount: 0.50 }),
    (0, Part.amount, "$999,999.50", Voucher { ..expected[0], amount: 999_999.50 }),
    (0, Part.amount, "", Voucher { ..expected[0], amount: none }),
    (0, Part.note, " 3x50, $", Voucher { ..expected[0], note: " 3x50, $" }),
    (0, Part.note, "", Voucher { ..expected[0], note: "" }),
    (1, Part.bills, "9,999", Voucher { ..expected[1], bills: 9_999 }),
    (1, Part.bills, "", Voucher { ..expected[1], bills: none }),
    (1, Part.bill, "20", Voucher { ..expected[1], bill: :bill_20 }),
    (1, Part.bill, "", Voucher { ..expected[1], bill: none }),
    (2, Part.kind, "3", expected[2]),
    (2, Part.to, "", Voucher { ..expected[2], to: none }),
  )
  enter(edit book, :voucher(at, part), typed)
  expected[at] = voucher
  expect book == bakery_book(expected)
}

test "the safe takes any bill as the screen writes it, and no coin" {
  var book = bakery_book(bakery_vouchers())
  kind = each(Denomination.all)
  if kind.is_coin {
    expect enter(edit book, :voucher(1, :bill), kind.label) fails :bad_bill
  } else {
    enter(edit book, :voucher(1, :bill), kind.label)
    expect book.vouchers[1].sealed() == Cash.only(4, kind)
  }
}

test "anything else in a voucher is refused, with its reason" {
  var book = bakery_book(bakery_vouchers())
  amount = Field.voucher(0, :amount)
  for text in ["0", "12.30", "1,000,000", "0.505", "."] {
    expect enter(edit book, amount, text) fails :bad_amount
  }

  for text in ["3x50", "-5", "12,50", " "] {
    expect enter(edit book, amount, text) fails :not_a_number
  }

  for text in ["0", "10,000", "1.5", "4x50", "9".repeat(30)] {
    expect enter(edit book, :voucher(1, :bills), text) fails :bad_bill_count
  }

  for text in ["10", "30", "20 coins", " bill"] {
    expect enter(edit book, :voucher(1, :bill), text) fails :bad_bill
  }

  for text in ["0", "5", "", "Paid"] {
    expect enter(edit book, :voucher(0, :kind), text) fails :bad_kind
  }

  for text in ["0", "3", "1.5"] {
    expect enter(edit book, :voucher(2, :drawer), text) fails :no_such_drawer
    expect enter(edit book, :voucher(2, :to), text) fails :no_such_drawer
  }

  expect enter(edit book, :voucher(2, :drawer), "") fails :no_such_drawer
  expect enter(edit book, :voucher(2, :drawer), "2") fails :same_drawer
  expect enter(edit book, :voucher(2, :to), "1") fails :same_drawer
  expect enter(edit book, :voucher(0, :note), "é".repeat(31)) fails :bad_note
  expect book == bakery_book(bakery_vouchers())
}

test "a voucher starts with the first drawer on Count, and takes only numbers that are there" {
  var book = Book.new()
  book.entries = [2, 4, 7].map(number => Entry { number })
  book.add_voucher()
  expect book.vouchers == [Voucher { kind: :paid_out, drawer: 2 }]

  enter(edit book, :voucher(0, :kind), "3")
  for text in ["1", "3", "8"] {
    expect enter(edit book, :voucher(0, :drawer), text) fails :no_such_drawer
    expect enter(edit book, :voucher(0, :to), text) fails :no_such_drawer
  }

  enter(edit book, :voucher(0, :drawer), "7")
  enter(edit book, :voucher(0, :to), "4")
  expect book.vouchers == [Voucher { kind: :passed, drawer: 7, to: 4 }]
}
