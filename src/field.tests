import ./book { Entry }
import ./cash { Cash }

test "each field goes to its own drawer, and can be cleared" {
  typing: List<(Field, Text)> = [
    (:pieces(1, :coin_5), "9999"),
    (:opening(1), "1500"),
    (:sales(1), "820.5"),
    (:sales_tomorrow(1), "0"),
  ]
  var book = Book.new()
  for (field, typed) in typing { enter(edit book, field, typed) }
  counted = Cash.of([(9_999, :coin_5)])
  expect book.entries
    == [Entry {}, Entry { opening: 1500, sales: 820.50, sales_tomorrow: 0, counted }]

  for (field, _) in typing { enter(edit book, field, "") }
  expect book == Book.new()
}

test "a number that doesn't fit its field is rejected" {
  var book = Book.new()
  expect enter(
    edit book,
    :pieces(0, :coin_1),
    each("10000", "1.5", "9".repeat(30)),
  ) fails :bad_count
  expect enter(edit book, :sales(0), each("1000000", "1.005", "1.2.3", ".")) fails :bad_sales
  expect enter(edit book, :opening(0), "10000000000") fails :bad_opening
}

test "a purchase's price is one that coins can pay, and its payment always covers it" {
  var book = Book.new()
  enter(edit book, :price(0), "30.5")
  expect book.purchases[0].price == 30.50 and book.purchases[0].paid == 30.50
  expect enter(edit book, :paid(0), "30") fails :underpaid
  expect enter(
    edit book,
    each(:price(0), :paid(0)),
    each("0", "40.25", "", "100000"),
  ) fails :bad_price
  expect enter(edit book, :customers(0), each("0", "1000", "")) fails :bad_customers
}

test "a number may have a $ and commas between its thousands, and nothing else" {
  var book = Book.new()
  enter(edit book, :sales(0), each("1,250.5", "$1250.50", " $1,250.50 "))
  expect book.entries[0].sales == 1250.50

  odd = each("12,50", "0,500", ",5", "5,", "1.2,5", "1e3", "+5", "-0", "$", " ", "$$5")
  expect enter(edit book, :sales(0), odd) fails :not_a_number
}
