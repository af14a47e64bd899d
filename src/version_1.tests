// Records that earlier versions saved.
import system { FakeDisk }
import ./book { Book, Entry }
import ./samples { add_vouchers, closing_time, evening_of }
import ./saved_books { after_restart, load, save, unswapped_book, unswapped_closing, write_book }
import ./voucher { Voucher }

with Fs, Disk, FileInfo, FileControl = FakeDisk.new()

test "an earlier version's drawers are numbered from 1" {
  book = unswapped_book()
  expect book.numbers() == [1, 2] and book.closings[0].plan.settlement.numbers() == [1, 2]
  expect book.closings[0].shortage_of(1) == 41 and book.closings[0].shortage_of(2) == 0
}

test "an earlier version's records have no vouchers" {
  book = unswapped_book()
  expect book.vouchers.is_empty() and book.closings[0].vouchers.is_empty()
}

// The version before drawers had numbers named them by position, from 0.
const vouchers_by_position = """
  \{"entries":[\{},\{},\{"opening":3.00}],
  "vouchers":[\{"kind":"to_safe","drawer":1,"bills":4,"bill":"bill_20","note":""}],
  "closings":[\{"time":"2027-01-08T21:40:00","plan":\{
    "settlement":\{
      "drawers":[
        \{"opening":0.00,"sales":10.00,"sales_tomorrow":0.00,"counted":\{}},
        \{"opening":0.00,"sales":20.00,"sales_tomorrow":0.00,"counted":\{}}],
      "swaps":[],"banked":[\{},\{}]},
    "needs":[\{},\{}],"ordered":[\{},\{}],"rolls":\{}},
    "vouchers":[\{"kind":"passed","drawer":1,"to":0,"amount":5.00,"note":"monedas"}]}],
  "reopenings":[\{"purchases":[\{"price":12.00,"paid":50.00,"customers":1}],"rolls":\{},
    "waiting":[\{"kind":"put_in","drawer":2,"amount":7.00,"note":"hoy"}]}]}
  """

test "an earlier version's vouchers stay with their drawers, closed, on the page or waiting" {
  write_book(vouchers_by_position)
  book = load()
  expect book.entries == [Entry { number: 1 }, Entry { number: 2 }, Entry { number: 3, opening: 3 }]
  expect book.vouchers == [Voucher { kind: :to_safe, drawer: 2, bills: 4, bill: :bill_20 }]
  expect book.dayless[0].waiting == [Voucher { kind: :put_in, drawer: 3, amount: 7, note: "hoy" }]
  expect book.closings[0].vouchers
    == [Voucher { kind: :passed, drawer: 2, to: 1, amount: 5, note: "monedas" }]
  expect book.closings[0].shortage_of(1) == 15 and book.closings[0].shortage_of(2) == 15

  save(book)
  expect load() == book
}

test "correcting the sales of a day that an earlier version planned moves nothing" {
  var book = unswapped_book()
  book.reopen()
  book.entries[0].sales = 210
  book = after_restart(book)
  book.close(closing_time())

  closing = book.closings[0]
  expect closing.plan.settlement.swaps.is_empty() and closing.plan.order().value() == 700
  expect book.entries == [Entry { number: 1, opening: 729 }, Entry { number: 2, opening: 731 }]
  expect closing.shortage_of(1) == 131
}

test "a day that's planned afresh gets the swap that an earlier version missed" {
  var book = unswapped_book()
  book.reopen()
  book.entries[1].sales_tomorrow = 119
  book.close(closing_time())
  expect book.closings[0].plan.order().value() == 50
}

test "vouchers that wait in the file with no reopened day come back after the next closing" {
  write_book(vouchers_by_position)
  var book = load()
  for edit entry in book.entries { entry.sales = 0 }
  book.close(closing_time())
  expect book.vouchers == [Voucher { kind: :put_in, drawer: 3, amount: 7, note: "hoy" }]
  expect book.dayless.is_empty() and book.closings[1].corrections == 0
}

// This is what the version before `reopened` saved, once it had reopened its only day.
const left_reopened = """
  \{"entries":[\{"opening":950.00,"sales":120.00,"counted":\{"counts":[0,20,20,20,40,0,30,0,0,0,0,0]}}],
  "purchases":[\{"price":12.00,"paid":50.00,"customers":1}],
  "rolls":\{"sizes":[50,50,50,40,25,20]},"closings":[]}
  """

test "a day that an earlier version left reopened is dated when it's closed" {
  write_book(left_reopened)
  var book = load()
  book.close(evening_of(9))
  expect book.closings.map(closing => closing.time) == [evening_of(9)]
}

test "a day that an earlier version reopened keeps its moves while its estimate is the same" {
  purchases = unswapped_book().purchases
  write_book(unswapped_closing.replace(`"closings"`, `"reopened"`))
  var book = load()
  plan = book.reopened[0].closing.plan
  book.entries = plan.settlement.drawers().map(drawer => {
    Entry { number: drawer.number, sales: 120, counted: drawer.counted }
  })

  expect book.proposal()?.ordered != plan.ordered

  book.purchases = purchases
  book.close(evening_of(9))
  expect book.closings[0].plan.ordered == plan.ordered and book.reopened.is_empty()
}

test "a day can be reopened before one that an earlier version reopened, and each stays as it is" {
  var saved = unswapped_book().to_saved()
  saved.reopened = saved.closings
  var book = Book.from_saved(saved)
  add_vouchers(edit book, [Voucher { amount: 5 }])
  book.reopen()
  expect book.reopened.map(day => day.when_reopened is none) == [false, true]
  expect after_restart(book) == book

  book.close(evening_of(9))
  expect book.vouchers == [Voucher { amount: 5 }] and after_restart(book) == book
}
