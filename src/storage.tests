import system { FakeDisk }
import ./book { Entry }
import ./cash { Cash, Denomination }
import ./samples { add_vouchers, bakery_book, bakery_vouchers, closing_time, evening_book }
import ./saved_books { load, save, write_book }
import ./voucher { Voucher }

with Fs, Disk, FileInfo, FileControl = FakeDisk.new()

fn closed_book() -> Book {
  var book = evening_book()
  book.close(closing_time())
  book.entries[1].sales = 12.50
  book
}

// It has a closed day's vouchers, a reopened day's, and one that's waiting.
fn book_with_vouchers() -> Book {
  var book = bakery_book(bakery_vouchers())
  book.close(closing_time())
  book.entries = bakery_book().entries
  book.close(closing_time())
  add_vouchers(edit book, [Voucher { drawer: 2, note: "waiting" }])
  book.reopen()
  add_vouchers(edit book, [Voucher { kind: :to_safe, drawer: 2, bills: 7 }])
  book
}

// Loading and saving

test "an empty folder gives a new book" { expect load() == Book.new() }

test "without a book, any day's slips stop a new one, and other files don't" {
  Fs.files[each("till/slips", "till/slips/.DS_Store", "till/slips/notes.txt", "till/1.txt")] = []
  expect load() == Book.new()

  Fs.files[each("shop/slips/1.txt", "shop/slips/365.txt")] = []
  expect load("shop") fails Missing {}
}

test "a book comes back as it was saved, even after a power cut" {
  save(closed_book())
  Disk.restart(0)
  expect load() == closed_book()
}

test "vouchers come back as they were saved, finished or not" {
  save(book_with_vouchers())
  expect load() == book_with_vouchers()
}

type Count = Int where 0 <= it <= 200

test "any closing reads back" (counts: [[Count; 12]; 3]) {
  var book = Book.new()
  book.entries = List.filled_by(3, at => {
    var counted = Cash {}
    for kind in Denomination.all { counted.set(kind, counts[at][Int(kind)]) }
    Entry { number: 2 * at + 1, sales: 4_000, counted }
  })

  book.close(closing_time())
  save(book)
  expect load() == book
}

test "what a failed save left in the file isn't taken for somebody else's" {
  io.make_folders("till")
  var file = BookFile("till")
  file.save(Book.new())
  for book in [evening_book(), bakery_book()] {
    Fs.failing_changes = [each(0..8)]
    file.save(book) catch io.Error(_) {}
  }

  Fs.failing_changes = []
  file.save(closed_book())
  expect load() == closed_book()
}

// Files that have been edited or damaged

// Saves the book with one part of its text replaced.
fn save_forged(book: Book, honest: Str, forged: Str) {
  saved = encode(book)
  expect saved.count(honest) == 1
  write_book(saved.replace(honest, forged))
}

test "a closing whose money doesn't add up is refused" {
  (honest, forged) = each(
    (
      `"banked":[{"counts":[0,0,0,0,0,0,0,0,0,0,1,0]}`,
      `"banked":[{"counts":[0,0,0,0,0,0,0,0,0,0,2,0]}`,
    ),
    (`"from_second":{"counts":[0,2,9,10,`, `"from_second":{"counts":[0,3,9,10,`),
    (`"second":1`, `"second":7`),
  )
  save_forged(closed_book(), honest, forged)
  expect load() fails json.Error { .. }
}

const first_order = `"ordered":[{"counts":[0,50,50,0,0,0,0,0,0,0,0,0]},`

test "a closing that leaves a drawer out of its order or its deposit is refused" {
  (honest, forged) = each(
    (first_order, `"ordered":[`),
    (`"banked":[{"counts":[0,0,0,0,0,0,0,0,0,0,1,0]},`, `"banked":[`),
  )
  save_forged(closed_book(), honest, forged)
  expect load() fails json.Error { .. }
}

test "a closing that orders a bill, or part of a roll, is refused" {
  save_forged(
    closed_book(),
    first_order,
    each(
      `"ordered":[{"counts":[0,50,50,0,0,0,0,1,0,0,0,0]},`,
      `"ordered":[{"counts":[0,49,50,0,0,0,0,0,0,0,0,0]},`,
    ),
  )
  expect load() fails BadClosing { number: 1 }
}

test "a reopened closing is checked like any other, since its order may be used again" {
  var book = evening_book()
  book.close(closing_time())
  book.reopen()
  write_book(encode(book).replace("[0,50,50,", "[0,49,50,"))
  expect load() fails BadClosing { number: 1 }
}

test "a table whose drawers share a number or are out of order is refused, and so is a closing" {
  number = each(2, 3)
  save_forged(closed_book(), `"number":1,"opening":220`, "\"number\":{number},\"opening\":220")
  expect load() fails json.Error { .. }

  save_forged(closed_book(), `"number":1,"opening":500`, "\"number\":{number},\"opening\":500")
  expect load() fails BadClosing { number: 1 }
}

const empty_closing = """
  \{"closings":[\{"time":"2027-01-08T21:40:00","plan":\{
    "settlement":\{"drawers":[],"swaps":[],"banked":[]},"needs":[],"ordered":[],"rolls":\{}}}]}
  """

test "a closing with no drawers is refused" {
  write_book(empty_closing)
  expect load() fails BadClosing { number: 1 }
}

test "a saved voucher that couldn't have been entered is refused" {
  (honest, forged) = each(
    ("185.50", "185.30"),
    ("185.50", "0"),
    (`"bills":4`, `"bills":10000`),
    ("bill_50", "coin_20"),
    (`"to":2`, `"to":1`),
    (`"passed"`, `"paid_out"`),
    ("cambio", `a\fb`),
  )
  save_forged(book_with_vouchers(), honest, forged)
  expect load() fails json.Error { .. }
}

test "a saved voucher for a drawer that isn't there is refused" {
  (honest, forged) = each(
    (`"to":2`, `"to":3`),
    (`"drawer":2,"bills":7`, `"drawer":3,"bills":7`),
    (`"drawer":2,"note":"waiting"`, `"drawer":3,"note":"waiting"`),
  )
  save_forged(book_with_vouchers(), honest, forged)
  expect load() fails BadVoucher {}
}

test "a closing with an unfinished voucher is refused" {
  save_forged(book_with_vouchers(), `"amount":185.50,`, "")
  expect load() fails BadClosing { number: 1 }
}
