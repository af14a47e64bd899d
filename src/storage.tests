import system { FakeDisk }
import ./book { Entry }
import ./cash { Cash, Denomination }
import ./samples { closing_time, evening_book }

with Fs, Disk, FileInfo, FileControl = FakeDisk.new()

fn closed_book() -> Book {
  var book = evening_book()
  book.close(closing_time())
  book.entries[1].sales = 12.50
  book
}

test "an empty folder gives a new book" { expect load("till") == Book.new() }

test "a book comes back as it was saved, even after a power cut" {
  io.make_folders("till")
  save("till", closed_book())
  Disk.restart(0)
  expect load("till") == closed_book()
}

test "a closing whose money doesn't add up is refused" {
  saved = json.encode(closed_book())
  (honest, forged) = each(
    (
      `"banked":[{"counts":[0,0,0,0,0,0,0,0,0,0,1,0]}`,
      `"banked":[{"counts":[0,0,0,0,0,0,0,0,0,0,2,0]}`,
    ),
    (`"from_second":{"counts":[0,2,9,10,`, `"from_second":{"counts":[0,3,9,10,`),
    (`"second":1`, `"second":7`),
  )
  expect saved.contains(honest)

  io.make_folders("till")
  io.save("till/book.json", saved.replace(honest, forged))
  expect load("till") fails json.Error { .. }
}

type Count = Int where 0 <= it <= 200

test "any closing reads back" (counts: [[Count; 12]; 3]) {
  var book = Book.new()
  book.entries = counts.map(column => {
    var counted = Cash {}
    for kind in Denomination.all { counted.set(kind, column[Int(kind)]) }
    Entry { sales: 4_000, counted }
  })

  book.close(closing_time())
  io.make_folders("till")
  save("till", book)
  expect load("till") == book
}
