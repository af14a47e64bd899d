// A folder of records, for tests that have a fake disk. Each call is a new window's.
import io
import ./book { Book }
import ./replay { Purchase }
import ./storage { BookFile }

pub fn load(folder: Path = "till") -> Book {
  var file = BookFile(folder)
  file.load()
}

pub fn save(book: Book) {
  io.make_folders("till")
  var file = BookFile("till")
  _ = file.load()
  file.save(book)
}

pub fn after_restart(book: Book) -> Book {
  save(book)
  load()
}

// Writes book.json as an editor or an earlier version would.
pub fn write_book(text: Str) {
  io.make_folders("till")
  io.save("till/book.json", text)
}

// An earlier version closed this day with no swap, though one would have saved two of its rolls.
pub const unswapped_closing = """
  \{"entries":[\{"opening":729.00},\{"opening":731.00}],
  "closings":[\{"time":"2027-01-08T21:40:00","plan":\{
    "settlement":\{
      "drawers":[
        \{"opening":1000.00,"sales":120.00,"sales_tomorrow":120.00,
          "counted":\{"counts":[0,9,10,10,40,0,30,0,0,0,0,0]}},
        \{"opening":461.00,"sales":120.00,"sales_tomorrow":120.00,
          "counted":\{"counts":[0,11,10,10,0,0,0,0,5,0,0,0]}}],
      "swaps":[],
      "banked":[\{"counts":[0,0,0,0,0,0,20,0,0,0,0,0]},\{"counts":[0,0,0,0,0,0,0,0,5,0,0,0]}]},
    "needs":[\{"counts":[0,10,10,10,10,0,10,0,0,0,0,0]},\{"counts":[0,10,10,10,10,0,10,0,0,0,0,0]}],
    "ordered":[\{"counts":[0,50,0,0,0,0,0,0,0,0,0,0]},\{"counts":[0,0,0,0,25,20,0,0,0,0,0,0]}],
    "rolls":\{"sizes":[50,50,50,40,25,20]}}}]}
  """

// That book, with the purchases that its day was planned for.
pub fn unswapped_book() -> Book {
  write_book(unswapped_closing)
  var book = load()
  book.purchases = [Purchase { price: 12, paid: 50, customers: 1 }]
  book
}
