import random
import system { FakeDisk }
import zone { LocalTime }
import ./book { Entry, Unremovable }
import ./cash { Cash, Denomination, Pesos }
import ./drawer { Sales }
import ./plan { propose }
import ./replay { Purchase }
import ./samples {
  add_vouchers, any_voucher, bakery_book, bakery_vouchers, closing_time, evening_book, evening_of,
}
import ./slips { closing_slips }
import ./voucher { Voucher }

with Fs, Disk, FileInfo, FileControl = FakeDisk.new()

// Each of these is a new window's.
fn load(folder: Path) -> Book {
  var file = BookFile(folder)
  file.load()
}

fn save(folder: Path, book: Book) {
  var file = BookFile(folder)
  _ = file.load()
  file.save(book)
}

fn closed_book() -> Book {
  var book = evening_book()
  book.close(closing_time())
  book.entries[1].sales = 12.50
  book
}

test "an empty folder gives a new book" { expect load("till") == Book.new() }

test "without a book, any day's slips stop a new one, and other files don't" {
  Fs.files[each("till/slips", "till/slips/.DS_Store", "till/slips/notes.txt", "till/1.txt")] = []
  expect load("till") == Book.new()

  Fs.files[each("shop/slips/1.txt", "shop/slips/365.txt")] = []
  expect load("shop") fails Missing {}
}

test "a book comes back as it was saved, even after a power cut" {
  io.make_folders("till")
  save("till", closed_book())
  Disk.restart(0)
  expect load("till") == closed_book()
}

test "a closing whose money doesn't add up is refused" {
  (honest, forged) = each(
    (
      `"banked":[{"counts":[0,0,0,0,0,0,0,0,0,0,1,0]}`,
      `"banked":[{"counts":[0,0,0,0,0,0,0,0,0,0,2,0]}`,
    ),
    (`"from_second":{"counts":[0,2,9,10,`, `"from_second":{"counts":[0,3,9,10,`),
    (`"second":1`, `"second":7`),
  )
  save_forged(honest, forged)
  expect load("till") fails json.Error { .. }
}

const first_order = `"ordered":[{"counts":[0,50,50,0,0,0,0,0,0,0,0,0]},`

fn save_forged(honest: Str, forged: Str) {
  saved = json.encode(closed_book())
  expect saved.contains(honest)

  io.make_folders("till")
  io.save("till/book.json", saved.replace(honest, forged))
}

test "a closing that leaves a drawer out of its order or its deposit is refused" {
  (honest, forged) = each(
    (first_order, `"ordered":[`),
    (`"banked":[{"counts":[0,0,0,0,0,0,0,0,0,0,1,0]},`, `"banked":[`),
  )
  save_forged(honest, forged)
  expect load("till") fails json.Error { .. }
}

test "a closing that orders a bill, or part of a roll, is refused" {
  save_forged(
    first_order,
    each(
      `"ordered":[{"counts":[0,50,50,0,0,0,0,1,0,0,0,0]},`,
      `"ordered":[{"counts":[0,49,50,0,0,0,0,0,0,0,0,0]},`,
    ),
  )
  expect load("till") fails BadClosing { number: 1 }
}

test "a table whose drawers share a number or are out of order is refused, and so is a closing" {
  number = each(2, 3)
  save_forged(`"number":1,"opening":220`, "\"number\":{number},\"opening\":220")
  expect load("till") fails json.Error { .. }

  save_forged(`"number":1,"opening":500`, "\"number\":{number},\"opening\":500")
  expect load("till") fails BadClosing { number: 1 }
}

const empty_closing = """
  \{"closings":[\{"time":"2027-01-08T21:40:00","plan":\{
    "settlement":\{"drawers":[],"swaps":[],"banked":[]},"needs":[],"ordered":[],"rolls":\{}}}]}
  """

test "a closing with no drawers is refused" {
  io.make_folders("till")
  io.save("till/book.json", empty_closing)
  expect load("till") fails BadClosing { number: 1 }
}

// An earlier version closed this day with no swap, though one would have saved two of its rolls.
const unswapped_closing = """
  \{"entries":[\{"opening":729.00},\{"opening":731.00}],
  "closings":[\{"time":"2027-01-08T21:40:00","plan":\{
    "settlement":\{
      "drawers":[
        \{"opening":1000.00,"sales":120.00,"sales_tomorrow":120.00,
          "counted":\{"counts":[0,9,10,10,40,0,30,0,0,0,0,0]}},
        \{"opening":461.00,"sales":120.00,"sales_tomorrow":120.00,
          "counted":\{"counts":[0,11,10,10,0,0,0,0,5,0,0,0]}}],
      "swaps":[],
      "banked":[\{"counts":[0,0,0,0,0,0,20,0,0,0,0,0]},\{"counts":[0,0,0,0,0,0,0,0,5,0,0,0]}]},
    "needs":[\{"counts":[0,10,10,10,10,0,10,0,0,0,0,0]},\{"counts":[0,10,10,10,10,0,10,0,0,0,0,0]}],
    "ordered":[\{"counts":[0,50,0,0,0,0,0,0,0,0,0,0]},\{"counts":[0,0,0,0,25,20,0,0,0,0,0,0]}],
    "rolls":\{"sizes":[50,50,50,40,25,20]}}}]}
  """

// That book, with the purchases that its day was planned for.
fn unswapped_book() -> Book {
  io.make_folders("till")
  io.save("till/book.json", unswapped_closing)
  var book = load("till")
  book.purchases = [Purchase { price: 12, paid: 50, customers: 1 }]
  book
}

test "an earlier version's drawers are numbered from 1" {
  book = unswapped_book()
  expect book.numbers() == [1, 2] and book.closings[0].plan.settlement.numbers() == [1, 2]
  expect book.closings[0].shortage(1) == 41 and book.closings[0].shortage(2) == 0
}

test "a closed day keeps its swaps and its order, until what they were planned from changes" {
  var book = unswapped_book()
  expect book.closings[0].plan.settlement.swaps.is_empty()
  expect book.closings[0].plan.order().value() == 700

  book.reopen()
  match each("count", "sales tomorrow", "drawers", "number", "purchases", "rolls") {
    "count" => book.entries[1].counted = book.entries[1].counted.plus(Cash.only(1, :coin_50c))
    "sales tomorrow" => book.entries[1].sales_tomorrow = 119
    "drawers" => book.entries.push(Entry { number: 3, sales: 0 })
    "number" => book.entries[1].number = 3
    "purchases" => book.purchases[0].price = 12.50
    else => book.rolls.set(:coin_50c, 10)
  }

  book.close(closing_time())
  plan = book.closings[0].plan
  expect plan == propose(plan.settlement.drawers(), book.purchases, book.rolls)
  expect plan.settlement.swaps.size == 1
}

test "a day that's planned afresh gets the swap that an earlier version missed" {
  var book = unswapped_book()
  book.reopen()
  book.entries[1].sales_tomorrow = 119
  book.close(closing_time())
  expect book.closings[0].plan.order().value() == 50
}

test "correcting the sales of a day that an earlier version planned moves nothing" {
  var book = unswapped_book()
  book.reopen()
  book.entries[0].sales = 210
  save("till", book)
  book = load("till")
  book.close(closing_time())

  closing = book.closings[0]
  expect closing.plan.settlement.swaps.is_empty() and closing.plan.order().value() == 700
  expect book.entries == [Entry { number: 1, opening: 729 }, Entry { number: 2, opening: 731 }]
  expect closing.shortage(1) == 131
}

type Count = Int where 0 <= it <= 200

test "any closing reads back" (counts: [[Count; 12]; 3]) {
  var book = Book.new()
  book.entries = List.filled_by(3, at => {
    var counted = Cash {}
    for kind in Denomination.all { counted.set(kind, counts[at][Int(kind)]) }
    Entry { number: 2 * at + 1, sales: 4_000, counted }
  })

  book.close(closing_time())
  io.make_folders("till")
  save("till", book)
  expect load("till") == book
}

type Step = close(Count) | reopen | restart
type Steps = List<Step> where it.size <= 30

test "every day has the time of its first closing, whatever is done after it" (steps: Steps) {
  io.make_folders("till")
  var book = evening_book(), first_closed = List<LocalTime>()
  for turn, step in steps {
    now = evening_of(turn + 1, "21:{turn.zero_pad(2)}")
    match step {
      :close(coins) => {
        book.entries = evening_book().entries
        book.entries[0].counted = Cash.of([(coins, :coin_1)])
        book.close(now)
        if book.closings.size > first_closed.size { first_closed.push(now) }
      }
      :reopen => if book.closings.last() is some(closing) {
        book.entries = List.filled_by(2, at => {
          Entry { number: at + 1, opening: closing.plan.opening(at).value() }
        })

        book.reopen()
      }
      :restart => {
        save("till", book)
        book = load("till")
      }
    }

    expect book.closings.map(closing => closing.time) == first_closed[..book.closings.size]
  }
}

test "every slip says how often its day was corrected, whatever is done after it" (steps: Steps) {
  // The model has how often each day was closed. An earlier version closed the first.
  var book = unswapped_book(), times_closed: List<Int> = [1]
  for step in steps {
    match step {
      :close(coins) => {
        times_closed.grow_to(book.closings.size + 1, 0)
        times_closed[book.closings.size] += 1
        book.entries = [Entry { number: 1, sales: 0, counted: Cash.of([(coins, :coin_1)]) }]
        book.close(closing_time())
      }
      :reopen => if book.closings.last() is some(closing) {
        book.entries = List.filled_by(closing.plan.ordered.size, at => {
          Entry { number: at + 1, opening: closing.plan.opening(at).value() }
        })

        book.reopen()
      }
      :restart => {
        save("till", book)
        book = load("till")
      }
    }

    for at, times in times_closed {
      expected: List<Text> = if times == 1 { [] } else { ["Correction {times - 1}"] }
      for slip in closing_slips(at, book.days()[at]) {
        expect slip[2..].starts_with(expected + ["=".repeat(32)])
      }
    }
  }
}

// This is what the version before `reopened` saved, once it had reopened its only day.
const left_reopened = """
  \{"entries":[\{"opening":950.00,"sales":120.00,"counted":\{"counts":[0,20,20,20,40,0,30,0,0,0,0,0]}}],
  "purchases":[\{"price":12.00,"paid":50.00,"customers":1}],
  "rolls":\{"sizes":[50,50,50,40,25,20]},"closings":[]}
  """

test "a day that an earlier version left reopened is dated when it's closed" {
  io.make_folders("till")
  io.save("till/book.json", left_reopened)
  var book = load("till")
  book.close(evening_of(9))
  expect book.closings.map(closing => closing.time) == [evening_of(9)]
}

test "a reopened closing is checked like any other, since its order may be used again" {
  var book = evening_book()
  book.close(closing_time())
  book.reopen()
  io.make_folders("till")
  io.save("till/book.json", json.encode(book).replace("[0,50,50,", "[0,49,50,"))
  expect load("till") fails BadClosing { number: 1 }
}

test "the purchases that a day was reopened with are remembered after a restart" {
  var book = unswapped_book()
  book.purchases[0].paid = 20
  book.reopen()
  save("till", book)
  expect load("till").proposal() == book.reopened[0].plan
}

test "a day that an earlier version reopened keeps its moves while its estimate is the same" {
  purchases = unswapped_book().purchases
  io.save("till/book.json", unswapped_closing.replace(`"closings"`, `"reopened"`))
  var book = load("till")
  plan = book.reopened[0].plan
  book.entries = plan.settlement.drawers().map(drawer => {
    Entry { number: drawer.number, sales: 120, counted: drawer.counted }
  })

  expect book.proposal()?.ordered != plan.ordered

  book.purchases = purchases
  book.close(evening_of(9))
  expect book.closings[0].plan.ordered == plan.ordered and book.reopened.is_empty()
}

// It has a closed day's vouchers, a reopened day's, and one that's waiting.
fn book_with_vouchers() -> Book {
  var book = bakery_book(bakery_vouchers())
  book.close(closing_time())
  book.entries = bakery_book().entries
  book.close(closing_time())
  add_vouchers(edit book, [Voucher { drawer: 2, note: "waiting" }])
  book.reopen()
  add_vouchers(edit book, [Voucher { kind: :to_safe, drawer: 2, bills: 7 }])
  book
}

test "vouchers come back as they were saved, finished or not" {
  io.make_folders("till")
  save("till", book_with_vouchers())
  expect load("till") == book_with_vouchers()
}

test "an earlier version's records have no vouchers" {
  book = unswapped_book()
  expect book.vouchers.is_empty() and book.closings[0].vouchers.is_empty()
}

// The version before drawers had numbers named them by position, from 0.
const vouchers_by_position = """
  \{"entries":[\{},\{},\{"opening":3.00}],
  "vouchers":[\{"kind":"to_safe","drawer":1,"bills":4,"bill":"bill_20","note":""}],
  "closings":[\{"time":"2027-01-08T21:40:00","plan":\{
    "settlement":\{
      "drawers":[
        \{"opening":0.00,"sales":10.00,"sales_tomorrow":0.00,"counted":\{}},
        \{"opening":0.00,"sales":20.00,"sales_tomorrow":0.00,"counted":\{}}],
      "swaps":[],"banked":[\{},\{}]},
    "needs":[\{},\{}],"ordered":[\{},\{}],"rolls":\{}},
    "vouchers":[\{"kind":"passed","drawer":1,"to":0,"amount":5.00,"note":"monedas"}]}],
  "reopenings":[\{"purchases":[\{"price":12.00,"paid":50.00,"customers":1}],"rolls":\{},
    "waiting":[\{"kind":"put_in","drawer":2,"amount":7.00,"note":"hoy"}]}]}
  """

test "an earlier version's vouchers stay with their drawers, closed, on the page or waiting" {
  io.make_folders("till")
  io.save("till/book.json", vouchers_by_position)
  book = load("till")
  expect book.entries == [Entry { number: 1 }, Entry { number: 2 }, Entry { number: 3, opening: 3 }]
  expect book.vouchers == [Voucher { kind: :to_safe, drawer: 2, bills: 4, bill: :bill_20 }]
  expect book.reopenings[0].waiting
    == [Voucher { kind: :put_in, drawer: 3, amount: 7, note: "hoy" }]
  expect book.closings[0].vouchers
    == [Voucher { kind: :passed, drawer: 2, to: 1, amount: 5, note: "monedas" }]
  expect book.closings[0].shortage(1) == 15 and book.closings[0].shortage(2) == 15

  save("till", book)
  expect load("till") == book
}

fn forge_voucher(honest: Str, forged: Str) {
  saved = json.encode(book_with_vouchers())
  expect saved.count(honest) == 1

  io.make_folders("till")
  io.save("till/book.json", saved.replace(honest, forged))
}

test "a saved voucher that couldn't have been entered is refused" {
  (honest, forged) = each(
    ("185.50", "185.30"),
    ("185.50", "0"),
    (`"bills":4`, `"bills":10000`),
    ("bill_50", "coin_20"),
    (`"to":2`, `"to":1`),
    (`"passed"`, `"paid_out"`),
    ("cambio", `a\fb`),
  )
  forge_voucher(honest, forged)
  expect load("till") fails json.Error { .. }
}

test "a saved voucher for a drawer that isn't there is refused" {
  (honest, forged) = each(
    (`"to":2`, `"to":3`),
    (`"drawer":2,"bills":7`, `"drawer":3,"bills":7`),
    (`"drawer":2,"note":"waiting"`, `"drawer":3,"note":"waiting"`),
  )
  forge_voucher(honest, forged)
  expect load("till") fails BadVoucher {}
}

test "a closing with an unfinished voucher is refused" {
  forge_voucher(`"amount":185.50,`, "")
  expect load("till") fails BadClosing { number: 1 }
}

type Chore = add | change | remove | close | reopen | restart
type Chores = List<Chore> where it.size <= 40

test "every voucher stays with its own day, whatever is done after it" (chores: Chores, seed: u32) {
  io.make_folders("till")
  var rng = random.new(seed), book = bakery_book()

  // The model has a list of vouchers for each day, and `today` is the one on the table.
  var days = List.filled(chores.size + 1, List<Voucher>()), today = 0
  for chore in chores {
    voucher = any_voucher(edit rng, [1, 2])
    at = rng.below(max(days[today].size, 1))
    match chore {
      :add => {
        add_vouchers(edit book, [voucher])
        days[today].push(voucher)
      }
      :change => if at < days[today].size {
        book.replace_voucher(at, voucher)
        days[today][at] = voucher
      }
      :remove => if at < days[today].size {
        book.remove_voucher(at)
        _ = days[today].remove(at)
      }
      :close => {
        book.entries = bakery_book().entries
        book.close(closing_time())
        today += 1
      }
      :reopen => if today > 0 {
        book.entries = [Entry { number: 1, opening: 1_900 }, Entry { number: 2, opening: 380 }]
        book.reopen()
        today -= 1
      }
      :restart => {
        save("till", book)
        book = load("till")
      }
    }

    expect book.closings.map(closing => closing.vouchers) + [book.vouchers] == days[..=today]
    expect book.reopenings.map(reopening => reopening.waiting)
      == days[today + 1..=today + book.reopened.size]
  }
}

type Errand = add | remove(u8) | close | reopen | restart
type Errands = List<Errand> where it.size <= 40

test "every drawer keeps its number and its results, whatever is done after it" (errands: Errands) {
  io.make_folders("till")

  // The model has the numbers on Count, and those of each closed day. A drawer's sales are its
  // number, and it's short by just that.
  var book = Book.new(), today: List<Int> = [1, 2], days = List<List<Int>>()
  for errand in errands {
    match errand {
      :add => {
        var number = 1
        while today.has(number) { number += 1 }
        today = (today + [number]).sorted()
        expect today[book.add_drawer()] == number
      }
      :remove(column) => if today.size == 1 {
        expect book.remove_drawer(0) fails Unremovable { obstacle: :only_drawer, .. }
      } else {
        book.remove_drawer(column % today.size)
        _ = today.remove(column % today.size)
      }
      :close => {
        for edit entry in book.entries {
          (entry.sales, entry.sales_tomorrow) = (Sales(Pesos(entry.number)), 0)
        }

        book.close(closing_time())
        days.push(today)
      }
      :reopen => if days.last() == today {
        book.reopen()
        _ = days.pop()
        for edit entry in book.entries { (entry.sales, entry.sales_tomorrow) = (none, none) }
      } else if not days.is_empty() {
        expect book.reopen() fails :opening_changed
      }
      :restart => {
        save("till", book)
        book = load("till")
      }
    }

    expect book.entries == today.map(number => Entry { number })
    for number in 1..=errands.size + 2 {
      expect book.closings.map(closing => closing.shortage(number))
        == days.map(day => if day.has(number) { some(Pesos(number)) } else { none })
    }
  }
}

test "what a failed save left in the file isn't taken for somebody else's" {
  io.make_folders("till")
  var file = BookFile("till")
  file.save(Book.new())
  for book in [evening_book(), bakery_book()] {
    Fs.failing_changes = [each(0..8)]
    file.save(book) catch io.Error(_) {}
  }

  Fs.failing_changes = []
  file.save(closed_book())
  expect load("till") == closed_book()
}
