// A Session runs the view with no terminal.
import random
import ./book { Book, Entry }
import ./cash { Cash, Pesos, money }
import ./drawer { Opening, Sales }
import ./key_codes { back_tab, delete, down, escape, page_down, reopen, right, up }
import ./replay { Purchase }
import ./samples {
  add_vouchers, bakery_book, bakery_voucher_keys, bakery_vouchers, closing_time, evening_book,
  evening_of, is_evening_reopened, mistaken_book,
}
import ./screen_text { squeezed }
import ./sheet { Cursor }
import ./voucher { Voucher }

data Screen { app: App, text: Text, has_quit: Bool }

fn after_typing(keys: Str, take book: Book = Book.new(), size: (Int, Int) = (80, 24)) -> Screen {
  var app = App.new(book), session = ui.Session.new(size)
  session.send_keys(keys, uses_alt: false)
  frame = session.render((edit provider) => with ui.View = edit provider {
    show(edit app, closing_time())
  })

  Screen { app, text: frame.text(), has_quit: session.has_quit() }
}

// The screen's lines, with one space between their words and without a dialog's sides.
fn Screen.rows(self) -> List<Text> {
  squeezed(@text.replace("│", " ")).lines().map(row => Text(row))
}

fn bottom_line(screen: Screen) -> Text { screen.text.lines().last() else panic("it has lines") }

// The keys that lead from the count to a page.
fn way_to(tab: Tab) -> Text { "\t".repeat(Int(tab)) }

type Presses = List<u8> where it.size <= 40

// Moving and typing

test "Enter goes down a drawer's column, and then on to the next drawer" {
  screen = after_typing("500\r\r1\r\r\r1\r1\r\r\r\r\r\r\r120\r\r130\r")
  counted = Cash.of([(1, :bill_500), (1, :bill_50), (1, :bill_20)])
  expect screen.app.book.entries
    == [Entry { number: 1, opening: 500, sales: 120, counted }, Entry { number: 2, opening: 130 }]
  expect screen.text.contains("short $50.00")
}

test "a number is kept when the cursor leaves it" {
  expect after_typing("12" + each(down, right)).app.book.entries[0].opening == 12
}

test "Tab and Shift-Tab turn the pages, and keep a number that was being typed" {
  screen = after_typing("12\t\t")
  expect screen.text.contains("Paid with") and screen.app.book.entries[0].opening == 12
  expect after_typing("\t{back_tab}").app.tab == :count
  expect after_typing(back_tab).app.tab == Tab.all.last()
}

test "an amount can be typed as the screen writes it" (amount: Opening) {
  expect after_typing(money(amount) + "\r").app.book.entries[0].opening == amount
}

test "Backspace takes back a digit, Esc takes back the number, and Delete clears the cell" {
  expect after_typing("123\x7f").text.contains("12_")
  expect after_typing("5\r{up}7{escape}\r").app.book.entries[0].opening == 5
  expect after_typing("5\r{up}{delete}").app.book.entries[0].opening == 0
}

test "Backspace takes back a digit, whichever code the terminal sends for it" {
  expect after_typing("12" + each("\x7f", "\x08") + "3\r").app.book.entries[0].opening == 13
}

test "pasted text is ignored" {
  screen = after_typing("1\x1b[200~3x50\x1b[201~")
  expect screen.app.typed == "1" and screen.app.book == Book.new()
}

test "Enter does the same, however the terminal sends it" (presses: Presses, seed: u32) {
  keys: List<Text> = ["\r", "\r", "\r", "2\r", "1.5\r", "3", "ñ", up, down, down.repeat(13), right]
    + ["\t", "{back_tab}{down}{down}", "\ta", "a", "x", "c", "y", "n", "\x7f"]
  plain = presses.map(press => keys[press % keys.size]).join("")
  var rng = random.new(seed), sent = ""
  for key in plain.chars {
    // Right after a carriage return, a line feed wouldn't be another Enter.
    spellings: List<Text> = if sent.ends_with("\r") { ["\r", "\r\n"] } else { ["\r", "\r\n", "\n"] }
    sent += if key == '\r' { spellings[rng.below(spellings.size)] } else { "{key}" }
  }

  (expected, screen) = (after_typing(plain, mistaken_book()), after_typing(sent, mistaken_book()))
  expect screen.text == expected.text and screen.app.book == expected.app.book
  expect screen.app.cursor == expected.app.cursor
}

test "the line feed after a carriage return doesn't take away a refusal" {
  expect after_typing("\r1.5\r\n").text.contains("A count is a whole number")
}

test "no keys upset the screen, whatever its size" (presses: Presses, columns: u8, rows: u8) {
  keys: List<Text> = [
    "\t",
    "\t\t\t",
    back_tab,
    up,
    down,
    right,
    page_down,
    delete,
    escape,
    "\r",
    "0\r",
    "35\r",
    ".",
    "a",
    "x",
    "c",
    "cy",
    "y",
    "n",
    "r",
    "p",
  ]
  typed = presses.map(press => keys[press % keys.size]).join("")
  app = after_typing(typed, evening_book(), (columns, rows % 40)).app
  expect app.plan == app.book.proposal()
  expect app.sheet().moved(app.cursor, 0, 0) == app.cursor
}

// Numbers that are refused

test "a rejected number stays in its cell, and the message goes at the next key" {
  screen = after_typing("\r1.5" + each("\r", down, "\t"))
  expect screen.text.contains("A count is a whole number") and screen.text.contains("1.5_")
  expect screen.app.cursor == Cursor { row: 1 } and screen.app.book == Book.new()
  expect not screen.has_quit
  expect not after_typing("\r1.5\r\x7f").text.contains("A count is")
}

test "a total can't be typed in" {
  screen = after_typing("{right}{right}5")
  expect screen.text.contains("can't be typed in") and screen.app.typed.is_empty()
}

test "a sum, a sign or a decimal comma isn't taken for another number" {
  expect after_typing(each("120,50", "20+15", "-50") + "\r").app.book == Book.new()
}

// The keys that lead to each kind of cell that can be typed in.
fn way_to_each_field() -> Text {
  each(
    "",
    down,
    down.repeat(14),
    down.repeat(17),
    way_to(:purchases),
    way_to(:purchases) + right,
    way_to(:purchases) + right.repeat(2),
    way_to(:rolls),
  )
}

test "a number with any stray key in it is refused, in every kind of cell" {
  way = way_to_each_field()
  strays = List.filled_by(95, at => Char(u8(32 + at))) + ['ñ', '¢', '´']
  for stray in strays {
    if stray is '0'..='9' | '.' { continue }
    app = after_typing("{way}2{stray}1\r", evening_book()).app
    expect app.typed == "2{stray}1" and app.notice is not none and app.book == evening_book()
  }
}

// Letters in the middle of a number

test "a letter in a count is refused, and doesn't remove or add a drawer" {
  number = each("3x50", "1a5")
  keys = down.repeat(5) + "{number}\r"
  refused = after_typing(keys)
  expect refused.text.contains("Type just one number") and refused.text.contains("{number}_")
  expect refused.app.book == Book.new()
  expect after_typing(keys + escape).app.book == Book.new()
  expect after_typing(keys + escape + "x").app.book.entries == [Entry { number: 2 }]
}

test "a letter in a price is refused, and doesn't remove the purchase" {
  for keys in ["2x12\r", "2x12\r{escape}50c\r"] {
    screen = after_typing(way_to(:purchases) + keys)
    expect screen.text.contains("Type just one number") and screen.app.book == Book.new()
  }
}

test "q in a number goes in the cell, and the letter commands aren't offered" {
  keys = down.repeat(5) + "1q"
  typing = after_typing(keys)
  expect not typing.has_quit and typing.text.contains("1q_")
  expect bottom_line(typing) == "tab next page"

  accepted = after_typing(keys + "\x7f\rq")
  expect accepted.has_quit and accepted.app.book.entries[0].counted == Cash.of([(1, :bill_50)])
}

test "a letter in a number that's typed on a total removes nothing" {
  screen =
    after_typing(each(down.repeat(13) + "3x50", way_to(:purchases) + right.repeat(3) + "2x12"))
  expect screen.app.book == Book.new() and screen.text.contains("can't be typed in")
}

test "no letter after a digit does anything, in any cell of any page" (tab: Tab, cell: (u8, u8)) {
  var book = evening_book()
  if cell.0 % 5 > 0 { add_vouchers(edit book, bakery_vouchers()) }
  way = way_to(tab) + down.repeat(cell.0 % 18) + right.repeat(cell.1 % 7)
  before = after_typing(way, book)
  for letter in "abcdefghijklmnopqrstuvwxyz".chars {
    screen = after_typing("{way}2{letter}", book)
    expect screen.app.book == before.app.book
      and screen.app.question is none
      and not screen.has_quit
    expect bottom_line(screen).words().all(word => word.size > 1)
  }
}

test "the letter commands come back once a number is accepted or taken back" {
  ending = each("\r", down, "\t{back_tab}", escape, delete, "\x7f", "\x08")
  keys = each("", down.repeat(13)) + "2" + ending
  expect bottom_line(after_typing(keys)) == bottom_line(after_typing(""))
  expect after_typing(keys + "a").app.book.entries.size == 3

  removal = after_typing(keys + "x")
  if after_typing(keys).app.book.entries[0].opening == 2 {
    expect removal.text.contains("Clear Drawer 1's column")
  } else {
    expect removal.app.book.numbers() == [2]
  }
}

// Drawers

test "drawers are added and removed, and the table scrolls to the new one" {
  screen = after_typing("aaaaaa")
  expect screen.text.contains("Drawer 8") and screen.text.contains("◂")
  expect after_typing("aaxx").app.book == Book.new()
  expect after_typing("a5\rx").text.contains("Clear Drawer 3's column")
}

test "x removes the cursor's drawer, and the cursor goes to the next, or else the one before" {
  (column, numbers, after) = each((0, [2, 3], 0), (1, [1, 3], 1), (2, [1, 2], 1))
  row = each(0, 13, 17)
  screen = after_typing("a\t{back_tab}" + down.repeat(row) + right.repeat(column) + "x")
  expect screen.app.book.numbers() == numbers and screen.app.cursor == Cursor { row, column: after }
  expect bottom_line(screen)
    == "tab next page  a add drawer  x remove drawer  c close the day  q quit"
}

test "x under All removes nothing, even if there's just one drawer" {
  way = each("", "x") + right.repeat(2)
  screen = after_typing(way + "x")
  expect screen.app.book == after_typing(way).app.book and screen.text.contains("Move to a drawer")
}

test "the cursor goes to a drawer that's added before the others" {
  expect after_typing("x{down}a5\r").app.book.entries
    == [Entry { number: 1, opening: 5 }, Entry { number: 2 }]
}

// Vouchers

test "vouchers are entered along their rows, before anything is counted" {
  expect after_typing("\t").text.contains("The day has no vouchers")

  screen = after_typing("\t" + bakery_voucher_keys)
  expect screen.app.book.vouchers == bakery_vouchers() and screen.app.notice is none
  expect bottom_line(screen) == "tab next page  a add  x remove  c close the day  q quit"
}

test "each cell of a voucher says what to type in it" {
  (keys, hint) = each(
    ("", "1 for Paid out, 2 for Put in, 3 for Passed or 4 for To safe"),
    ("\r", "number of the drawer, and"),
    ("3\r\r", "passed to"),
    ("4\r\r", "how many bills"),
    ("4\r\r\r", "20, 50, 100, 200, 500 or 1000"),
    ("\r\r", "Type the amount"),
    ("\r\r\r", "Enter leaves this cell"),
  )
  expect after_typing("\ta" + keys).text.contains(hint)
}

test "no letter of a note is a command, not even its first" {
  for note in ["azúcar", "café", "queso", "xoconostle", "y", "Ñandú 3x50", "pan de ayer"] {
    screen = after_typing("\ta\r\r5\r{note}\r", evening_book())
    expect screen.app.book.vouchers == [Voucher { amount: 5, note }]
    expect screen.app.question is none and not screen.has_quit
  }
}

test "the letter commands are off for as long as the cursor is on a note" {
  on_note = "\t" + each(right.repeat(6), right.repeat(9) + down, "\r\r\r")
  screen =
    after_typing(on_note + each("", "a\x7f", "b{escape}") + "q", bakery_book(bakery_vouchers()))
  expect screen.app.typed == "q" and not screen.has_quit and bottom_line(screen) == "tab next page"
}

test "Enter leaves the last note, so that the next command isn't typed over it" {
  book = after_typing("\ta\r\r5\rpan\ra").app.book
  expect book.vouchers == [Voucher { amount: 5, note: "pan" }, Voucher {}]
}

test "x removes the cursor's voucher, after asking" {
  book = bakery_book(bakery_vouchers())
  asked = after_typing("\t{down}x\r", book)
  expect asked.text.contains("Remove voucher 2?") and asked.text.contains("To safe, -$200.00")
  expect asked.app.book == book
  expect after_typing("\t{down}x" + each("n", escape) + "y", book).app.book == book
  expect after_typing("\t{down}xy", book).app.book.vouchers
    == [0, 2, 3].map(at => bakery_vouchers()[at])

  emptied = after_typing("\t" + down.repeat(3) + "xy".repeat(4) + "x", book)
  expect emptied.app.book == bakery_book() and emptied.text.contains("no voucher to remove")
}

test "a result allows for the vouchers wherever it's shown" {
  keys = each("", way_to(:deposit), way_to(:slips), "c", "cy", "cy\t")
  screen = after_typing(keys, bakery_book(bakery_vouchers()))
  expect screen.text.contains("short $14.50") and screen.text.contains("exact")
  expect not screen.text.contains("short $500") and not screen.text.contains("over $")
}

test "the deposit includes the safe's bills wherever it's shown" {
  bank_slip = right.repeat(2)
  keys = each(way_to(:deposit), way_to(:slips) + bank_slip, "c", "cy" + bank_slip)
  expect after_typing(keys, bakery_book(bakery_vouchers())).text.contains("$800.00")
}

test "no keys upset the vouchers, whatever the screen's size" (presses: Presses, size: (u8, u8)) {
  keys: List<Text> = [up, down, right, right.repeat(6), page_down, delete, escape, "\x7f", "\r"]
    + ["1\r", "2\r", "3\r", "4\r", "50\r", "ñ", "🥐", "a", "x", "xy", "n"]
    + ["cy\t\t\t", "{back_tab}{reopen}\t", "{back_tab}a\t", "{back_tab}x\t"]
  typed = presses.map(press => keys[press % keys.size]).join("")
  app = after_typing("\t" + typed, bakery_book(bakery_vouchers()), (size.0, size.1 % 40)).app
  expect app.sheet().moved(app.cursor, 0, 0) == app.cursor and app.book.vouchers_fit()
}

// The plan

test "there's no plan until the sales are entered" {
  expect after_typing(way_to(:change)).text.contains("Enter every drawer's cash sales first")
}

test "a purchase is filled in along its row, and the need for change follows it" {
  screen = after_typing(way_to(:purchases) + "a6\r50\r3\r{up}x\t", evening_book())
  expect screen.app.book.purchases == [Purchase { price: 6, paid: 50, customers: 3 }]
  expect screen.text.contains("30 /   40")
  expect after_typing(way_to(:purchases) + "x", evening_book()).text
    .contains("at least one purchase")
}

test "the order follows the size of the bank's rolls" {
  to_two_pesos = way_to(:rolls) + down.repeat(3)
  expect after_typing(to_two_pesos + "10\r", evening_book()).text.contains("$70.00")
  expect after_typing(to_two_pesos + "0\r", evening_book()).text.contains("A roll holds from 1")
}

test "it says so if there's nothing to swap" {
  var book = evening_book()
  book.entries.truncate(1)
  expect after_typing(way_to(:swaps), book).text.contains("nothing to swap")
}

// Closing

test "closing asks first, and then shows the slips" {
  question = after_typing("c\r", evening_book())
  expect question.text.contains("Drawer 1: short $50.00")
    and question.text.contains("Deposit: $570.00")
  expect after_typing("c" + each("n", escape) + "y", evening_book()).app.book == evening_book()

  closed = after_typing("cy", evening_book())
  expect closed.app.book.closings.size == 1 and closed.text.contains("Closing #1 2027-01-08 21:40")
  expect after_typing("cy{page_down}{page_down}", evening_book()).text.contains("Signed")
}

test "a day isn't closed without its sales, so it can't be closed twice by mistake" {
  screen = after_typing("cyc", evening_book())
  expect screen.text.contains("Enter every drawer's cash sales") and screen.app.question is none
}

test "the day isn't closed while a voucher is unfinished, and the refusal says which" {
  screen = after_typing("\ta4\r\r3\r\tc", bakery_book(bakery_vouchers()))
  expect screen.text.contains("Voucher 5 is unfinished. It needs the denomination of its bills.")
  expect screen.app.question is none
}

test "only a day that is closed gets printed" {
  proposal = after_typing("{back_tab}{back_tab}p", evening_book())
  expect proposal.text.contains("printed when you close")
    and proposal.app.outbox.to_print.is_empty()
  expect after_typing("cyp", evening_book()).app.outbox.to_print == [0]
  expect after_typing("cy\try", evening_book()).app.outbox.to_print.is_empty()
}

// Correcting a day

test "the question before reopening warns where a new plan starts" {
  screen = after_typing("{back_tab}r", mistaken_book())
  words = screen.rows().join(" ")
  expect words.contains("A new plan starts from the count before any swaps or deposit")
  expect words.contains("the purchases or roll sizes after you reopen it")
  expect words.contains("or vouchers keeps its swaps") and words.contains("Today's vouchers wait")
  expect words.contains("y yes") and screen.app.book == mistaken_book()
}

test "reopening doesn't undo a correction for rolls that never came" {
  screen = after_typing("cy\t\t70\r{back_tab}ry", evening_book())
  expect screen.app.book.entries[0].opening == 70 and screen.app.book.closings.size == 1
}

test "the whole count still fits under the name of a reopened day" {
  rows = after_typing(reopen, mistaken_book()).rows()
  expect rows[1..3] == ["Correcting #1 2027-01-02 21:30", "Drawer 1 All"]
  expect rows[20..22] == ["Sales tomorrow $120.00", ""] and rows[23].ends_with("q quit")
}

test "correcting a closed day's sales changes its result, and not its deposit" {
  screen = after_typing(reopen + down.repeat(14) + "210\rcy", mistaken_book())
  closing = screen.app.book.closings[0]
  expect closing.plan.deposit(closing.vouchers) == Cash.of([(20, :bill_20)])
  expect closing.shortage_of(1) == 0
    and screen.app.book.entries == [Entry { number: 1, opening: 760 }]
  expect screen.text.count("Closing #1 2027-01-02 21:30") == 2

  expect after_typing(reopen, mistaken_book()).rows().has("Sales tomorrow $120.00")
}

test "a reopened day is planned afresh if its sales tomorrow are cleared" {
  book = after_typing(reopen + down.repeat(14) + "210\r{delete}cy", mistaken_book()).app.book
  expect book.closings[0].plan.deposit(book.closings[0].vouchers) == Cash.of([(12, :bill_20)])
  expect book.closings[0].shortage_of(1) == 0
    and book.entries == [Entry { number: 1, opening: 920 }]
  expect book.closings[0].time == evening_of(2)
}

test "the last results are those of the drawers and the vouchers that the day had then" {
  var book = bakery_book(bakery_vouchers())
  book.close(closing_time())
  book.reopen()
  for _ in bakery_vouchers() { book.remove_voucher(0) }
  book.entries[1].number = 3

  question = after_typing("c", book).text.lines().filter_map(row => row.split_text("│").get(1))
  expect question.map(row => row.trim()).join("\n").starts_with("""
    Correcting #1 2027-01-08 21:40
    Drawer 1: short $500.00
    Drawer 3: over $160.00
    Deposit: $600.00
    Rolls to order: $0.00

    It was last closed with:
    Drawer 1: short $14.50
    Drawer 2: exact
    """)
  expect after_typing(back_tab, book).rows()[2..6] == [
    "Drawer 1 Drawer 2 Drawer 3",
    "Short in all $14.50 $0.00 $0.00",
    "Over in all $0.00 $0.00 $0.00",
    "#1 2027-01-08 21:40 reopened short $14.50 exact",
  ]
}

// The history, after any closings and reopenings

test "the history leads to a closing's slips, and can reopen the last one" {
  expect after_typing("cy\t{down}{down}\r", evening_book()).app.shown_closing == 0
  expect after_typing("cy\t\r", evening_book()).app.tab == :history

  reopened = after_typing("cy\try", evening_book())
  expect is_evening_reopened(reopened.app.book) and reopened.app.tab == :count
  expect after_typing("{back_tab}ry").text.contains("No day has been closed")
}

// The day at this position is first closed on that day of January.
fn day_name(at: Size) -> Text { "#{at + 1} 2027-01-{(at + 1).zero_pad(2)} 21:30" }

// Nothing is counted, so the only drawer is short by its sales.
fn Book.close_short(edit self, shortage: u8) {
  @entries = [Entry { number: 1, sales: Sales(Pesos(shortage)), sales_tomorrow: 0 }]
  @close(evening_of(@closings.size + 1))
}

fn Book.clear_and_reopen(edit self) {
  @entries = [Entry { number: 1 }]
  @reopen()
}

type Visit = close(u8) | reopen
type Visits = List<Visit> where it.size <= 12

// Returns the book, and each day's last shortage as a plain model has it.
fn after_visits(visits: Visits) -> (Book, List<Pesos>) {
  var book = Book.new(), shortages = List<Pesos>(), today = 0
  for visit in visits {
    match visit {
      :close(shortage) => {
        book.close_short(shortage)
        shortages.grow_to(today + 1, 0)
        shortages[today] = Pesos(shortage)
        today += 1
      }
      :reopen => if today > 0 {
        book.clear_and_reopen()
        today -= 1
      }
    }
  }

  expect book.closings.size == today
  (book, shortages)
}

test "the history has the last result of every day that was ever closed" (visits: Visits) {
  (book, shortages) = after_visits(visits)
  history = after_typing(back_tab, book).rows()
  expect history[3].starts_with("Short in all {money(shortages.sum())}")
  expect history.count(row => row.starts_with("#")) == shortages.size
  for at, shortage in shortages {
    mark = if at < book.closings.size { "" } else { " reopened" }
    expect history[4 + shortages.size - at] == "{day_name(at)}{mark} {describe_shortage(shortage)}"
  }
}

test "any day's last slips can be seen, and only a closed day's printed" (visits: Visits, row: u8) {
  (book, shortages) = after_visits([:close(7)] + visits.first_items(11))
  latest = row % shortages.size
  at = shortages.size - 1 - latest
  slips = after_typing(back_tab + down.repeat(2 + latest) + "\rp", book)
  expect slips.text.contains("Closing {day_name(at)}")
  expect slips.rows().any(line => line.starts_with("Result {describe_shortage(shortages[at])}"))
  expect slips.app.outbox.to_print == if at < book.closings.size { [at] } else { [] }
}

test "any page and the closing question name a reopened day" (visits: Visits, tab: Tab) {
  (book, shortages) = after_visits(visits)
  today = book.closings.size
  page = after_typing(way_to(tab), book).rows()
  question = after_typing(down.repeat(14) + "999\rc", book).rows().join("\n")
  if shortages.get(today) is some(shortage) {
    expect page.has("Correcting {day_name(today)}")
    expect question.contains("last closed with")
    expect question.contains("Drawer 1: {describe_shortage(shortage)}")
  } else {
    expect not page.any(row => row.contains("Correcting")) and not question.contains("Correcting")
  }
}
