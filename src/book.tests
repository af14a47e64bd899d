import random
import system { FakeDisk }
import ./samples {
  add_vouchers, any_voucher, bakery_book, bakery_vouchers, closing_time, evening_book, evening_of,
  is_evening_reopened, uneven_drawers,
}
import ./saved_books { after_restart, load, save, unswapped_book }
import ./slips { closing_slips }

with Fs, Disk, FileInfo, FileControl = FakeDisk.new()

// Closing a day

test "closing records each shortage, and carries the drawers over to tomorrow" {
  var book = evening_book()
  book.close(closing_time())
  closing = book.closings[0]
  expect closing.plan.settlement.swaps.size == 1
  expect closing.shortage_of(1) == 50
    and closing.shortage_of(2) == -3
    and closing.shortage_of(3) is none

  // The first can pay for only $70 of the coins that it wants, and gets a roll each of $1 and $2.
  // The second banks those $70 in bills.
  expect book.entries == [Entry { number: 1, opening: 220 }, Entry { number: 2, opening: 153 }]
}

test "a shortage isn't counted again the next day" {
  var book = evening_book()
  book.close(closing_time())
  for at, edit entry in book.entries {
    entry.sales = 0
    entry.counted = book.closings[0].plan.opening_at(at)
  }

  book.close(closing_time())
  expect book.closings.map(closing => closing.shortage_of(1)) == [50, 0]
}

test "a day can't be closed while a drawer's sales are missing" {
  var book = evening_book()
  _ = book.add_drawer()
  expect book.close(closing_time()) fails :sales_missing
  expect book.closings.is_empty() and book.entries[..2] == evening_book().entries
}

// Reopening a day

test "reopening brings back the table, unless that would wipe out the next one" {
  var book = evening_book()
  expect book.reopen() fails :nothing_closed

  book.close(closing_time())
  book.entries[1].sales = 5
  expect book.reopen() fails :next_day_started

  book.entries[1].sales = none
  book.reopen()
  expect is_evening_reopened(book)
}

test "any count or sales on the next table stop a reopening" {
  var book = evening_book()
  book.close(closing_time())
  at = each(0, 1)
  started = each(
    Entry { number: at + 1, sales: 0 },
    Entry { number: at + 1, sales_tomorrow: 0 },
    Entry { number: at + 1, counted: Cash.of([(1, :coin_50c)]) },
  )
  book.entries[at] = started
  expect book.reopen() fails :next_day_started
}

test "a change to the next table's opening cash or drawers stops a reopening, until it's undone" {
  var book = evening_book()
  book.close(closing_time())
  fresh = book.entries
  book.entries = each(
    [Entry { number: 1, opening: 70 }, fresh[1]],
    fresh + [Entry { number: 3 }],
    [fresh[0]],
    [fresh[0], Entry { ..fresh[1], number: 3 }],
  )
  expect book.reopen() fails :opening_changed

  book.entries = fresh
  book.reopen()
  expect is_evening_reopened(book)
}

test "after a reopening, tomorrow's sales are the amounts that the day was planned for" {
  var book = evening_book()
  book.entries[0].sales_tomorrow = each(book.entries[0].sales, none)
  book.close(closing_time())
  book.reopen()
  expect book.entries.map(entry => entry.sales_tomorrow) == [120, 120]
}

type Coins = Int where 0 <= it <= 200
type Step = close(Coins) | reopen | restart
type Steps = List<Step> where it.size <= 30

test "every day has the time of its first closing, whatever is done after it" (steps: Steps) {
  var book = evening_book(), first_closed = List<LocalTime>()
  for turn, step in steps {
    now = evening_of(turn + 1, "21:{turn.zero_pad(2)}")
    match step {
      :close(coins) => {
        book.entries = evening_book().entries
        book.entries[0].counted = Cash.of([(coins, :coin_1)])
        book.close(now)
        if book.closings.size > first_closed.size { first_closed.push(now) }
      }
      :reopen => if book.closings.last() is some(closing) {
        book.entries = List.filled_by(2, at => {
          Entry { number: at + 1, opening: closing.plan.opening_at(at).value() }
        })

        book.reopen()
      }
      :restart => book = after_restart(book)
    }

    expect book.closings.map(closing => closing.time) == first_closed[..book.closings.size]
  }
}

test "every slip says how often its day was corrected, whatever is done after it" (steps: Steps) {
  // The model has how often each day was closed. An earlier version closed the first.
  var book = unswapped_book(), times_closed: List<Int> = [1]
  for step in steps {
    match step {
      :close(coins) => {
        times_closed.grow_to(book.closings.size + 1, 0)
        times_closed[book.closings.size] += 1
        book.entries = [Entry { number: 1, sales: 0, counted: Cash.of([(coins, :coin_1)]) }]
        book.close(closing_time())
      }
      :reopen => if book.closings.last() is some(closing) {
        book.entries = List.filled_by(closing.plan.ordered.size, at => {
          Entry { number: at + 1, opening: closing.plan.opening_at(at).value() }
        })

        book.reopen()
      }
      :restart => book = after_restart(book)
    }

    for at, times in times_closed {
      expected: List<Text> = if times == 1 { [] } else { ["Correction {times - 1}"] }
      for slip in closing_slips(at, book.days()[at]) {
        expect slip[2..].starts_with(expected + ["=".repeat(32)])
      }
    }
  }
}

// When a corrected day keeps its moves

test "correcting sales and opening cash changes the results, and moves nothing" (seed: u32) {
  var rng = random.new(seed), book = Book.new()
  book.entries = uneven_drawers(edit rng).map(drawer => Entry {
    number: drawer.number,
    sales: drawer.sales,
    sales_tomorrow: if rng.chance(0.5) { none } else { Sales(Pesos(rng.below(3_000))) },
    counted: drawer.counted,
  })

  book.close(closing_time())
  (first, tomorrow) = (book.closings[0].plan, book.entries)
  for _ in 0..2 {
    book.reopen()
    for edit entry in book.entries {
      if rng.chance(0.5) { entry.sales = Sales(Pesos(rng.below(3_000))) }
      if rng.chance(0.5) { entry.opening = Pesos(rng.below(9_000)) }
    }

    corrected = book.entries
    book.close(closing_time())
    again = book.closings[0]
    expect again.plan.settlement.swaps == first.settlement.swaps
    expect again.plan.ordered == first.ordered and book.entries == tomorrow
    for at, entry in corrected {
      expect again.plan.settlement.tills[at].banked == first.settlement.tills[at].banked
      expect again.shortage_of(entry.number)
        == entry.sales.map(sales => entry.opening + sales - entry.counted.value())
    }
  }
}

test "a closed day keeps its swaps and its order, until what they were planned from changes" {
  var book = unswapped_book()
  expect book.closings[0].plan.settlement.swaps.is_empty()
  expect book.closings[0].plan.order().value() == 700

  book.reopen()
  match each("count", "sales tomorrow", "drawers", "number", "purchases", "rolls") {
    "count" => book.entries[1].counted = book.entries[1].counted.plus(Cash.only(1, :coin_50c))
    "sales tomorrow" => book.entries[1].sales_tomorrow = 119
    "drawers" => book.entries.push(Entry { number: 3, sales: 0 })
    "number" => book.entries[1].number = 3
    "purchases" => book.purchases[0].price = 12.50
    else => book.rolls.set(:coin_50c, 10)
  }

  book.close(closing_time())
  plan = book.closings[0].plan
  expect plan == propose(plan.settlement.drawers(), book.purchases, book.rolls)
  expect plan.settlement.swaps.size == 1
}

// Makes a change to the purchases or to the roll sizes, which alters the evening's order.
fn Book.adjust(edit self, is_purchase: Bool) {
  if is_purchase { @purchases[0].price = 15 } else { @rolls.set(:coin_1, 20) }
}

test "a change to the purchases or roll sizes before a day is reopened leaves its plan alone" {
  var book = evening_book()
  book.close(closing_time())
  (first, tomorrow) = (book.closings[0], book.entries)
  book.adjust(each(true, false))
  for corrections in 1..=2 {
    book.reopen()
    book.close(closing_time())
    expect book.closings[0] == Frozen.of(Closing { ..first, corrections })
      and book.entries == tomorrow
  }
}

test "a change to them after it's reopened plans it afresh, until it's undone" {
  var book = evening_book()
  book.close(closing_time())
  first = book.closings[0].plan
  is_purchase = each(true, false)
  if each(true, false) { book.adjust(not is_purchase) }
  book.reopen()
  as_reopened = (book.purchases, book.rolls)

  book.adjust(is_purchase)
  expect book.proposal() == propose(first.settlement.drawers(), book.purchases, book.rolls)
  expect book.proposal() != first

  (book.purchases, book.rolls) = as_reopened
  expect book.proposal() == first
}

test "after going back several days, each is compared with its own reopening" {
  var book = evening_book()
  book.close(closing_time())
  fresh = book.entries
  book.entries = evening_book().entries
  book.close(closing_time())
  plans = book.closings.map(closing => closing.plan)

  book.reopen()
  book.entries = fresh
  book.adjust(each(true, false))
  book.reopen()
  book.close(closing_time())
  expect book.closings[0].plan == plans[0]

  book.entries = evening_book().entries
  expect book.proposal() == propose(plans[1].settlement.drawers(), book.purchases, book.rolls)
  expect book.proposal() != plans[1]
}

test "the purchases that a day was reopened with are remembered after a restart" {
  var book = unswapped_book()
  book.purchases[0].paid = 20
  book.reopen()
  save(book)
  expect load().proposal() == book.reopened[0].closing.plan
}

// Vouchers

test "vouchers are recorded with the closing, and come back when it's reopened" {
  var book = bakery_book(bakery_vouchers())
  book.close(closing_time())
  expect book.closings[0].vouchers == bakery_vouchers() and book.vouchers.is_empty()
  expect book.closings[0].plan == bakery_book().proposal()

  book.reopen()
  expect book.vouchers == bakery_vouchers()
}

test "a day can't be closed while a voucher is unfinished" {
  var book = bakery_book(bakery_vouchers() + [Voucher { kind: :passed, amount: 5 }, Voucher {}])
  before = book
  expect book.close(closing_time()) fails :unfinished_voucher(4, :to)
  expect book == before
}

test "each day's vouchers wait, as they stand, while earlier days are reopened" {
  var book = bakery_book(bakery_vouchers())
  book.close(closing_time())
  fresh = book.entries
  book.entries = bakery_book().entries
  add_vouchers(edit book, [Voucher { amount: 2 }])
  book.close(closing_time())
  add_vouchers(edit book, [Voucher { note: "unfinished" }])

  book.reopen()
  book.replace_voucher(0, Voucher { amount: 22 })
  book.entries = fresh
  book.reopen()
  expect book.vouchers == bakery_vouchers()

  book.close(closing_time())
  expect book.vouchers == [Voucher { amount: 22 }] and book.entries == fresh

  book.entries = bakery_book().entries
  book.close(closing_time())
  expect book.vouchers == [Voucher { note: "unfinished" }]
  expect book.closings.map(day => day.vouchers) == [bakery_vouchers(), [Voucher { amount: 22 }]]
}

type Chore = add | change | remove | close | reopen | restart
type Chores = List<Chore> where it.size <= 40

test "every voucher stays with its own day, whatever is done after it" (chores: Chores, seed: u32) {
  var rng = random.new(seed), book = bakery_book()

  // The model has a list of vouchers for each day, and `today` is the one on the table.
  var days = List.filled(chores.size + 1, List<Voucher>()), today = 0
  for chore in chores {
    voucher = any_voucher(edit rng, [1, 2])
    at = rng.below(max(days[today].size, 1))
    match chore {
      :add => {
        add_vouchers(edit book, [voucher])
        days[today].push(voucher)
      }
      :change => if at < days[today].size {
        book.replace_voucher(at, voucher)
        days[today][at] = voucher
      }
      :remove => if at < days[today].size {
        book.remove_voucher(at)
        _ = days[today].remove(at)
      }
      :close => {
        book.entries = bakery_book().entries
        book.close(closing_time())
        today += 1
      }
      :reopen => if today > 0 {
        book.entries = [Entry { number: 1, opening: 1_900 }, Entry { number: 2, opening: 380 }]
        book.reopen()
        today -= 1
      }
      :restart => book = after_restart(book)
    }

    expect book.closings.map(closing => closing.vouchers) + [book.vouchers] == days[..=today]
    expect book.reopened.map(day => copy day.waiting())
      == days[today + 1..=today + book.reopened.size]
  }
}

// Drawers

test "a drawer is added with the lowest number that's free, in its place" {
  var book = Book.new()
  book.entries = [2, 3, 5].map(number => Entry { number, opening: 9 })
  expect List.filled_by(3, _ => book.add_drawer()) == [0, 3, 5]
  expect book.numbers() == [1, 2, 3, 4, 5, 6]
  expect book.entries.map(entry => entry.opening) == [0, 9, 9, 0, 9, 0]
}

test "only a drawer with a clear column can be removed, and one always stays" {
  var book = Book.new()
  (at, number, other) = each((0, 1, 2), (1, 2, 1))
  book.entries[at] = each(
    Entry { number, opening: 1 },
    Entry { number, sales: 0 },
    Entry { number, sales_tomorrow: 0 },
    Entry { number, counted: Cash.of([(1, :coin_50c)]) },
  )
  expect book.remove_drawer(at) fails :column_in_use(number)

  book.entries[at] = Entry { number }
  book.remove_drawer(at)
  expect book.entries == [Entry { number: other }]
  expect book.remove_drawer(0) fails :only_drawer(other)
}

test "a drawer stays while a voucher names it, on the page or waiting" {
  var book = Book.new()
  for edit entry in book.entries { entry.sales = 0 }
  book.close(closing_time())
  add_vouchers(edit book, [each(Voucher { drawer: 2 }, Voucher { kind: :passed, to: 2 })])
  expect book.remove_drawer(1) fails :named_by_voucher(2)

  book.reopen()
  book.entries[1] = Entry { number: 2 }
  expect book.remove_drawer(1) fails :named_by_waiting_voucher(2)

  book.entries[1].sales = 0
  book.close(closing_time())
  book.replace_voucher(0, Voucher { drawer: 1 })
  book.remove_drawer(1)
}

type Errand = add | remove(u8) | close | reopen | restart
type Errands = List<Errand> where it.size <= 40

test "every drawer keeps its number and its results, whatever is done after it" (errands: Errands) {
  // The model has the numbers on Count, and those of each closed day. A drawer's sales are its
  // number, and it's short by just that.
  var book = Book.new(), today: List<Int> = [1, 2], days = List<List<Int>>()
  for errand in errands {
    match errand {
      :add => {
        var number = 1
        while today.has(number) { number += 1 }
        today = (today + [number]).sorted()
        expect today[book.add_drawer()] == number
      }
      :remove(column) => if today.size == 1 {
        expect book.remove_drawer(0) fails :only_drawer(_)
      } else {
        book.remove_drawer(column % today.size)
        _ = today.remove(column % today.size)
      }
      :close => {
        for edit entry in book.entries {
          (entry.sales, entry.sales_tomorrow) = (Sales(Pesos(entry.number)), 0)
        }

        book.close(closing_time())
        days.push(today)
      }
      :reopen => if days.last() == today {
        book.reopen()
        _ = days.pop()
        for edit entry in book.entries { (entry.sales, entry.sales_tomorrow) = (none, none) }
      } else if not days.is_empty() {
        expect book.reopen() fails :opening_changed
      }
      :restart => book = after_restart(book)
    }

    expect book.entries == today.map(number => Entry { number })
    for number in 1..=errands.size + 2 {
      expect book.closings.map(closing => closing.shortage_of(number))
        == days.map(day => if day.has(number) { some(Pesos(number)) } else { none })
    }
  }
}
