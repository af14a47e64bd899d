// All that the program remembers: the table that's being filled in, and every earlier closing.
import json { Json }
import zone { LocalTime }
import ./cash { Cash, Denomination, Pesos }
import ./drawer { Counted, Drawer, DrawerNumber, Opening, Sales, are_in_order }
import ./plan { Plan, is_planned_for, moves_alike }
import ./planner { propose }
import ./refusal { Refusal }
import ./replay { Purchase, Purchases, change_needed, usual_purchases }
import ./reserve { RollSizes }
import ./version_1 { BookV1 }
import ./voucher { Voucher, net_centavos }

part book_json, proofs/book

// A drawer's column of the table, which may not be complete yet.
pub data Entry {
  number: DrawerNumber,
  opening: Opening = 0,
  sales: Sales? = none,
  // If this is left out, tomorrow is expected to be like today.
  sales_tomorrow: Sales? = none,
  counted: Counted = Cash {},
}

pub fn Entry.completed(self) -> Drawer? {
  sales = try @sales
  sales_tomorrow = @sales_tomorrow else sales
  Drawer { number: @number, opening: @opening, sales, sales_tomorrow, counted: @counted }
}

fn Entry.is_blank_except_opening(self) -> Bool {
  self == Entry { number: @number, opening: @opening }
}

pub data Closing {
  time: LocalTime,
  plan: Plan,
  vouchers: List<Voucher> = [],
  // How often the day has been closed again.
  corrections: Size = 0,
}

// How things stood when a day was reopened. `waiting` has the next day's vouchers.
pub data Reopening { purchases: Purchases, rolls: RollSizes, waiting: List<Voucher> }

pub data ReopenedDay {
  // The day as it was last closed.
  closing: Frozen<Closing>,
  // This is none if an earlier version reopened it.
  when_reopened: Frozen<Reopening>?,
}

// The next day's vouchers, which come back when this one is closed again.
pub fn ReopenedDay.waiting(self) -> [Voucher] {
  if @when_reopened is some(then) { then.waiting } else { [] }
}

pub type Entries = List<Entry> where it.size > 0 and are_in_order(it.map(entry => entry.number))

// A drawer is known by its number, here and in every closing.
pub type Book {
  pub entries: Entries = [Entry { number: 1 }, Entry { number: 2 }],
  // Those of the day that's on the table, in the order entered.
  pub readonly vouchers: List<Voucher> = [],
  pub purchases: Purchases = usual_purchases,
  pub rolls: RollSizes = RollSizes {},
  // The screen copies the book for every key, so the closings are shared.
  pub readonly closings: List<Frozen<Closing>> = [],
  // The days after those, which were closed and have been reopened. The first is on the table.
  pub readonly reopened: List<ReopenedDay> = [],
  // Only a file that was written by hand has reopenings with no day. Their vouchers wait all the
  // same, for the days after those.
  pub readonly dayless: List<Frozen<Reopening>> = [],
}
  // A closing stays on record, unless the manager reopens it.
  claim every method except [reopen] {
    @closings.size >= (old @closings).size and @closings[..(old @closings).size] == old @closings
  }
  // Reopened or not, a day stays as it was last closed, until it's closed again. A claim here
  // can't call `days`, since a method may read the fields that other modules change.
  claim every method except [close] {
    days_of(@closings, @reopened) == days_of(old @closings, old @reopened)
  }

// Every day is still at its position, with its time.
pub spec fn keeps_dates(before: [Frozen<Closing>], after: [Frozen<Closing>]) -> Bool {
  before.size <= after.size and every at, day in before { after[at].time == day.time }
}

// Every day but the one at this position is just as it was.
pub spec fn keeps_others(before: [Frozen<Closing>], after: [Frozen<Closing>], closed: Int) -> Bool {
  before.size <= after.size and every at, day in before { at == closed or after[at] == day }
}

pub spec fn same_drawers(before: [Entry], after: [Entry]) -> Bool {
  before.size == after.size and every at, entry in before { after[at].number == entry.number }
}

spec fn is_clear_except_opening(entry: Entry) -> Bool {
  entry.sales is none
    and entry.sales_tomorrow is none
    and every kind in Denomination.all { entry.counted.count(kind) == 0 }
}

pub spec fn is_clear_including_opening(entry: Entry) -> Bool {
  entry.opening == 0 and is_clear_except_opening(entry)
}

// The vouchers of the day at this position, whether it's closed, on the table or still to come.
pub spec fn Book.vouchers_on(self, day: Int) -> [Voucher] {
  if 0 <= day < @closings.size { return @closings[day].vouchers }
  if day == @closings.size { return @vouchers }
  later = day - @closings.size - 1
  if 0 <= later < @reopened.size { return @reopened[later].waiting() }
  if 0 <= later - @reopened.size < @dayless.size {
    @dayless[later - @reopened.size].waiting
  } else {
    []
  }
}

// Whether every voucher names only drawers that its day has.
pub fn Book.vouchers_fit(self) -> Bool {
  numbers = @numbers()
  all_fit(@vouchers, numbers)
    and @reopened.all(day => all_fit(day.waiting(), numbers))
    and @dayless.all(reopening => all_fit(reopening.waiting, numbers))
    and @closings.all(closing => all_fit(closing.vouchers, closing.plan.settlement.numbers()))
}

fn all_fit(vouchers: [Voucher], numbers: [DrawerNumber]) -> Bool {
  vouchers.all(voucher => voucher.fits(numbers))
}

pub fn Book.new() -> Book { Book {} }

// Every day that has ever been closed, in order. A reopened one is as it was last closed.
pub fn Book.days(self) -> List<Frozen<Closing>> {
  claim result.size == @closings.size + @reopened.size and result[..@closings.size] == @closings
  claim every at, day in @reopened { result[@closings.size + at] == day.closing }

  days_of(@closings, @reopened)
}

fn days_of(closings: [Frozen<Closing>], reopened: [ReopenedDay]) -> List<Frozen<Closing>> {
  closings + reopened.map(day => day.closing)
}

// Whether the day at this position is closed now.
pub fn Book.is_closed(self, at: Size) -> Bool { at < @closings.size }

// The drawers that are on the table.
pub fn Book.numbers(self) -> List<DrawerNumber> { @entries.map(entry => entry.number) }

// Returns none until every drawer's sales have been entered.
pub fn Book.proposal(self) -> Plan? {
  claim (result is none) == @entries.any(entry => entry.sales is none)
  claim if result is some(plan) { records(plan, @entries) }

  // A reopened day keeps its moves, whoever planned them, while they're for the same things.
  // Any other table is planned afresh, and each drawer's need is the estimate for its own sales
  // tomorrow, from the book's purchases.
  claim if result is some(plan) {
    if @keeps_moves(plan.settlement.drawers()) {
      moves_alike(plan, @reopened[0].closing.plan)
    } else {
      plan == propose(plan.settlement.drawers(), @purchases, @rolls)
        and is_up_to_date(plan, @purchases, @rolls)
    }
  }

  var drawers = List<Drawer>()
  for entry in @entries { drawers.push(try entry.completed()) }
  fresh = propose(drawers, @purchases, @rolls)
  @kept_plan(drawers, fresh) else fresh
}

// A reopened day's own moves, with its corrected sales and opening cash. Returns none if the day
// has to get the `fresh` plan.
fn Book.kept_plan(self, drawers: [Drawer], fresh: Plan) -> Plan? {
  day = try @reopened.first()
  last = day.closing.plan

  // Other purchases or roll sizes count only if they were changed after it was reopened, and they
  // make a difference.
  are_as_reopened =
    day.when_reopened is some(then) and then.purchases == @purchases and then.rolls == @rolls
  are_as_closed = last.needs == fresh.needs and last.rolls == @rolls
  if not are_as_reopened and not are_as_closed { return none }

  // Any change to the drawers, their counts or their sales tomorrow counts.
  last.corrected(drawers)
}

// Whether the day is a reopened one, with the drawers, counts and sales tomorrow that it was closed
// with. The purchases and roll sizes have to be as they were when it was reopened, or else agree
// with its plan.
spec fn Book.keeps_moves(self, drawers: [Drawer]) -> Bool {
  @reopened.size > 0
    and is_planned_for(@reopened[0].closing.plan, drawers)
    and (is_up_to_date(@reopened[0].closing.plan, @purchases, @rolls)
      or @reopened[0].was_reopened_with(@purchases, @rolls))
}

spec fn ReopenedDay.was_reopened_with(self, purchases: Purchases, rolls: RollSizes) -> Bool {
  @when_reopened is some(then) and then.purchases == purchases and then.rolls == rolls
}

// Whether the plan has these roll sizes, and the estimates that these purchases give.
spec fn is_up_to_date(plan: Plan, purchases: Purchases, rolls: RollSizes) -> Bool {
  plan.rolls == rolls and every at, till in plan.settlement.tills {
    if change_needed(purchases, till.drawer.sales_tomorrow) returns need { plan.needs[at] == need }
  }
}

// Whether the plan has each drawer's own count, opening cash and sales, which give its shortage,
// and its own number and sales tomorrow.
spec fn records(plan: Plan, entries: [Entry]) -> Bool {
  plan.settlement.tills.size == entries.size and every at, till in plan.settlement.tills {
    till.drawer.number == entries[at].number
      and till.drawer.counted == entries[at].counted
      and till.drawer.opening == entries[at].opening
      and till.drawer.sales == entries[at].sales
      and till.drawer.sales_tomorrow == (entries[at].sales_tomorrow else till.drawer.sales)
  }
}

// Whether this is a fresh table, on which each drawer opens with what it kept and its rolls.
spec fn follows(entries: [Entry], plan: Plan) -> Bool {
  entries.size == plan.settlement.tills.size and every at, entry in entries {
    is_clear_except_opening(entry)
      and entry.number == plan.settlement.tills[at].drawer.number
      and entry.opening.units
        == plan.settlement.tills[at].kept.value().units + plan.ordered[at].value().units
  }
}

// Missing sales come first, and then the first voucher on the page that's unfinished.
pub fn Book.refusal_to_close(self) -> Refusal? {
  claim (result is none)
    == (@entries.all(entry => entry.sales is not none)
      and @vouchers.all(voucher => voucher.is_finished()))
  claim if result is some(:unfinished_voucher(at, lacked)) { @vouchers[at].missing() == lacked }

  if @entries.any(entry => entry.sales is none) { return :sales_missing }
  for at, voucher in @vouchers {
    if voucher.missing() is some(lacked) { return :unfinished_voucher(at, lacked) }
  }

  none
}

// Records the proposal and the vouchers, and starts tomorrow's table from what each drawer will
// hold.
pub fn Book.close(edit self, now: LocalTime) {
  claim fails
    == ((old @entries).any(entry => entry.sales is none)
      or (old @vouchers).any(voucher => not voucher.is_finished()))
  claim every day: Int { @vouchers_on(day) == (old self).vouchers_on(day) }
  claim if (old self).vouchers_fit() { @vouchers_fit() }
  claim if fails { self == old self }
  claim @purchases == old @purchases and @rolls == old @rolls
  claim same_drawers(old @entries, @entries)
  claim if succeeds {
    @closings.size == (old @closings).size + 1
      and records(@closings[@closings.size - 1].plan, old @entries)
  }

  // What's recorded is the plan that the manager was shown.
  claim if succeeds { (old self).proposal() == @closings[@closings.size - 1].plan }

  // A new day is dated when it's closed, and no day becomes a reopened one.
  claim if succeeds and (old @reopened).is_empty() { @closings[@closings.size - 1].time == now }
  claim if succeeds { @reopened.size == max((old @reopened).size - 1, 0) }

  // A first closing is no correction, and each one after it is numbered one higher.
  claim if succeeds {
    @closings[@closings.size - 1].corrections
      == if (old @reopened).is_empty() { 0 } else { (old @reopened)[0].closing.corrections + 1 }
  }

  // No other day changes, and a corrected one keeps its number, date and time.
  claim keeps_others((old self).days(), @days(), (old @closings).size)
  claim keeps_dates((old self).days(), @days())

  claim if succeeds { follows(@entries, @closings[@closings.size - 1].plan) }

  // Tomorrow starts from what was counted, and not from what should have been there, so a shortage
  // is never held against a drawer twice.
  claim if succeeds {
    plan = @closings[@closings.size - 1].plan
    every at, entry in @entries {
      entry.opening.units
        == (old @entries)[at].counted.value().units
          - plan.settlement.tills[at].banked.value().units
          + plan.ordered[at].value().units
    }
  }

  if @refusal_to_close() is some(refusal) { fail refusal }
  plan = @proposal() else panic("there's a plan once every drawer has its sales")

  @entries = List.filled_by(@entries.size, at => {
    Entry { number: plan.number_at(at), opening: plan.opening_at(at).value() }
  })

  prove @numbers() == (old self).numbers() and @numbers() == plan.settlement.numbers()
  var closing = Closing { time: now, plan, vouchers: @vouchers }
  if @reopened.is_empty() {
    @vouchers = if @dayless.is_empty() { [] } else { @dayless.remove(0).waiting }
  } else {
    day = @reopened.remove(0)
    (closing.time, closing.corrections) = (day.closing.time, day.closing.corrections + 1)
    @vouchers = day.waiting()
  }

  @closings.push(Frozen.of(closing))
}

// Whether the table still has the drawers and the opening cash that the plan left it.
fn opens_as_planned(entries: [Entry], plan: Plan) -> Bool {
  claim if every entry in entries { is_clear_except_opening(entry) } {
    result == follows(entries, plan)
  }

  if entries.size != plan.settlement.tills.size { return false }
  for at, entry in entries {
    if entry.number != plan.number_at(at) or entry.opening != plan.opening_at(at).value() {
      return false
    }
  }

  true
}

// Takes back the last closing, so that a mistake in it can be corrected. The vouchers on the page
// wait until it's closed again.
pub fn Book.reopen(edit self) {
  claim @closings
    == if succeeds { (old @closings)[..(old @closings).size - 1] } else { old @closings }

  // It never wipes out anything that was entered since the closing, and has no other reason to
  // refuse.
  claim succeeds
    == ((old @closings).size > 0
      and follows(old @entries, (old @closings)[(old @closings).size - 1].plan))
  claim if fails { self == old self }
  claim @purchases == old @purchases and @rolls == old @rolls
  claim same_drawers(old @entries, @entries)
  claim if succeeds { records((old @closings)[@closings.size].plan, @entries) }
  claim every day: Int { @vouchers_on(day) == (old self).vouchers_on(day) }

  // From now on, the purchases and roll sizes are compared with these.
  claim if succeeds { @reopened[0].was_reopened_with(@purchases, @rolls) }

  // Sales tomorrow come back as amounts, so that they can't follow a correction of the day's sales.
  claim if succeeds {
    every entry in @entries { entry.sales_tomorrow is not none }
  }

  closing = @closings.last() else fail Refusal.nothing_closed
  if not @entries.all(entry => entry.is_blank_except_opening()) { fail Refusal.next_day_started }
  if not opens_as_planned(@entries, closing.plan) { fail Refusal.opening_changed }

  @entries = closing.plan.settlement.drawers().map(drawer => Entry {
    number: drawer.number,
    opening: drawer.opening,
    sales: drawer.sales,
    sales_tomorrow: drawer.sales_tomorrow,
    counted: drawer.counted,
  })

  waiting = replace(edit @vouchers, closing.vouchers)
  when_reopened = Frozen.of(Reopening { purchases: @purchases, rolls: @rolls, waiting })
  @reopened.insert(0, ReopenedDay { closing: @closings.remove(@closings.size - 1), when_reopened })
}

// Adds the lowest number that isn't on the table, and returns its position.
pub fn Book.add_drawer(edit self) -> Size {
  claim never panics
  claim identical(self, Book { ..old self, entries: @entries })
  claim @entries == (old @entries)[..result] + [@entries[result]] + (old @entries)[result..]
  claim is_clear_including_opening(@entries[result])
  claim every entry in old @entries { entry.number != @entries[result].number }
  claim every lower in 1..@entries[result].number { (old @entries)[lower - 1].number == lower }
  claim if (old self).vouchers_fit() { @vouchers_fit() }

  var at = 0
  while at < @entries.size and @entries[at].number == at + 1 { at += 1 }
  spec before = @numbers()
  @entries.insert(at, Entry { number: at + 1 })

  // Every drawer that a voucher could name is still there.
  prove @numbers() == before[..at] + [@entries[at].number] + before[at..]
  prove every number in before { @numbers().has(number) }
  at
}

// Removes the drawer at this position. The others keep their numbers.
pub fn Book.remove_drawer(edit self, at: Size) {
  require at < @entries.size
  claim never panics
  claim identical(self, Book { ..old self, entries: @entries })
  claim @entries
    == if fails { old @entries } else { (old @entries)[..at] + (old @entries)[at + 1..] }
  claim succeeds
    == ((old @entries).size > 1
      and is_clear_including_opening((old @entries)[at])
      and not (old self).has_voucher_for((old @entries)[at].number))
  claim if (old self).vouchers_fit() { @vouchers_fit() }

  if @refusal_to_remove_drawer(at) is some(refusal) { fail refusal }

  spec before = @numbers()
  _ = @entries.remove(at)
  prove @numbers() == before[..at] + before[at + 1..]
}

// Whether a voucher names this drawer, on the page or waiting.
spec fn Book.has_voucher_for(self, number: DrawerNumber) -> Bool {
  is_named_in(@vouchers, number)
    or (any day in @reopened { is_named_in(day.waiting(), number) })
    or any reopening in @dayless { is_named_in(reopening.waiting, number) }
}

spec fn is_named_in(vouchers: [Voucher], number: DrawerNumber) -> Bool {
  any voucher in vouchers { voucher.drawer == number or voucher.to == number }
}

fn Book.refusal_to_remove_drawer(self, at: Size) -> Refusal? {
  number = @entries[at].number
  if @entries.size == 1 { return :only_drawer(number) }
  if any_names(@vouchers, number) { return :named_by_voucher(number) }
  if @reopened.any(day => any_names(day.waiting(), number))
      or @dayless.any(reopening => any_names(reopening.waiting, number)) {
    return :named_by_waiting_voucher(number)
  }

  if @entries[at] != Entry { number } { :column_in_use(number) } else { none }
}

fn any_names(vouchers: [Voucher], number: DrawerNumber) -> Bool {
  vouchers.any(voucher => voucher.names(number))
}

pub fn Book.add_voucher(edit self) {
  claim identical(self, Book { ..old self, vouchers: @vouchers })
  claim @vouchers == old @vouchers + [Voucher { drawer: @entries[0].number }]

  @vouchers.push(Voucher { drawer: @entries[0].number })
}

pub fn Book.replace_voucher(edit self, at: Size, take voucher: Voucher) {
  require voucher.fits(@numbers())
  claim identical(self, Book { ..old self, vouchers: @vouchers })
  claim @vouchers == (old @vouchers).with_item_at(at, old voucher)

  @vouchers[at] = voucher
}

pub fn Book.remove_voucher(edit self, at: Size) {
  claim identical(self, Book { ..old self, vouchers: @vouchers })
  claim @vouchers == (old @vouchers)[..at] + (old @vouchers)[at + 1..]

  _ = @vouchers.remove(at)
}

pub fn Book.add_purchase(edit self) {
  @purchases.push(Purchase { price: 10, paid: 20, customers: 1 })
}

pub fn Book.remove_purchase(edit self, at: Size) {
  if @purchases.size == 1 { fail Refusal.only_purchase }
  _ = @purchases.remove(at)
}

// Returns none if the drawer didn't exist on that day.
pub fn Closing.shortage_of(self, number: DrawerNumber) -> Pesos? {
  claim (result is none) == not @plan.settlement.numbers().has(number)

  // It's just what is missing from this drawer's own money, after its vouchers and swaps.
  claim if result is some(missing) {
    any own in @plan.settlement.tills {
      own.drawer.number == number
        and own.kept.value().units + own.banked.value().units + missing.units
          == own.drawer.opening.units + own.drawer.sales.units + net_centavos(@vouchers, number)
    }
  }

  at = try @plan.settlement.tills.find_where(till => till.drawer.number == number)
  @plan.shortage_at(at, @vouchers)
}
