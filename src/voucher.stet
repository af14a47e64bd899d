// Cash that leaves or enters a drawer during the day, other than by a sale.
import json { Json }
import unicode
import ./cash { Cash, Denomination, Pesos }
import ./drawer { DrawerNumber, are_in_order }
import ./version_1 { VoucherV1 }

part proofs/voucher

pub table Kind | label: Str {
  paid_out     | "Paid out"
  put_in       | "Put in"
  passed       | "Passed"
  to_safe      | "To safe"
}

pub type Amount = Pesos where 0.50 <= it <= 999_999.50 and it.units % 50 == 0
pub type BillCount = Int where 1 <= it <= 9_999
pub type Bill = Denomination where not it.is_coin
pub type Note = Text where is_note(it)

pub const max_note_size = 30

// A letter and its accent are one character, even from a keyboard that sends them apart.
fn is_note(text: Str) -> Bool {
  unicode.grapheme_count(text) <= max_note_size
    and not text.chars.any(char => char.is_unsafe_to_print())
}

// A part is none until it's entered, or if this kind of voucher doesn't have it.
pub data Voucher {
  kind: Kind = :paid_out,
  drawer: DrawerNumber = 1,
  // The drawer that cash is passed to.
  to: DrawerNumber? = none,
  amount: Amount? = none,
  // How many bills go to the safe, and which.
  bills: BillCount? = none,
  bill: Bill? = none,
  note: Note = "",
}
  where to != drawer
    and (to is none or kind == :passed)
    and if kind == :to_safe { amount is none } else { bills is none and bill is none }

pub Voucher is Json {
  version = 2
  fn upgrade(take old: VoucherV1) -> Voucher { old.numbered() }
}

// Keeps the parts that the other kind has too.
pub fn Voucher.with_kind(self, kind: Kind) -> Voucher {
  if kind == @kind { return self }
  Voucher {
    kind,
    drawer: @drawer,
    amount: if kind == :to_safe { none } else { @amount },
    note: @note,
  }
}

// In the order that they're entered.
pub table Part | title: Str | label: Str {
  kind         | "Kind"     | "a kind"
  drawer       | "Drawer"   | "a drawer"
  to           | "To"       | "the drawer that it's passed to"
  bills        | "Bills"    | "the number of bills"
  bill         | "Of"       | "the denomination of its bills"
  amount       | "Amount"   | "an amount"
  note         | "Note"     | "a note"
}

pub fn Kind.has(self, part: Part) -> Bool {
  match part {
    :kind | :drawer | :note => true
    :to => self == :passed
    :bills | :bill => self == :to_safe
    :amount => self != :to_safe
  }
}

// The first part that has yet to be entered.
pub fn Voucher.missing(self) -> Part? {
  match @kind {
    :paid_out | :put_in => if @amount is none { :amount } else { none }
    :passed => if @to is none { :to } else if @amount is none { :amount } else { none }
    :to_safe => if @bills is none { :bills } else if @bill is none { :bill } else { none }
  }
}

pub fn Voucher.is_finished(self) -> Bool {
  claim result == match @kind {
    :paid_out | :put_in => @amount is not none
    :passed => @amount is not none and @to is not none
    :to_safe => @bills is not none and @bill is not none
  }

  @missing() is none
}

pub fn Voucher.names(self, number: DrawerNumber) -> Bool { @drawer == number or @to == number }

// Whether it names only drawers that are among these.
pub fn Voucher.fits(self, numbers: [DrawerNumber]) -> Bool {
  numbers.has(@drawer) and not (@to is some(to) and not numbers.has(to))
}

// The bills that it takes to the safe.
pub fn Voucher.sealed(self) -> Cash {
  claim every kind: Denomination {
    result.count(kind) == if @kind == :to_safe and @bill == kind { @bills else 0 } else { 0 }
  }

  (some(count), some(bill)) = (@bills, @bill) else return Cash {}
  Cash.only(count, bill)
}

// What it brings into a drawer, which is negative if it takes cash out. An unfinished one moves
// nothing.
pub fn Voucher.brought_to(self, number: DrawerNumber) -> Pesos {
  claim result.units == @centavos_to(number)
  claim if not @names(number) { result == 0 }

  if not @is_finished() or not @names(number) { return 0 }
  value: Pesos = @amount else @sealed().value()
  if @kind == :put_in or @to == number { value } else { -value }
}

// The same, spelled out for each kind.
spec fn Voucher.centavos_to(self, number: Int) -> Int {
  match (@kind, @amount, @to, @bills, @bill) {
    (:paid_out, some(amount), _, _, _) if number == @drawer => -amount.units
    (:put_in, some(amount), _, _, _) if number == @drawer => amount.units
    (:passed, some(amount), some(_), _, _) if number == @drawer => -amount.units
    (:passed, some(amount), some(to), _, _) if number == to => amount.units
    (:to_safe, _, _, some(count), some(bill)) if number == @drawer => -count * bill.value.units
    else => 0
  }
}

// What the vouchers bring into a drawer, less what they take out of it.
pub fn net(vouchers: [Voucher], number: DrawerNumber) -> Pesos {
  claim result.units == net_centavos(vouchers, number)

  vouchers.sum(voucher => voucher.brought_to(number))
}

pub spec fn net_centavos(vouchers: [Voucher], number: Int) -> Int {
  vouchers.sum(voucher => voucher.centavos_to(number))
}

// All of the bills that the vouchers take to the safe.
pub fn in_safe(vouchers: [Voucher]) -> Cash {
  claim every kind: Denomination { result.count(kind) == bills_in_safe(vouchers, kind) }
  claim every kind: Denomination {
    if kind.is_coin { result.count(kind) == 0 }
  }

  var safe = Cash {}
  for voucher in vouchers { safe = safe.plus(voucher.sealed()) }
  safe
}

pub spec fn bills_in_safe(vouchers: [Voucher], kind: Denomination) -> Int {
  vouchers.sum(voucher => {
    if voucher.kind == :to_safe and voucher.bill == kind { voucher.bills else 0 } else { 0 }
  })
}
