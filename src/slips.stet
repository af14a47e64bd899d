// The printed slips: one for each drawer, and one for the bank.
import ./book { Closing }
import ./cash { Cash, Denomination, Pesos, money, signed_money }
import ./drawer { DrawerNumber, drawer_name }
import ./plan { Plan }
import ./voucher { Voucher, in_safe }

// This fits a 58 mm receipt printer.
pub const slip_width = 32

pub type Slip = List<Text>

// As in "short $50.00".
pub fn describe_shortage(shortage: Pesos) -> Text {
  if shortage > 0 { return "short {money(shortage)}" }
  if shortage < 0 { "over {money(-shortage)}" } else { "exact" }
}

// `caption` goes under each slip's title, to say which closing it's from. It may have several
// lines.
pub fn slips(plan: Plan, vouchers: [Voucher], caption: Str) -> List<Slip> {
  var all =
    List.filled_by(plan.settlement.tills.size, at => drawer_slip(plan, vouchers, at, caption))
  all.push(bank_slip(plan, vouchers, caption))
  all
}

// `at` is the closing's position in the book.
pub fn closing_name(at: Size, closing: Closing) -> Text {
  time = closing.time.time
  "#{at + 1} {closing.time.date} {time.hour.zero_pad(2)}:{time.minute.zero_pad(2)}"
}

pub fn closing_slips(at: Size, closing: Closing) -> List<Slip> {
  var caption = "Closing {closing_name(at, closing)}"
  if closing.corrections > 0 { caption += "\nCorrection {closing.corrections}" }
  slips(closing.plan, closing.vouchers, caption)
}

// A form feed puts each slip on its own piece of paper.
pub fn printable(all: [Slip]) -> Text { all.map(slip => slip.join("\n") + "\n").join("\x0c") }

fn drawer_slip(plan: Plan, vouchers: [Voucher], at: Size, caption: Str) -> Slip {
  till = plan.settlement.tills[at]
  drawer = till.drawer
  var slip = heading(drawer_name(drawer.number), caption)
    + [line("Opened with", money(drawer.opening)), line("Cash sales", money(drawer.sales))]
  for voucher in vouchers {
    if voucher.is_finished() and voucher.names(drawer.number) {
      slip += voucher_lines(voucher, drawer.number)
    }
  }

  slip += [
    line("Counted", money(drawer.counted.value())),
    line("Result", describe_shortage(plan.shortage_at(at, vouchers))),
  ]
  for swap in plan.settlement.swaps {
    if at != swap.first and at != swap.second { continue }
    other = drawer_name(plan.number_at(if at == swap.first { swap.second } else { swap.first }))
    slip += section("Give to {other}", swap.given_at(at))
    slip += section("Get from {other}", swap.received_at(at))
  }

  slip += section("Put in the deposit", till.banked)
  slip += section("Leave in the drawer", till.kept)
  slip += rolls_section("Add from the bank", plan, plan.ordered[at])
  slip + [
    "",
    line("Opens tomorrow", money(plan.opening_at(at).value())),
    "",
    "Signed ".pad_end(slip_width, '_'),
  ]
}

// A voucher as it is on this drawer's slip. The details have their own lines, so that all of them
// fit.
fn voucher_lines(voucher: Voucher, number: DrawerNumber) -> Slip {
  var lines: Slip = [line(voucher.kind.label, signed_money(voucher.brought_to(number)))]
  if voucher.to is some(to) {
    other = if number == to { "from {drawer_name(voucher.drawer)}" } else { "to {drawer_name(to)}" }

    lines.push("  {other}")
  }

  if (voucher.bills, voucher.bill) is (some(count), some(bill)) {
    lines.push("  {count} x {bill.label}")
  }

  if not voucher.note.is_blank() { lines.push("  {voucher.note}") }
  lines
}

fn bank_slip(plan: Plan, vouchers: [Voucher], caption: Str) -> Slip {
  var slip = heading("Bank", caption) + section("Deposit", plan.deposit(vouchers))[1..]
  if vouchers.any(voucher => voucher.is_finished()) {
    slip += [
      "",
      total_line("From the drawers", plan.settlement.banked()),
      total_line("From the safe", in_safe(vouchers)),
    ]
  }

  slip + rolls_section("Order", plan, plan.order())
}

fn heading(title: Str, caption: Str) -> Slip {
  [title.upper_ascii()] + caption.split('\n').map(text => Text(text)) + ["=".repeat(slip_width)]
}

fn section(title: Str, pieces: Cash) -> Slip {
  listing(title, pieces, kind => "{pieces.count(kind)}".pad_start(4) + " x {kind.label}")
}

fn rolls_section(title: Str, plan: Plan, coins: Cash) -> Slip {
  listing(title, coins, coin => {
    rolls = plan.rolls.count_in(coins, coin)
    "{rolls.with_noun("roll", "rolls")} of {coin.label}"
  })
}

// A title with the total, and then a line for each denomination, from the largest down.
fn listing(title: Str, pieces: Cash, describe: fn(Denomination) -> Text) -> Slip {
  var lines: Slip = ["", total_line(title, pieces)]
  for kind in reverse Denomination.all {
    if pieces.count(kind) > 0 {
      lines.push(line(" " + describe(kind), money(kind.value * pieces.count(kind))))
    }
  }

  lines
}

fn total_line(title: Str, pieces: Cash) -> Text {
  line(title, if pieces.is_empty() { "nothing" } else { money(pieces.value()) })
}

// A line grows past the usual width rather than lose a digit.
fn line(left: Str, right: Str) -> Text {
  "{left} " + right.pad_start(max(slip_width - left.size - 1, 0))
}
