import random
import ./planner { propose }
import ./replay { usual_purchases }
import ./reserve { RollSizes }
import ./samples {
  any_voucher, bakery_book, bakery_vouchers, evening_book, plan_of, uneven_drawers,
}

fn evening_slips() -> List<Slip> { slips(plan_of(evening_book()), [], "Closing 1") }

test "a drawer's slip has its shortage, and then each step in turn" {
  expect evening_slips()[0].join("\n") == """
    DRAWER 1
    Closing 1
    ================================
    Opened with              $500.00
    Cash sales               $120.00
    Counted                  $570.00
    Result              short $50.00

    Give to Drawer 2          $70.00
        1 x $50               $50.00
        1 x $20 bill          $20.00

    Get from Drawer 2         $70.00
       10 x $5                $50.00
        9 x $2                $18.00
        2 x $1                 $2.00

    Put in the deposit       $500.00
        1 x $500             $500.00

    Leave in the drawer       $70.00
       10 x $5                $50.00
        9 x $2                $18.00
        2 x $1                 $2.00

    Add from the bank        $150.00
     1 roll of $2            $100.00
     1 roll of $1             $50.00

    Opens tomorrow           $220.00

    Signed _________________________
    """
}

test "the other drawer's slip has the same swap from its side, and its own result" {
  slip = evening_slips()[1].join("\n")
  expect slip.contains("Result                over $3.00")
  expect slip.contains("Give to Drawer 1          $70.00\n   10 x $5 ")
  expect slip.contains("Get from Drawer 1         $70.00\n    1 x $50 ")
  expect slip.contains("Add from the bank        nothing")
}

test "the bank's slip adds up the drawers" {
  expect evening_slips()[2].join("\n") == """
    BANK
    Closing 1
    ================================
    Deposit                  $570.00
        1 x $500             $500.00
        1 x $50               $50.00
        1 x $20 bill          $20.00

    Order                    $150.00
     1 roll of $2            $100.00
     1 roll of $1             $50.00
    """
}

fn bakery_slips(vouchers: [Voucher]) -> List<Slip> {
  slips(plan_of(bakery_book()), vouchers, "Closing 1")
}

test "a drawer's vouchers are between its sales and its count" {
  paper = bakery_slips(bakery_vouchers())
  expect paper[0][4..16].join("\n") == """
    Cash sales               $600.00
    Paid out                -$185.50
      azúcar
    To safe                 -$200.00
      4 x $50
    Passed                  -$100.00
      to Drawer 2
    Counted                $2,100.00
    Result              short $14.50

    Put in the deposit       $200.00
       10 x $20 bill         $200.00
    """
  expect paper[1][4..15].join("\n") == """
    Cash sales               $120.00
    Passed                  +$100.00
      from Drawer 1
    Put in                   +$60.00
      cambio
    Counted                  $780.00
    Result                     exact

    Put in the deposit       $400.00
        4 x $50              $200.00
       10 x $20 bill         $200.00
    """
}

test "the bank's slip has the whole deposit, and says how much is from the safe" {
  expect bakery_slips(bakery_vouchers())[2][3..].join("\n") == """
    Deposit                  $800.00
        8 x $50              $400.00
       20 x $20 bill         $400.00

    From the drawers         $600.00
    From the safe            $200.00

    Order                    nothing
    """
  expect bakery_slips([Voucher { amount: 30 }])[2].has("From the safe            nothing")
}

test "an unfinished voucher is on no slip" {
  expect bakery_slips([Voucher { kind: :passed, amount: 5, note: "?" }]) == bakery_slips([])
}

test "the largest vouchers and the longest notes fit on the paper" {
  note = "ñ".repeat(30)
  paper = bakery_slips([
    Voucher { kind: :passed, to: 2, amount: 999_999.50, note },
    Voucher { kind: :to_safe, bills: 9_999, bill: :bill_1000, note },
  ])
  expect paper.all(slip => slip.all(text => text.char_count() <= 32))
  expect paper.map(slip => slip.count(text => text == "  {note}")) == [2, 1, 0]
}

expect printable([["a", "b"], ["c"]]) == "a\nb\n\x0cc\n"
expect line("9999 x $1,000 and more", "$9,999,000.00") == "9999 x $1,000 and more $9,999,000.00"

// The pieces that are listed under a title, as a cashier would read them.
fn listed(slip: Slip, title: Str, rolls: RollSizes) -> Cash {
  var pieces = Cash {}
  start = slip.find_where(text => text.starts_with("{title} ")) else return pieces
  for text in slip[start + 1..] {
    if text.is_empty() { break }

    // As in "3 x $20 bill $60.00" or "2 rolls of $5 $400.00".
    words = text.words().list()
    count = words[0].to_int() else panic("a line begins with a count")
    is_rolls = words[1] != "x"
    label = words[(if is_rolls { 3 } else { 2 })..words.size - 1].join(" ")
    kind = Denomination.all.first_where(known => known.label == label) else panic("it has a label")
    pieces.add(if is_rolls { count * rolls.of(kind) } else { count }, kind)
    expect words.last() == money(kind.value * pieces.count(kind))
  }

  expect slip[start].ends_with(
    if pieces.is_empty() { " nothing" } else { " " + money(pieces.value()) }
  )
  pieces
}

test "cashiers who follow only the slips account for every piece" (seed: u32, rolls: RollSizes) {
  var rng = random.new(seed)
  drawers = uneven_drawers(edit rng)
  plan = propose(drawers, usual_purchases, rolls)
  paper = slips(plan, [], "Closing 1")
  var deposit = Cash {}, order = Cash {}
  for at, drawer in drawers {
    slip = paper[at]
    expect slip[0] == "DRAWER {drawer.number}"

    var own = drawer.counted, received = Cash {}
    for other in 0..drawers.size {
      given = listed(slip, "Give to Drawer {drawers[other].number}", rolls)
      got = listed(slip, "Get from Drawer {drawers[other].number}", rolls)
      expect given == listed(paper[other], "Get from Drawer {drawer.number}", rolls)
      expect given.value() == got.value() and own.contains(given)
      expect given.is_empty()
        != slip.any(text => text.starts_with("Give to Drawer {drawers[other].number} "))
      (own, received) = (own.minus(given), received.plus(got))
    }

    banked = listed(slip, "Put in the deposit", rolls)
    left = listed(slip, "Leave in the drawer", rolls)
    added = listed(slip, "Add from the bank", rolls)
    expect own.plus(received) == banked.plus(left) and left.plus(added) == plan.opening_at(at)
    expect slip.has(line("Result", describe_shortage(drawer.sales - drawer.counted.value())))
    expect slip.has(line("Opens tomorrow", money(left.value() + added.value())))
    (deposit, order) = (deposit.plus(banked), order.plus(added))
  }

  expect paper.size == drawers.size + 1
  expect listed(paper[drawers.size], "Deposit", rolls) == deposit
  expect listed(paper[drawers.size], "Order", rolls) == order
}

// The amount that ends a line, which may have a sign, or be a result.
fn amount_on(text: Str) -> Pesos {
  (before, some(digits)) = text.cut_last('$') else return 0
  amount = Pesos.read(digits.replace(",", "")) else panic("it's an amount")
  if before.ends_with("-") or before.ends_with("over ") { -amount } else { amount }
}

test "with any vouchers, each slip adds up, and the bank gets every bill" (seed: u32) {
  var rng = random.new(seed)
  drawers = uneven_drawers(edit rng)
  numbers = drawers.map(drawer => drawer.number)
  vouchers = List.filled_by(rng.between(1, 12), _ => any_voucher(edit rng, numbers))
  plan = propose(drawers, usual_purchases, RollSizes {})
  (paper, without) = (slips(plan, vouchers, ""), slips(plan, [], ""))

  // A plain model of what each drawer should hold, and of the deposit.
  var owed = Map.of(drawers, drawer => (drawer.number, drawer.opening + drawer.sales))
  var deposit = listed(without[drawers.size], "Deposit", plan.rolls), safe = Pesos(0)
  for voucher in vouchers {
    var amount: Pesos = voucher.amount else 0
    if (voucher.bills, voucher.bill) is (some(count), some(bill)) {
      amount = bill.value * count
      deposit.add(count, bill)
      safe += amount
    }

    owed[voucher.drawer] += if voucher.kind == :put_in { amount } else { -amount }
    if voucher.to is some(to) { owed[to] += amount }
  }

  for at, drawer in drawers {
    (slip, number) = (paper[at], drawer.number)
    counted = slip.find_where(text => text.starts_with("Counted")) else panic("it has the count")
    amounts =
      slip[3..counted].filter(text => not text.starts_with(" ")).map(text => amount_on(text))
    expect amounts.size
      == 2 + vouchers.count(voucher => voucher.drawer == number or voucher.to == number)
    expect amounts.sum() == owed[number]
    expect amount_on(slip[counted + 1]) == owed[number] - drawer.counted.value()
    expect slip[counted + 2..] == without[at][7..]
  }

  expect listed(paper[drawers.size], "Deposit", plan.rolls) == deposit
  expect paper[drawers.size]
      .first_where(text => text.starts_with("From the safe"))
      .map(text => amount_on(text))
    == safe
}
