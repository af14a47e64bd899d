import random
import ./cash { Pesos }
import ./replay { Purchase, customers_on, days_replayed, usual_purchases }
import ./samples { column, uneven_drawers }

type Count = Int where 0 <= it <= 150
type DaySales = Int where 0 <= it <= 3_000
data Sample { counts: [Count; 12], sales: DaySales }

// No plan depends on the drawers' numbers, so here they're all 1.
fn Sample.drawer(self) -> Drawer {
  var counted = Cash {}
  for kind in Denomination.all { counted.set(kind, @counts[Int(kind)]) }
  Drawer { number: 1, opening: 0, sales: Pesos(@sales), sales_tomorrow: Pesos(@sales), counted }
}

// A cashier who knows nothing of the plan gives change with whatever is in the drawer.
fn can_serve_everyone(opening: Cash, drawer: Drawer) -> Bool {
  var can_serve = true
  for day in 0..days_replayed {
    var held = opening
    for at in customers_on(usual_purchases, drawer.sales_tomorrow, day) {
      purchase = usual_purchases[at]
      match held.pick(purchase.paid - purchase.price) {
        some(change) => held = held.minus(change).plus(purchase.payment())
        none => can_serve = false
      }
    }
  }

  can_serve
}

test "a lone drawer keeps its change, banks its bills and orders what it lacks" {
  counted = Cash.of([(3, :coin_1), (40, :coin_2), (10, :coin_5), (4, :bill_100)])
  drawer = Drawer { number: 1, opening: 433, sales: 120, sales_tomorrow: 120, counted }
  plan = propose([drawer], [Purchase { price: 12, paid: 20, customers: 1 }], RollSizes {})
  expect plan.settlement.banked() == Cash.of([(4, :bill_100)])
  expect plan.order() == Cash.of([(50, :coin_1)])
  expect plan.opening_at(0) == Cash.of([(53, :coin_1), (40, :coin_2), (10, :coin_5)])
}

test "with the plan carried out, no customer goes without change" (samples: [Sample; 3]) {
  drawers = samples.map(sample => sample.drawer())
  plan = propose(drawers, usual_purchases, RollSizes {})
  for at, drawer in drawers { expect can_serve_everyone(plan.opening_at(at), drawer) }
}

test "coins come from another drawer before any are ordered" {
  poor = Drawer {
    number: 1,
    opening: 0,
    sales: 150,
    sales_tomorrow: 120,
    counted: Cash.of([(1, :bill_100)]),
  }

  coins = Cash.of([(30, :coin_1), (30, :coin_2), (30, :coin_5)])
  rich = Drawer { number: 2, opening: 120, sales: 120, sales_tomorrow: 120, counted: coins }
  plan = propose([poor, rich], [Purchase { price: 12, paid: 20, customers: 1 }], RollSizes {})
  expect plan.settlement.swaps.size == 1 and plan.order().is_empty()
  expect plan.opening_at(0) == Cash.of([(10, :coin_1), (10, :coin_2), (14, :coin_5)])

  // The bill is banked from the other drawer, but the shortage doesn't go with it.
  expect plan.settlement.tills[1].banked == Cash.of([(1, :bill_100)])
  expect plan.settlement.tills.map(till => till.drawer.shortage(0)) == [50, 0]
}

test "a swap is never empty, sends nothing both ways, and has a drawer that lacks change" (
  samples: [Sample; 3],
) {
  plan = propose(samples.map(sample => sample.drawer()), usual_purchases, RollSizes {})
  for swap in plan.settlement.swaps {
    expect not swap.from_first.is_empty()
      and swap.from_first.shared_with(swap.from_second).is_empty()
    expect [swap.first, swap.second].any(at => {
      not plan.settlement.tills[at].drawer.counted.contains(plan.needs[at])
    })
  }
}

// With these, sales of $120 need ten each of $20 bills, $10, $5, $2 and $1.
const pastries: Purchases = [Purchase { price: 12, paid: 50, customers: 1 }]

// It has $20 bills and $10 coins to spare, and lacks one $1.
fn seller() -> Drawer { column(1_000, 120, [0, 0, 0, 0, 0, 30, 0, 40, 10, 10, 9, 0]) }

// It has no $20 bills or $10 coins.
fn buyer(hundreds: Int = 5, ones: Int = 11) -> Drawer {
  column(461, 120, [0, 0, 0, hundreds, 0, 0, 0, 0, 10, 10, ones, 0])
}

fn Plan.shortages(self) -> List<Pesos> { @settlement.tills.map(till => till.drawer.shortage(0)) }

const roll_of_ones = Cash.of([(50, :coin_1)])

test "change is bought from a drawer, whether or not the buyer has an odd coin that it lacks" {
  (ones, shortage) = each((11, Pesos(0)), (10, Pesos(1)))
  plan = propose([seller(), buyer(ones: ones)], pastries, RollSizes {})
  expect plan.ordered == [roll_of_ones, Cash {}]
  expect plan.shortages() == [41, shortage]

  from_first = Cash.of([(10, :bill_20), (10, :coin_10)])
  from_second = Cash.of([(3, :bill_100)])
  expect plan.settlement.swaps == [Swap { first: 0, second: 1, from_first, from_second }]
}

test "change is bought from a later drawer too" {
  plan = propose([buyer(), seller()], pastries, RollSizes {})
  expect plan.ordered == [Cash {}, roll_of_ones]
  expect plan.shortages() == [0, 41]
}

test "one drawer sells change to two others" {
  plan = propose([seller(), buyer(), buyer()], pastries, RollSizes {})
  expect plan.ordered == [roll_of_ones, Cash {}, Cash {}]
  expect plan.settlement.swaps.map(swap => (swap.first, swap.second)) == [(0, 1), (0, 2)]
  expect plan.shortages() == [41, 0, 0]
}

test "rolls are ordered for a drawer that can't pay for a swap" {
  plan = propose([seller(), buyer(hundreds: 0)], pastries, RollSizes {})
  expect plan.settlement.swaps.is_empty()
  expect plan.ordered == [roll_of_ones, Cash.of([(20, :coin_20), (25, :coin_10)])]
  expect plan.shortages() == [41, 500]
}

test "on an ordinary day, no $10 coins are ordered while a drawer has them to spare" {
  drawers = [
    column(0, 5_200, [0, 3, 6, 9, 11, 14, 2, 60, 9, 22, 30, 12]),
    column(0, 6_100, [1, 4, 7, 12, 2, 3, 0, 8, 70, 140, 160, 80]),
  ]
  plan = propose(drawers, usual_purchases, RollSizes {})
  expect plan.order().count(:coin_10) == 0
  expect plain_swap_left(plan) is none
}

test "a plan doesn't depend on the drawers' numbers" (seed: u32) {
  var rng = random.new(seed)
  drawers = uneven_drawers(edit rng)
  without_gaps = List.filled_by(drawers.size, at => Drawer { ..drawers[at], number: at + 1 })
  plan = propose(without_gaps, usual_purchases, RollSizes {})
  expect propose(drawers, usual_purchases, RollSizes {})
    == Plan { ..plan, settlement: plan.settlement.with_drawers(drawers) }
}

// Tries every plain swap on a finished plan, and describes one that would save a roll.
fn plain_swap_left(plan: Plan) -> Text? {
  for buyer in 0..plan.needs.size {
    for seller in 0..plan.needs.size {
      if buyer == seller { continue }
      ordered = count_rolls(plan.ordered[buyer].plus(plan.ordered[seller]), plan.rolls)
      for (paid, bought) in all_plain_swaps(plan.still_spare(buyer), plan.still_spare(seller)) {
        if plan.rolls_with(buyer, paid, bought) + plan.rolls_with(seller, bought, paid) < ordered {
          return "{paid} from drawer {buyer + 1}, for {bought} from drawer {seller + 1}"
        }
      }
    }
  }

  none
}

fn all_plain_swaps(purse: Cash, stock: Cash) -> List<(Cash, Cash)> {
  var found = List<(Cash, Cash)>()
  for bill in Denomination.all.filter(kind => not kind.is_coin) {
    for piece in Denomination.all.filter(kind => kind.value < bill.value) {
      for bills in 1..=purse.count(bill) {
        pieces = bills * bill.value.units / piece.value.units
        if pieces <= stock.count(piece) and piece.value * pieces == bill.value * bills {
          found.push((Cash.of([(bills, bill)]), Cash.of([(pieces, piece)])))
        }
      }
    }
  }

  found
}

// What a drawer holds once the swaps are made, and before anything is banked.
fn Plan.held(self, at: Size) -> Cash {
  @settlement.tills[at].kept.plus(@settlement.tills[at].banked)
}

// The pieces that were counted in a drawer, that no swap hands over, and that it can do without.
fn Plan.still_spare(self, at: Size) -> Cash {
  var own = @settlement.tills[at].drawer.counted
  for swap in @settlement.swaps { own = own.minus(swap.given_at(at)) }
  own.shared_with(spare(@needs[at], @held(at)))
}

// How many rolls would be ordered for a drawer after one more swap.
fn Plan.rolls_with(self, at: Size, given: Cash, received: Cash) -> Int {
  held = @held(at).minus(given).plus(received)
  count_rolls(to_order(@needs[at], held.minus(to_bank(@needs[at], held)), @rolls), @rolls)
}

fn count_rolls(order: Cash, rolls: RollSizes) -> Int {
  Denomination.all.sum(kind => if kind.is_coin { rolls.count_in(order, kind) } else { 0 })
}

// Each pair of drawers has at most one swap, which isn't empty, and sends nothing both ways.
fn expect_tidy_swaps(plan: Plan) {
  pairs = plan.settlement.swaps.map(swap => (swap.first, swap.second))
  expect pairs.is_sorted() and Set.of(pairs).size == pairs.size
  for swap in plan.settlement.swaps {
    expect not swap.from_first.is_empty()
    expect swap.from_first.shared_with(swap.from_second).is_empty()
  }
}

fn any_purchase(edit rng: random.Rng) -> Purchase {
  price = Pesos.units(50 * rng.between(40, 400))
  Purchase { price, paid: price + Pesos.units(50 * rng.below(2_000)), customers: 1 }
}

test "no roll is ordered that a plain swap would save" (seed: u32) {
  var rng = random.new(seed)
  for _ in 0..5 {
    plan = propose(uneven_drawers(edit rng), usual_purchases, RollSizes {})
    expect plain_swap_left(plan) is none
    expect_tidy_swaps(plan)
  }
}

test "no plain swap is left, whatever the purchases and the roll sizes" (
  seed: u32,
  rolls: RollSizes,
) {
  var rng = random.new(seed)
  for _ in 0..5 {
    purchases = List.filled_by(rng.between(1, 3), _ => any_purchase(edit rng))
    plan = propose(uneven_drawers(edit rng), purchases, rolls)
    expect plain_swap_left(plan) is none
    expect_tidy_swaps(plan)
  }
}
