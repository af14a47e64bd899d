import ./cash { Pesos }
import ./replay { Purchase, days_replayed, for_each_customer, usual_purchases }

type Count = Int where 0 <= it <= 150
type DaySales = Int where 0 <= it <= 3_000
data Sample { counts: [Count; 12], sales: DaySales }

fn Sample.drawer(self) -> Drawer {
  var counted = Cash {}
  for kind in Denomination.all { counted.set(kind, @counts[Int(kind)]) }
  Drawer { opening: 0, sales: Pesos(@sales), sales_tomorrow: Pesos(@sales), counted }
}

// A cashier who knows nothing of the plan gives change with whatever is in the drawer.
fn can_serve_everyone(opening: Cash, drawer: Drawer) -> Bool {
  var can_serve = true
  for day in 0..days_replayed {
    var held = opening
    for_each_customer(usual_purchases, drawer.sales_tomorrow, day, at => {
      purchase = usual_purchases[at]
      match held.pick(purchase.paid - purchase.price) {
        some(change) => held = held.minus(change).plus(purchase.payment())
        none => can_serve = false
      }
    })
  }

  can_serve
}

test "a lone drawer keeps its change, banks its bills and orders what it lacks" {
  counted = Cash.of([(3, :coin_1), (40, :coin_2), (10, :coin_5), (4, :bill_100)])
  drawer = Drawer { opening: 433, sales: 120, sales_tomorrow: 120, counted }
  plan = propose([drawer], [Purchase { price: 12, paid: 20, customers: 1 }], RollSizes {})
  expect plan.settlement.deposit() == Cash.of([(4, :bill_100)])
  expect plan.order() == Cash.of([(50, :coin_1)])
  expect plan.opening(0) == Cash.of([(53, :coin_1), (40, :coin_2), (10, :coin_5)])
}

test "with the plan carried out, no customer goes without change" (samples: [Sample; 3]) {
  drawers = samples.map(sample => sample.drawer())
  plan = propose(drawers, usual_purchases, RollSizes {})
  for at, drawer in drawers { expect can_serve_everyone(plan.opening(at), drawer) }
}

test "coins come from another drawer before any are ordered" {
  poor = Drawer { opening: 0, sales: 150, sales_tomorrow: 120, counted: Cash.of([(1, :bill_100)]) }
  coins = Cash.of([(30, :coin_1), (30, :coin_2), (30, :coin_5)])
  rich = Drawer { opening: 120, sales: 120, sales_tomorrow: 120, counted: coins }
  plan = propose([poor, rich], [Purchase { price: 12, paid: 20, customers: 1 }], RollSizes {})
  expect plan.settlement.swaps.size == 1 and plan.order().is_empty()
  expect plan.opening(0) == Cash.of([(10, :coin_1), (10, :coin_2), (14, :coin_5)])

  // The bill is banked from the other drawer, but the shortage doesn't go with it.
  expect plan.settlement.tills[1].banked == Cash.of([(1, :bill_100)])
  expect plan.settlement.tills.map(till => till.drawer.shortage()) == [50, 0]
}

test "a swap is never empty, sends nothing both ways, and has a drawer that lacks change" (
  samples: [Sample; 3],
) {
  plan = propose(samples.map(sample => sample.drawer()), usual_purchases, RollSizes {})
  for swap in plan.settlement.swaps {
    expect not swap.from_first.is_empty()
      and swap.from_first.shared_with(swap.from_second).is_empty()
    expect [swap.first, swap.second].any(at => {
      not plan.settlement.tills[at].drawer.counted.contains(plan.needs[at])
    })
  }
}
