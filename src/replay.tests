type SmallSales = Int where 0 <= it <= 3_000

// Whether a drawer that opens with this cash can give the usual change on every replayed day.
fn lasts(opening: Cash, sales: Sales) -> Bool {
  var has_run_out = false
  for day in 0..days_replayed {
    var counts = opening.counts.map(count => Int(count))
    for at in customers_on(usual_purchases, sales, day) {
      for kind in Denomination.all {
        counts[Int(kind)] -= usual_purchases[at].change().count(kind)
        if counts[Int(kind)] < 0 { has_run_out = true }
        counts[Int(kind)] += usual_purchases[at].payment().count(kind)
      }
    }
  }

  not has_run_out
}

expect change_needed(usual_purchases, 0).is_empty()
expect change_needed([Purchase { price: 12, paid: 12, customers: 1 }], 500).is_empty()

test "each $12 concha that's paid for with $20 takes a $5, a $2 and a $1" {
  conchas: Purchases = [Purchase { price: 12, paid: 20, customers: 1 }]
  expect change_needed(conchas, 120) == Cash.of([(10, :coin_5), (10, :coin_2), (10, :coin_1)])
  expect change_needed(conchas, 120.50).count(:coin_5) == 11
}

test "coins that customers bring are given out again" {
  purchases: Purchases = [
    Purchase { price: 10, paid: 20, customers: 1 },
    Purchase { price: 10, paid: 10, customers: 3 },
  ]

  // About 250 of these 1,000 customers are given a $10 coin.
  expect 1 <= change_needed(purchases, 10_000).count(:coin_10) <= 10
}

test "purchases come up as often as their customers say" {
  purchases: Purchases = [
    Purchase { price: 1, paid: 1, customers: 9 },
    Purchase { price: 1, paid: 2, customers: 1 },
  ]
  var seen = [0, 0]
  for at in customers_on(purchases, 10_000, 0) { seen[at] += 1 }
  expect seen.sum() == 10_000 and 900 < seen[1] < 1_100
}

test "the need lasts every day, and with one piece fewer it doesn't" (pesos: SmallSales) {
  sales: Sales = Pesos(pesos)
  needed = change_needed(usual_purchases, sales)
  expect lasts(needed, sales)
  for kind in Denomination.all {
    if needed.count(kind) > 0 { expect not lasts(needed.minus(Cash.of([(1, kind)])), sales) }
  }
}

// This would change if the days did: their number, their seeds, or how customers are drawn.
test "the same sales always get the same estimate" {
  expect days_replayed == 20
  expect change_needed(usual_purchases, 5_200).counts == [32, 84, 116, 73, 25, 0, 4, 8, 7, 3, 0, 0]
}
