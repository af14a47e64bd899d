const twenty = Cash.of([(1, :bill_20)])
const two_tens = Cash.of([(2, :coin_10)])

// The first drawer is $30 short, and the others are right.
fn three_drawers() -> Settlement {
  Settlement.new([
    Drawer {
      number: 1,
      opening: 0,
      sales: 70,
      sales_tomorrow: 0,
      counted: Cash.of([(2, :bill_20)]),
    },
    Drawer {
      number: 2,
      opening: 30,
      sales: 0,
      sales_tomorrow: 0,
      counted: Cash.of([(3, :coin_10)]),
    },
    Drawer {
      number: 3,
      opening: 20,
      sales: 0,
      sales_tomorrow: 0,
      counted: Cash.of([(4, :coin_5)]),
    },
  ])
}

test "a swap and a deposit move pieces, and leave the shortage where it was" {
  var settlement = three_drawers()
  settlement.swap(Swap { first: 0, second: 1, from_first: twenty, from_second: two_tens })
  settlement.bank(0, twenty)
  settlement.bank(1, twenty)
  expect settlement.tills[0].kept == two_tens
  expect settlement.tills[1].kept == Cash.of([(1, :coin_10)])
  expect settlement.banked() == Cash.of([(2, :bill_20)])
  expect settlement.tills.map(till => till.drawer.shortage(0)) == [30, 0, 0]
}

test "a swap has to be equal in value, and between two drawers" {
  settlement = three_drawers()
  fair = Swap { first: 0, second: 1, from_first: twenty, from_second: two_tens }
  expect settlement.allows(fair)
  expect not settlement.allows(Swap { ..fair, from_second: Cash.of([(3, :coin_10)]) })
  expect not settlement.allows(Swap { ..fair, second: 0, from_second: twenty })
  expect not settlement.allows(Swap { ..fair, second: 3 })
}

test "a swap can't use pieces that have gone, or that came from another drawer" {
  var settlement = three_drawers()
  swap = Swap { first: 0, second: 1, from_first: twenty, from_second: two_tens }
  settlement.swap(swap)
  expect not settlement.allows(swap)

  fives = Cash.of([(4, :coin_5)])
  expect settlement.allows(Swap { first: 0, second: 2, from_first: twenty, from_second: fives })
  expect not settlement.allows(Swap { first: 1, second: 2, from_first: twenty, from_second: fives })
}

test "merged swaps are listed once for each pair of drawers, in the drawers' order" {
  var settlement = three_drawers()
  later = Swap { first: 0, second: 2, from_first: twenty, from_second: Cash.of([(4, :coin_5)]) }
  earlier = Swap { first: 0, second: 1, from_first: twenty, from_second: two_tens }
  settlement.merge_swap(later)
  settlement.merge_swap(earlier)
  expect settlement.swaps == [earlier, later]
}

test "pieces that a merged swap would send both ways stay in their own drawers" {
  counts = [Cash.of([(1, :bill_20), (5, :coin_10)]), Cash.of([(1, :bill_50), (2, :coin_10)])]
  drawers = List.filled_by(2, at => {
    Drawer { number: at + 1, opening: 70, sales: 0, sales_tomorrow: 0, counted: counts[at] }
  })

  var merged = Settlement.new(drawers), direct = Settlement.new(drawers)
  fifty = Cash.of([(1, :bill_50)])
  five_tens = Cash.of([(5, :coin_10)])
  merged.merge_swap(Swap { first: 0, second: 1, from_first: twenty, from_second: two_tens })
  merged.merge_swap(Swap { first: 0, second: 1, from_first: five_tens, from_second: fifty })

  from_first = Cash.of([(1, :bill_20), (3, :coin_10)])
  direct.swap(Swap { first: 0, second: 1, from_first, from_second: fifty })
  expect merged == direct
  expect merged.tills[1].swappable() == two_tens
}
