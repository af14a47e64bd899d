test "bills beyond the need are banked, and coins never are" {
  need = Cash.of([(10, :coin_1), (2, :bill_50)])
  held = Cash.of([(500, :coin_1), (9, :coin_20), (5, :bill_50), (3, :bill_500)])
  expect to_bank(need, held) == Cash.of([(3, :bill_50), (3, :bill_500)])
}

test "smaller bills are kept in place of a missing one" {
  need = Cash.of([(2, :bill_200)])
  held = Cash.of([(1, :bill_200), (1, :bill_100), (5, :bill_50)])
  expect to_bank(need, held) == Cash.of([(3, :bill_50)])
  expect to_order(need, held, RollSizes {}).is_empty()
}

test "a missing $1,000 is made up of the largest pieces that the drawer has" {
  need = Cash.of([(1, :bill_1000)])
  held = Cash.of([(1, :bill_500), (9, :bill_100), (9, :bill_50), (9, :coin_10)])
  expect spare(need, held) == Cash.of([(4, :bill_100), (9, :bill_50), (9, :coin_10)])
  expect reserve_for(need, Cash {}) == Cash.of([(40, :coin_20), (20, :coin_10)])
}

test "coins are ordered in whole rolls" {
  need = Cash.of([(60, :coin_1), (61, :coin_2), (10, :coin_5)])
  kept = Cash.of([(10, :coin_1), (10, :coin_2), (10, :coin_5)])
  expect to_order(need, kept, RollSizes {}) == Cash.of([(50, :coin_1), (100, :coin_2)])
}

test "coins are ordered in place of bills that nothing else makes up" {
  need = Cash.of([(12, :bill_50)])
  kept = Cash.of([(1, :bill_50), (1, :bill_20), (4, :bill_500)])
  expect reserve_for(need, kept)
    == Cash.of([(1, :bill_50), (1, :bill_20), (21, :coin_20), (11, :coin_10)])
  expect to_order(need, kept, RollSizes {}) == Cash.of([(40, :coin_20), (25, :coin_10)])
}
