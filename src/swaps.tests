import ./samples { trader }

test "coins are bought with a bill, whichever drawer comes first" {
  buyer = trader([(20, :coin_5)], [(2, :bill_100)])
  seller = trader([(10, :coin_5)], [(50, :coin_5)])
  expect find_swap(buyer, seller) == (Cash.of([(1, :bill_100)]), Cash.of([(20, :coin_5)]))
  expect find_swap(seller, buyer) == (Cash.of([(20, :coin_5)]), Cash.of([(1, :bill_100)]))
}

test "drawers that each lack what the other has make a single swap" {
  first = trader([(10, :coin_1)], [(5, :coin_2)])
  second = trader([(5, :coin_2)], [(10, :coin_1)])
  expect find_swap(first, second) == (Cash.of([(5, :coin_2)]), Cash.of([(10, :coin_1)]))
}

test "a large bill gets change" {
  buyer = trader([(15, :coin_2)], [(1, :bill_500)])
  seller = trader([], [(15, :coin_2), (3, :bill_200), (1, :bill_50), (1, :bill_20)])
  expect find_swap(buyer, seller)
    == (
      Cash.of([(1, :bill_500)]),
      Cash.of([(15, :coin_2), (2, :bill_200), (1, :bill_50), (1, :bill_20)]),
    )
}

test "coins pay for a swap only if bills can't" {
  seller = trader([], [(3, :bill_20), (1, :bill_100)])
  rich = trader([(3, :bill_20)], [(1, :bill_200), (60, :coin_1)])
  expect find_swap(rich, seller) == (Cash.of([(60, :coin_1)]), Cash.of([(3, :bill_20)]))
  expect find_swap(rich, trader([], [(5, :bill_20), (1, :bill_100)]))
    == (Cash.of([(1, :bill_200)]), Cash.of([(5, :bill_20), (1, :bill_100)]))
}

test "a drawer that can't pay for everything takes the smallest coins" {
  buyer = trader([(20, :coin_1), (6, :coin_10)], [(1, :bill_50)])
  seller = trader([], [(20, :coin_1), (6, :coin_10)])
  expect find_swap(buyer, seller)
    == (Cash.of([(1, :bill_50)]), Cash.of([(20, :coin_1), (3, :coin_10)]))
}

test "smaller bills are taken in place of one that neither drawer has" {
  buyer = trader([(2, :bill_100)], [(1, :bill_200)])
  seller = trader([], [(9, :bill_50)])
  expect find_swap(buyer, seller) == (Cash.of([(1, :bill_200)]), Cash.of([(4, :bill_50)]))
}

test "there's no swap if nothing is lacking, nothing is spare, or the values can't be matched" {
  buyer = trader([(20, :coin_5)], [(1, :bill_500)])
  expect find_swap(trader([], [(1, :bill_100)]), trader([], [(50, :coin_5)])) is none
  expect find_swap(buyer, trader([(100, :coin_5)], [(100, :coin_5)])) is none
  expect find_swap(buyer, trader([], [(20, :coin_5)])) is none
}
