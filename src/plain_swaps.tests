import ./samples { trader }

fn best(buyer: Trader, seller: Trader) -> PlainSwap? {
  Market { buyer, seller, rolls: RollSizes {} }.best_swap()
}

test "a buyer takes no more coins than it needs to save its rolls" {
  buyer = trader([(90, :coin_5)], [(1, :bill_1000), (9, :bill_100)])
  expect best(buyer, trader([], [(900, :coin_5)]))
    == PlainSwap { bills: 5, bill: :bill_100, pieces: 100, piece: :coin_5 }
}

test "the swap that saves the most rolls is chosen" {
  buyer = trader([(10, :coin_10), (100, :coin_1)], [(1, :bill_100)])
  expect best(buyer, trader([], [(10, :coin_10), (100, :coin_1)]))
    == PlainSwap { bills: 1, bill: :bill_100, pieces: 100, piece: :coin_1 }
}

test "$50s buy $20s two at a time" {
  seller = trader([], [(9, :bill_20)])
  expect best(trader([(2, :bill_20)], [(3, :bill_50)]), seller)
    == PlainSwap { bills: 2, bill: :bill_50, pieces: 5, piece: :bill_20 }
  expect best(trader([(2, :bill_20)], [(1, :bill_50)]), seller) is none
}

test "a seller that lacks bills gives its largest spare pieces for them" {
  seller = trader([(1, :bill_50)], [(100, :coin_1), (10, :coin_5)])
  expect best(trader([], [(4, :bill_50)]), seller)
    == PlainSwap { bills: 1, bill: :bill_50, pieces: 10, piece: :coin_5 }
}

test "there's no plain swap if it would save no roll, or take change that's needed" {
  buyer = trader([(30, :coin_5)], [(2, :bill_100)])
  expect best(buyer, trader([], [(20, :coin_5)])) is none
  expect best(buyer, trader([(1, :coin_5)], [(40, :coin_5)])) is none
  expect best(buyer, trader([], [(40, :coin_5)])) is not none
}
