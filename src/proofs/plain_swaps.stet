// Why it's enough to try the largest swap of each two denominations.
part of plain_swaps

proof fn larger_is_no_worse(market: Market, small: PlainSwap, large: PlainSwap) {
  require can_spare(market.buyer), can_spare(market.seller), market.allows(large)
  require small.bill == large.bill, small.bills <= large.bills
  require small.piece == large.piece, small.pieces <= large.pieces
  require market.rolls_after(small) returns _, market.rolls_after(large) returns _
  claim market.rolls_after(large) <= market.rolls_after(small)

  spec less = (small.paid(), small.bought())
  spec more = (large.paid(), large.bought())
  trading_more_is_no_worse(market.buyer, less.0, less.1, more.0, more.1, market.rolls)
  trading_more_is_no_worse(market.seller, less.1, less.0, more.1, more.0, market.rolls)
}

proof fn trading_more_is_no_worse(
  trader: Trader,
  given: Cash,
  received: Cash,
  more_given: Cash,
  more_received: Cash,
  rolls: RollSizes,
) {
  require can_spare(trader)
  require every kind in Denomination.all {
    given.count(kind) <= more_given.count(kind) <= trader.spare.count(kind)
      and received.count(kind) <= more_received.count(kind)
  }

  require rolls_left(trader, given, received, rolls) returns _
  require rolls_left(trader, more_given, more_received, rolls) returns _
  claim rolls_left(trader, more_given, more_received, rolls)
    <= rolls_left(trader, given, received, rolls)

  spec less = trader.held.minus(given).plus(received)
  spec more = trader.held.minus(more_given).plus(more_received)

  lacks_no_more_coins(trader.need, trader.held, less, more)
  lacks_no_more_rolls(
    less,
    reserve_for(trader.need, less),
    more,
    reserve_for(trader.need, more),
    rolls,
  )
}

// A drawer gets from `held` to both `less` and `more` by giving up only spare pieces, and `more`
// has at least as many of each denomination that wasn't spare.
proof fn lacks_no_more_coins(need: Cash, held: Cash, less: Cash, more: Cash) {
  require spare(need, held) returns _
  require reserve_for(need, less) returns _, reserve_for(need, more) returns _
  require every kind in Denomination.all {
    min(more.count(kind), less.count(kind)) >= held.count(kind) - spare(need, held).count(kind)
      and (spare(need, held).count(kind) > 0 or more.count(kind) >= less.count(kind))
  }

  claim is_no_shorter(less, reserve_for(need, less), more, reserve_for(need, more))

  spec reserve = reserve_for(need, held)
  prove every kind in Denomination.all {
    min(more.count(kind), less.count(kind)) >= min(held.count(kind), reserve.count(kind))
  }

  prove every kind in Denomination.all {
    if held.count(kind) <= reserve.count(kind) { more.count(kind) >= less.count(kind) }
  }

  // These are the coins that stand in for missing bills.
  prove reserve_for(need, more).count(:coin_20) <= reserve_for(need, less).count(:coin_20)
  prove reserve_for(need, more).count(:coin_10) <= reserve_for(need, less).count(:coin_10)
  prove reserve_for(need, less).count(:coin_20) <= reserve.count(:coin_20)
  prove reserve_for(need, less).count(:coin_10) <= reserve.count(:coin_10)
}

spec fn is_no_shorter(less: Cash, less_reserve: Cash, more: Cash, more_reserve: Cash) -> Bool {
  every kind in Denomination.all {
    if kind.is_coin {
      more_reserve.count(kind) - more.count(kind)
        <= max(less_reserve.count(kind) - less.count(kind), 0)
    }
  }
}

proof fn lacks_no_more_rolls(
  less: Cash,
  less_reserve: Cash,
  more: Cash,
  more_reserve: Cash,
  rolls: RollSizes,
) {
  require is_no_shorter(less, less_reserve, more, more_reserve)
  claim rolls_between(more, more_reserve, rolls) <= rolls_between(less, less_reserve, rolls)
}
