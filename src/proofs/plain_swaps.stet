// Why it's enough to try the largest swap of each two denominations, and what a swap saves.
part of plain_swaps

proof fn larger_is_no_worse(market: Market, small: PlainSwap, large: PlainSwap) {
  require can_spare(market.buyer), can_spare(market.seller), market.allows(large)
  require small.bill == large.bill, small.bills <= large.bills
  require small.piece == large.piece, small.pieces <= large.pieces
  require market.rolls_after(small) returns _, market.rolls_after(large) returns _
  claim market.rolls_after(large) <= market.rolls_after(small)

  spec less = (small.paid(), small.bought())
  spec more = (large.paid(), large.bought())
  trading_more_is_no_worse(market.buyer, less.0, less.1, more.0, more.1, market.rolls)
  trading_more_is_no_worse(market.seller, less.1, less.0, more.1, more.0, market.rolls)
}

proof fn trading_more_is_no_worse(
  trader: Trader,
  given: Cash,
  received: Cash,
  more_given: Cash,
  more_received: Cash,
  rolls: RollSizes,
) {
  require can_spare(trader)
  require every kind in Denomination.all {
    given.count(kind) <= more_given.count(kind) <= trader.spare.count(kind)
      and received.count(kind) <= more_received.count(kind)
  }

  require rolls_left(trader, given, received, rolls) returns _
  require rolls_left(trader, more_given, more_received, rolls) returns _
  claim rolls_left(trader, more_given, more_received, rolls)
    <= rolls_left(trader, given, received, rolls)

  spec less = trader.held.minus(given).plus(received)
  spec more = trader.held.minus(more_given).plus(more_received)

  lacks_no_more_pieces(trader.need, trader.held, less, more)
  lacks_no_more_rolls(trader.need, less, more, rolls)
}

// `buyer` and `seller` are what the two drawers hold after the swap.
pub proof fn saving_is_real(market: Market, swap: PlainSwap, buyer: Cash, seller: Cash) {
  require market.saves_a_roll(swap)
  require every kind in Denomination.all {
    to_buyer = swap.bought().count(kind) - swap.paid().count(kind)
    buyer.count(kind) == market.buyer.held.count(kind) + to_buyer
      and seller.count(kind) == market.seller.held.count(kind) - to_buyer
  }

  claim rolls_short(market.buyer.need, buyer, market.rolls)
      + rolls_short(market.seller.need, seller, market.rolls)
    < rolls_short(market.buyer.need, market.buyer.held, market.rolls)
      + rolls_short(market.seller.need, market.seller.held, market.rolls)

  prove buyer == market.buyer.held.minus(swap.paid()).plus(swap.bought())
  prove seller == market.seller.held.minus(swap.bought()).plus(swap.paid())
}
