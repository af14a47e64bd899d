// The two passes of swapping. The searches that they use are in swaps.stet and plain_swaps.stet.
part of planner

// Each pair of drawers trades what one lacks and the other can spare, in at most one swap. Earlier
// drawers choose first.
fn after_mixed_swaps(drawers: [Drawer], needs: [Cash]) -> Settlement {
  require needs.size == drawers.size
  claim result.drawers() == drawers
  claim can_swap(result.tills, needs) and is_tidy(result.swaps)
  claim none_worse_off(result.tills, needs)
  claim terminates

  var settlement = Settlement.new(drawers)
  for first in 0..drawers.size {
    invariant can_swap(settlement.tills, needs) and none_worse_off(settlement.tills, needs)
    invariant is_tidy(settlement.swaps) and every swap in settlement.swaps { swap.first < first }

    for second in first + 1..drawers.size {
      invariant settlement.drawers() == drawers
      invariant can_swap(settlement.tills, needs) and none_worse_off(settlement.tills, needs)
      invariant is_tidy(settlement.swaps) and every swap in settlement.swaps {
        swap.first < first or (swap.first == first and swap.second < second)
      }

      (from_first, from_second) = find_swap(
        as_trader(settlement.tills[first], needs[first]),
        as_trader(settlement.tills[second], needs[second]),
      ) else continue
      spec before = settlement.tills
      settlement.swap(Swap { first, second, from_first, from_second })
      proof spare_pieces_are_not_missed(before, settlement.tills, needs)
    }
  }

  settlement
}

// Makes plain swaps until none would save a roll. One can free pieces for another, so it goes round
// the drawers again after any. That ends, since each lowers the order.
fn add_plain_swaps(edit settlement: Settlement, needs: [Cash], rolls: RollSizes) {
  proved require can_swap(settlement.tills, needs)
  claim can_swap(settlement.tills, needs) and settlement.drawers() == (old settlement).drawers()
  claim if is_tidy((old settlement).swaps) { is_tidy(settlement.swaps) }
  claim if none_worse_off((old settlement).tills, needs) { none_worse_off(settlement.tills, needs) }
  claim leaves_no_saving(settlement.tills, needs, rolls, needs.size)
  claim terminates

  loop {
    decreases total_short(settlement.tills, needs, rolls)

    spec at_first = total_short(settlement.tills, needs, rolls)
    var has_swapped = false
    for buyer in 0..needs.size {
      invariant total_short(settlement.tills, needs, rolls) + (if has_swapped { 1 } else { 0 })
        <= at_first

      for seller in 0..needs.size {
        invariant has_swapped or leaves_no_saving(settlement.tills, needs, rolls, buyer)
        invariant has_swapped or every other in 0..seller {
          has_no_saving(settlement.tills, needs, rolls, buyer, other)
        }

        if buy_change(edit settlement, needs, rolls, buyer, seller) { has_swapped = true }
      }
    }

    if not has_swapped { return }
  }
}

// Makes the best plain swap in which the one drawer buys from the other. Returns false if none
// saves a roll.
fn buy_change(
  edit settlement: Settlement,
  needs: [Cash],
  rolls: RollSizes,
  buyer: Size,
  seller: Size,
) -> Bool {
  proved require can_swap(settlement.tills, needs) and buyer < needs.size and seller < needs.size
  claim can_swap(settlement.tills, needs) and settlement.drawers() == (old settlement).drawers()
  claim if is_tidy((old settlement).swaps) { is_tidy(settlement.swaps) }
  claim if none_worse_off((old settlement).tills, needs) { none_worse_off(settlement.tills, needs) }
  claim if result {
    total_short(settlement.tills, needs, rolls) < total_short((old settlement).tills, needs, rolls)
  }

  claim result
    or (settlement == old settlement
      and has_no_saving(settlement.tills, needs, rolls, buyer, seller))

  if buyer == seller { return false }
  market = Market {
    buyer: as_trader(settlement.tills[buyer], needs[buyer]),
    seller: as_trader(settlement.tills[seller], needs[seller]),
    rolls,
  }

  prove every trader: Trader {
    if stands_for(trader, settlement.tills[buyer], needs[buyer]) { trader == market.buyer }
  }

  prove every trader: Trader {
    if stands_for(trader, settlement.tills[seller], needs[seller]) { trader == market.seller }
  }

  prove market.buyer.held == settlement.tills[buyer].kept and market.buyer.need == needs[buyer]
  prove market.seller.held == settlement.tills[seller].kept and market.seller.need == needs[seller]
  plain = market.best_swap() else return false
  (paid, bought) = (plain.paid(), plain.bought())
  prove every kind in Denomination.all {
    paid.count(kind) <= max(settlement.tills[buyer].kept.count(kind) - needs[buyer].count(kind), 0)
  }

  prove every kind in Denomination.all {
    bought.count(kind)
      <= max(settlement.tills[seller].kept.count(kind) - needs[seller].count(kind), 0)
  }

  spec before = settlement.tills
  settlement.merge_swap(Swap.between(buyer, paid, seller, bought))
  proof spare_pieces_are_not_missed(before, settlement.tills, needs)
  prove every kind in Denomination.all {
    settlement.tills[buyer].kept.count(kind) + paid.count(kind)
      == before[buyer].kept.count(kind) + bought.count(kind)
  }

  prove every kind in Denomination.all {
    settlement.tills[seller].kept.count(kind) + bought.count(kind)
      == before[seller].kept.count(kind) + paid.count(kind)
  }

  proof saving_is_real(market, plain, settlement.tills[buyer].kept, settlement.tills[seller].kept)
  proof two_drawers_lower_the_total(before, settlement.tills, needs, rolls, buyer, seller)
  true
}

fn as_trader(till: Till, need: Cash) -> Trader {
  claim till.swappable().contains(result.spare)
  claim every kind in Denomination.all {
    result.spare.count(kind) <= max(till.kept.count(kind) - need.count(kind), 0)
      and result.spare.count(kind) <= max(till.kept.count(kind) - wanted(kind, need, till.kept), 0)
  }

  claim if till.drawer.counted.contains(till.given)
      and every kind in Denomination.all { till.banked.count(kind) == 0 } {
    stands_for(result, till, need)
  }

  Trader { need, held: till.kept, spare: spare(need, till.kept).shared_with(till.swappable()) }
}
