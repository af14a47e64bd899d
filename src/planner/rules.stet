// The terms in which `propose` and its steps state their claims.
part of planner

// The drawer has given up no piece that it needs, and has banked no coin.
spec fn keeps_its_change(till: Till, need: Cash) -> Bool {
  every kind in Denomination.all {
    till.kept.count(kind) >= min(till.drawer.counted.count(kind), need.count(kind))
      and (not kind.is_coin or till.banked.count(kind) == 0)
  }
}

// No drawer lacks more of anything than when it was counted. So each has also kept the smaller
// pieces that stand in for its missing bills.
spec fn none_worse_off(tills: [Till], needs: [Cash]) -> Bool {
  tills.size == needs.size
    and every at, till in tills { lacks_no_more(needs[at], till.kept, till.drawer.counted) }
}

// The drawer has banked every bill that it has no use for, and no other.
spec fn banks_its_spare_bills(till: Till, need: Cash) -> Bool {
  every kind in Denomination.all {
    kind.is_coin
      or till.kept.count(kind)
        == min(till.kept.count(kind) + till.banked.count(kind), wanted(kind, need, till.kept))
  }
}

// The order has as many rolls as the drawer lacked after its swaps, and before its deposit.
spec fn orders_what_it_lacks(till: Till, need: Cash, order: Cash, rolls: RollSizes) -> Bool {
  every held: Cash {
    if held_before_deposit(till, held) { rolls.total_in(order) == rolls_short(need, held, rolls) }
  }
}

spec fn held_before_deposit(till: Till, held: Cash) -> Bool {
  every kind in Denomination.all {
    held.count(kind) == till.kept.count(kind) + till.banked.count(kind)
  }
}

// While swaps are being made, every drawer has its change, and nothing has been banked.
spec fn can_swap(tills: [Till], needs: [Cash]) -> Bool {
  tills.size == needs.size and every at, till in tills {
    keeps_its_change(till, needs[at])
      and every kind in Denomination.all { till.banked.count(kind) == 0 }
  }
}

// Nothing has happened to the drawers, except that some of their pieces have been banked.
spec fn only_banks(before: [Till], after: [Till]) -> Bool {
  after.size == before.size and every at, till in after {
    till.drawer == before[at].drawer
      and till.given == before[at].given
      and every kind in Denomination.all {
        till.kept.count(kind) + till.banked.count(kind) == before[at].kept.count(kind)
      }
  }
}

spec fn all_gave_only_spare(before: [Till], after: [Till], needs: [Cash]) -> Bool {
  before.size == after.size == needs.size and every at, till in after {
    till.drawer == before[at].drawer and gave_only_spare(needs[at], till.kept, before[at].kept)
  }
}

// Whether `trader` is this drawer after its swaps and before its deposit. A piece is spare if it
// was counted there, hasn't been handed over, and the drawer can do without it.
spec fn stands_for(trader: Trader, till: Till, need: Cash) -> Bool {
  trader.need == need and spare(need, trader.held) returns _ and every kind in Denomination.all {
    trader.held.count(kind) == till.kept.count(kind) + till.banked.count(kind)
      and trader.spare.count(kind) == min(
        till.drawer.counted.count(kind) - till.given.count(kind),
        spare(need, trader.held).count(kind),
      )
  }
}

// No plain swap in which the one drawer buys from the other would save a roll.
spec fn has_no_saving(
  tills: [Till],
  needs: [Cash],
  rolls: RollSizes,
  buyer: Int,
  seller: Int,
) -> Bool {
  0 <= buyer < tills.size
    and 0 <= seller < tills.size
    and tills.size == needs.size
    and every market: Market {
      if buyer != seller
          and market.rolls == rolls
          and stands_for(market.buyer, tills[buyer], needs[buyer])
          and stands_for(market.seller, tills[seller], needs[seller]) {
        every swap: PlainSwap { not market.saves_a_roll(swap) }
      }
    }
}

// That holds for each of the first `buyers` drawers, whichever it buys from.
spec fn leaves_no_saving(tills: [Till], needs: [Cash], rolls: RollSizes, buyers: Int) -> Bool {
  every buyer in 0..buyers {
    every seller in 0..tills.size { has_no_saving(tills, needs, rolls, buyer, seller) }
  }
}

// How many rolls all the drawers lack.
spec fn total_short(tills: [Till], needs: [Cash], rolls: RollSizes) -> Int {
  claim result >= 0

  range_list(0, min(tills.size, needs.size))
    .sum(at => rolls_short(needs[at], tills[at].kept, rolls))
}
