// The proposal for a closing: the swaps, the deposit, and the order for rolls.
import ./cash { Cash, Denomination }
import ./drawer { Drawer }
import ./plain_swaps { Market }
import ./replay { Purchases, change_needed }
import ./reserve { RollSizes, covers, is_whole_rolls, spare, to_bank, to_order }
import ./settlement { Settlement, Swap, Till }
import ./swaps { Trader, find_swap }

// `needs` and `ordered` have an entry for each drawer. `ordered` counts coins, and not rolls.
pub data Plan { settlement: Settlement, needs: List<Cash>, ordered: List<Cash>, rolls: RollSizes }
  where needs.size == settlement.tills.size and ordered.size == settlement.tills.size

// The drawer has given up no piece that it needs, and has banked no coin.
spec fn keeps_its_change(till: Till, need: Cash) -> Bool {
  every kind in Denomination.all {
    till.kept.count(kind) >= min(till.drawer.counted.count(kind), need.count(kind))
      and (not kind.is_coin or till.banked.count(kind) == 0)
  }
}

pub fn propose(drawers: [Drawer], purchases: Purchases, rolls: RollSizes) -> Plan {
  claim result.settlement.drawers() == drawers and result.rolls == rolls
  claim every at, till in result.settlement.tills {
    keeps_its_change(till, result.needs[at])
      and covers(till.kept, result.ordered[at], result.needs[at])
      and is_whole_rolls(result.ordered[at], rolls)
  }

  needs = drawers.map(drawer => change_needed(purchases, drawer.sales_tomorrow))
  var settlement = after_swaps(drawers, needs), ordered = List<Cash>()
  add_plain_swaps(edit settlement, needs, rolls)
  for at, need in needs {
    invariant settlement.drawers() == drawers and ordered.size == at
    invariant every other, till in settlement.tills { keeps_its_change(till, needs[other]) }
    invariant every done in 0..at {
      covers(settlement.tills[done].kept, ordered[done], needs[done])
        and is_whole_rolls(ordered[done], rolls)
    }

    settlement.bank(at, to_bank(need, settlement.tills[at].kept))
    ordered.push(to_order(need, settlement.tills[at].kept, rolls))
  }

  Plan { settlement, needs, ordered, rolls }
}

// Each pair of drawers swaps at most once.
fn after_swaps(drawers: [Drawer], needs: [Cash]) -> Settlement {
  require needs.size == drawers.size
  claim result.drawers() == drawers
  claim every at, till in result.tills { keeps_its_change(till, needs[at]) }

  var settlement = Settlement.new(drawers)
  for first in 0..drawers.size {
    invariant every at, till in settlement.tills { keeps_its_change(till, needs[at]) }

    for second in first + 1..drawers.size {
      invariant settlement.drawers() == drawers
      invariant every at, till in settlement.tills { keeps_its_change(till, needs[at]) }

      (from_first, from_second) = find_swap(
        as_trader(settlement.tills[first], needs[first]),
        as_trader(settlement.tills[second], needs[second]),
      ) else continue
      settlement.swap(Swap { first, second, from_first, from_second })
    }
  }

  settlement
}

// Makes plain swaps until none would save a roll. One can free pieces for another, so it goes round
// the drawers again after any. That ends, since each lowers the order.
fn add_plain_swaps(edit settlement: Settlement, needs: [Cash], rolls: RollSizes) {
  require needs.size == settlement.tills.size
  proved require every at, till in settlement.tills { keeps_its_change(till, needs[at]) }
  claim settlement.drawers() == (old settlement).drawers()
  claim every at, till in settlement.tills { keeps_its_change(till, needs[at]) }

  loop {
    invariant settlement.drawers() == (old settlement).drawers()
    invariant every at, till in settlement.tills { keeps_its_change(till, needs[at]) }

    var has_swapped = false
    for buyer in 0..needs.size {
      invariant settlement.drawers() == (old settlement).drawers()
      invariant every at, till in settlement.tills { keeps_its_change(till, needs[at]) }

      for seller in 0..needs.size {
        invariant settlement.drawers() == (old settlement).drawers()
        invariant every at, till in settlement.tills { keeps_its_change(till, needs[at]) }

        if buyer == seller { continue }
        market = Market {
          buyer: as_trader(settlement.tills[buyer], needs[buyer]),
          seller: as_trader(settlement.tills[seller], needs[seller]),
          rolls,
        }

        plain = market.best_swap() else continue
        settlement.merge_swap(Swap.between(buyer, plain.paid(), seller, plain.bought()))
        has_swapped = true
      }
    }

    if not has_swapped { return }
  }
}

fn as_trader(till: Till, need: Cash) -> Trader {
  Trader { need, held: till.kept, spare: spare(need, till.kept).shared_with(till.swappable()) }
}

// What a drawer holds once its rolls have come.
pub fn Plan.opening(self, at: Size) -> Cash { @settlement.tills[at].kept.plus(@ordered[at]) }

// All of the coins that are ordered.
pub fn Plan.order(self) -> Cash {
  claim every kind: Denomination {
    result.count(kind) == @ordered.sum(coins => coins.count(kind))
  }

  var order = Cash {}
  for coins in @ordered { order = order.plus(coins) }
  order
}
