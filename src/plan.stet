// The proposal for a closing: the swaps, the deposit, and the order for rolls.
import ./cash { Cash, Denomination, Pesos }
import ./drawer { Drawer, DrawerNumber }
import ./plain_swaps { Market, PlainSwap, saving_is_real }
import ./replay { Purchases, change_needed }
import ./reserve {
  RollSizes, covers, gave_only_spare, is_just_enough, is_whole_rolls, lacking, lacks_no_more,
  lacks_no_more_pieces, lacks_no_more_rolls, rolls_short, spare, to_bank, to_order, wanted,
}
import ./settlement { Settlement, Swap, Till, is_tidy }
import ./swaps { Trader, find_swap }
import ./voucher { Voucher, bills_in_safe, in_safe, net }

part proofs/plan

// `needs` and `ordered` have an entry for each drawer. `ordered` counts coins, and not rolls.
pub data Plan { settlement: Settlement, needs: List<Cash>, ordered: List<Cash>, rolls: RollSizes }
  where needs.size == settlement.tills.size and ordered.size == settlement.tills.size

// The drawer has given up no piece that it needs, and has banked no coin.
spec fn keeps_its_change(till: Till, need: Cash) -> Bool {
  every kind in Denomination.all {
    till.kept.count(kind) >= min(till.drawer.counted.count(kind), need.count(kind))
      and (not kind.is_coin or till.banked.count(kind) == 0)
  }
}

// No drawer lacks more of anything than when it was counted. So each has also kept the smaller
// pieces that stand in for its missing bills.
spec fn none_worse_off(tills: [Till], needs: [Cash]) -> Bool {
  tills.size == needs.size
    and every at, till in tills { lacks_no_more(needs[at], till.kept, till.drawer.counted) }
}

// The drawer has banked every bill that it has no use for, and no other.
spec fn banks_its_spare_bills(till: Till, need: Cash) -> Bool {
  every kind in Denomination.all {
    kind.is_coin
      or till.kept.count(kind)
        == min(till.kept.count(kind) + till.banked.count(kind), wanted(kind, need, till.kept))
  }
}

// The order has as many rolls as the drawer lacked after its swaps, and before its deposit.
spec fn orders_what_it_lacks(till: Till, need: Cash, order: Cash, rolls: RollSizes) -> Bool {
  every held: Cash {
    if held_before_deposit(till, held) { rolls.total_in(order) == rolls_short(need, held, rolls) }
  }
}

spec fn held_before_deposit(till: Till, held: Cash) -> Bool {
  every kind in Denomination.all {
    held.count(kind) == till.kept.count(kind) + till.banked.count(kind)
  }
}

// While swaps are being made, every drawer has its change, and nothing has been banked.
spec fn can_swap(tills: [Till], needs: [Cash]) -> Bool {
  tills.size == needs.size and every at, till in tills {
    keeps_its_change(till, needs[at])
      and every kind in Denomination.all { till.banked.count(kind) == 0 }
  }
}

// Whether `trader` is this drawer after its swaps and before its deposit. A piece is spare if it
// was counted there, hasn't been handed over, and the drawer can do without it.
spec fn stands_for(trader: Trader, till: Till, need: Cash) -> Bool {
  trader.need == need and spare(need, trader.held) returns _ and every kind in Denomination.all {
    trader.held.count(kind) == till.kept.count(kind) + till.banked.count(kind)
      and trader.spare.count(kind) == min(
        till.drawer.counted.count(kind) - till.given.count(kind),
        spare(need, trader.held).count(kind),
      )
  }
}

// No plain swap in which the one drawer buys from the other would save a roll.
spec fn has_no_saving(
  tills: [Till],
  needs: [Cash],
  rolls: RollSizes,
  buyer: Int,
  seller: Int,
) -> Bool {
  0 <= buyer < tills.size
    and 0 <= seller < tills.size
    and tills.size == needs.size
    and every market: Market {
      if buyer != seller
          and market.rolls == rolls
          and stands_for(market.buyer, tills[buyer], needs[buyer])
          and stands_for(market.seller, tills[seller], needs[seller]) {
        every swap: PlainSwap { not market.saves_a_roll(swap) }
      }
    }
}

// That holds for each of the first `buyers` drawers, whichever it buys from.
spec fn leaves_no_saving(tills: [Till], needs: [Cash], rolls: RollSizes, buyers: Int) -> Bool {
  every buyer in 0..buyers {
    every seller in 0..tills.size { has_no_saving(tills, needs, rolls, buyer, seller) }
  }
}

pub fn propose(drawers: [Drawer], purchases: Purchases, rolls: RollSizes) -> Plan {
  claim result.settlement.drawers() == drawers and result.rolls == rolls
  claim is_tidy(result.settlement.swaps)
  claim every at, drawer in drawers {
    result.needs[at] == change_needed(purchases, drawer.sales_tomorrow)
  }

  claim every at, till in result.settlement.tills {
    keeps_its_change(till, result.needs[at])
      and covers(till.kept, result.ordered[at], result.needs[at])
      and is_whole_rolls(result.ordered[at], rolls)
  }

  claim every at, till in result.settlement.tills {
    banks_its_spare_bills(till, result.needs[at])
      and is_just_enough(result.ordered[at], till.kept, result.needs[at], rolls)
  }

  // Helping another drawer never costs a drawer a roll.
  claim none_worse_off(result.settlement.tills, result.needs)
  claim every at, till in result.settlement.tills {
    rolls.total_in(result.ordered[at]) <= rolls_short(result.needs[at], till.drawer.counted, rolls)
  }

  // No roll is ordered that a plain swap would save: the order is just the rolls that the drawers
  // lack, and no plain swap would lower those.
  claim every at, till in result.settlement.tills {
    orders_what_it_lacks(till, result.needs[at], result.ordered[at], rolls)
  }

  claim leaves_no_saving(result.settlement.tills, result.needs, rolls, drawers.size)

  needs = drawers.map(drawer => change_needed(purchases, drawer.sales_tomorrow))
  var settlement = after_swaps(drawers, needs)
  add_plain_swaps(edit settlement, needs, rolls)
  spec swapped = settlement.tills
  bank_spare_bills(edit settlement, needs)
  proof spare_pieces_are_not_missed(swapped, settlement.tills, needs)
  proof banking_leaves_no_saving(swapped, settlement.tills, needs, rolls)
  ordered = List.filled_by(needs.size, at => to_order(needs[at], settlement.tills[at].kept, rolls))
  prove every at, till in settlement.tills {
    orders_what_it_lacks(till, needs[at], ordered[at], rolls)
      and rolls.total_in(ordered[at]) <= rolls_short(needs[at], till.drawer.counted, rolls)
  } by {
    lacks_no_more_rolls(needs[at], till.drawer.counted, till.kept, rolls)
    banking_leaves_the_order(till, needs[at], ordered[at], rolls)
  }

  Plan { settlement, needs, ordered, rolls }
}

fn bank_spare_bills(edit settlement: Settlement, needs: [Cash]) {
  proved require can_swap(settlement.tills, needs)
  claim settlement.drawers() == (old settlement).drawers()
    and settlement.swaps == (old settlement).swaps
  claim every at, till in settlement.tills {
    keeps_its_change(till, needs[at]) and banks_its_spare_bills(till, needs[at])
  }

  claim only_banks((old settlement).tills, settlement.tills)
  claim all_gave_only_spare((old settlement).tills, settlement.tills, needs)

  for at, need in needs {
    invariant only_banks((old settlement).tills, settlement.tills)
    invariant all_gave_only_spare((old settlement).tills, settlement.tills, needs)
    invariant every other, till in settlement.tills { keeps_its_change(till, needs[other]) }
    invariant every other, till in settlement.tills {
      if other < at {
        banks_its_spare_bills(till, needs[other])
      } else {
        till == (old settlement).tills[other]
      }
    }

    settlement.bank(at, to_bank(need, settlement.tills[at].kept))
  }
}

// Nothing has happened to the drawers, except that some of their pieces have been banked.
spec fn only_banks(before: [Till], after: [Till]) -> Bool {
  after.size == before.size and every at, till in after {
    till.drawer == before[at].drawer
      and till.given == before[at].given
      and every kind in Denomination.all {
        till.kept.count(kind) + till.banked.count(kind) == before[at].kept.count(kind)
      }
  }
}

spec fn all_gave_only_spare(before: [Till], after: [Till], needs: [Cash]) -> Bool {
  before.size == after.size == needs.size and every at, till in after {
    till.drawer == before[at].drawer and gave_only_spare(needs[at], till.kept, before[at].kept)
  }
}

// Each pair of drawers swaps at most once.
fn after_swaps(drawers: [Drawer], needs: [Cash]) -> Settlement {
  require needs.size == drawers.size
  claim result.drawers() == drawers
  claim can_swap(result.tills, needs) and is_tidy(result.swaps)
  claim none_worse_off(result.tills, needs)
  claim terminates

  var settlement = Settlement.new(drawers)
  for first in 0..drawers.size {
    invariant can_swap(settlement.tills, needs) and none_worse_off(settlement.tills, needs)
    invariant is_tidy(settlement.swaps) and every swap in settlement.swaps { swap.first < first }

    for second in first + 1..drawers.size {
      invariant settlement.drawers() == drawers
      invariant can_swap(settlement.tills, needs) and none_worse_off(settlement.tills, needs)
      invariant is_tidy(settlement.swaps) and every swap in settlement.swaps {
        swap.first < first or (swap.first == first and swap.second < second)
      }

      (from_first, from_second) = find_swap(
        as_trader(settlement.tills[first], needs[first]),
        as_trader(settlement.tills[second], needs[second]),
      ) else continue
      spec before = settlement.tills
      settlement.swap(Swap { first, second, from_first, from_second })
      proof spare_pieces_are_not_missed(before, settlement.tills, needs)
    }
  }

  settlement
}

// How many rolls all the drawers lack.
spec fn total_short(tills: [Till], needs: [Cash], rolls: RollSizes) -> Int {
  claim result >= 0

  range_list(0, min(tills.size, needs.size))
    .sum(at => rolls_short(needs[at], tills[at].kept, rolls))
}

// Makes plain swaps until none would save a roll. One can free pieces for another, so it goes round
// the drawers again after any. That ends, since each lowers the order.
fn add_plain_swaps(edit settlement: Settlement, needs: [Cash], rolls: RollSizes) {
  proved require can_swap(settlement.tills, needs)
  claim can_swap(settlement.tills, needs) and settlement.drawers() == (old settlement).drawers()
  claim if is_tidy((old settlement).swaps) { is_tidy(settlement.swaps) }
  claim if none_worse_off((old settlement).tills, needs) { none_worse_off(settlement.tills, needs) }
  claim leaves_no_saving(settlement.tills, needs, rolls, needs.size)
  claim terminates

  loop {
    decreases total_short(settlement.tills, needs, rolls)

    spec at_first = total_short(settlement.tills, needs, rolls)
    var has_swapped = false
    for buyer in 0..needs.size {
      invariant total_short(settlement.tills, needs, rolls) + (if has_swapped { 1 } else { 0 })
        <= at_first

      for seller in 0..needs.size {
        invariant has_swapped or leaves_no_saving(settlement.tills, needs, rolls, buyer)
        invariant has_swapped or every other in 0..seller {
          has_no_saving(settlement.tills, needs, rolls, buyer, other)
        }

        if buy_change(edit settlement, needs, rolls, buyer, seller) { has_swapped = true }
      }
    }

    if not has_swapped { return }
  }
}

// Makes the best plain swap in which the one drawer buys from the other. Returns false if none
// saves a roll.
fn buy_change(
  edit settlement: Settlement,
  needs: [Cash],
  rolls: RollSizes,
  buyer: Size,
  seller: Size,
) -> Bool {
  proved require can_swap(settlement.tills, needs) and buyer < needs.size and seller < needs.size
  claim can_swap(settlement.tills, needs) and settlement.drawers() == (old settlement).drawers()
  claim if is_tidy((old settlement).swaps) { is_tidy(settlement.swaps) }
  claim if none_worse_off((old settlement).tills, needs) { none_worse_off(settlement.tills, needs) }
  claim if result {
    total_short(settlement.tills, needs, rolls) < total_short((old settlement).tills, needs, rolls)
  }

  claim result
    or (settlement == old settlement
      and has_no_saving(settlement.tills, needs, rolls, buyer, seller))

  if buyer == seller { return false }
  market = Market {
    buyer: as_trader(settlement.tills[buyer], needs[buyer]),
    seller: as_trader(settlement.tills[seller], needs[seller]),
    rolls,
  }

  prove every trader: Trader {
    if stands_for(trader, settlement.tills[buyer], needs[buyer]) { trader == market.buyer }
  }

  prove every trader: Trader {
    if stands_for(trader, settlement.tills[seller], needs[seller]) { trader == market.seller }
  }

  prove market.buyer.held == settlement.tills[buyer].kept and market.buyer.need == needs[buyer]
  prove market.seller.held == settlement.tills[seller].kept and market.seller.need == needs[seller]
  plain = market.best_swap() else return false
  (paid, bought) = (plain.paid(), plain.bought())
  prove every kind in Denomination.all {
    paid.count(kind) <= max(settlement.tills[buyer].kept.count(kind) - needs[buyer].count(kind), 0)
  }

  prove every kind in Denomination.all {
    bought.count(kind)
      <= max(settlement.tills[seller].kept.count(kind) - needs[seller].count(kind), 0)
  }

  spec before = settlement.tills
  settlement.merge_swap(Swap.between(buyer, paid, seller, bought))
  proof spare_pieces_are_not_missed(before, settlement.tills, needs)
  prove every kind in Denomination.all {
    settlement.tills[buyer].kept.count(kind) + paid.count(kind)
      == before[buyer].kept.count(kind) + bought.count(kind)
  }

  prove every kind in Denomination.all {
    settlement.tills[seller].kept.count(kind) + bought.count(kind)
      == before[seller].kept.count(kind) + paid.count(kind)
  }

  proof saving_is_real(market, plain, settlement.tills[buyer].kept, settlement.tills[seller].kept)
  proof two_drawers_lower_the_total(before, settlement.tills, needs, rolls, buyer, seller)
  true
}

fn as_trader(till: Till, need: Cash) -> Trader {
  claim till.swappable().contains(result.spare)
  claim every kind in Denomination.all {
    result.spare.count(kind) <= max(till.kept.count(kind) - need.count(kind), 0)
      and result.spare.count(kind) <= max(till.kept.count(kind) - wanted(kind, need, till.kept), 0)
  }

  claim if till.drawer.counted.contains(till.given)
      and every kind in Denomination.all { till.banked.count(kind) == 0 } {
    stands_for(result, till, need)
  }

  Trader { need, held: till.kept, spare: spare(need, till.kept).shared_with(till.swappable()) }
}

// The plan is for these drawers, counts and sales tomorrow. The cash sales and opening cash may
// differ.
pub spec fn is_planned_for(plan: Plan, drawers: [Drawer]) -> Bool {
  plan.settlement.tills.size == drawers.size and every at, till in plan.settlement.tills {
    till.drawer.number == drawers[at].number
      and till.drawer.counted == drawers[at].counted
      and till.drawer.sales_tomorrow == drawers[at].sales_tomorrow
  }
}

// The plans have the same estimates, swaps and order, and each drawer banks and keeps the same
// pieces.
pub spec fn moves_alike(one: Plan, other: Plan) -> Bool {
  others = other.settlement.tills
  one.settlement.swaps == other.settlement.swaps
    and one.needs == other.needs
    and one.ordered == other.ordered
    and one.rolls == other.rolls
    and every at, till in one.settlement.tills {
      till.banked == others[at].banked and till.kept == others[at].kept
    }
}

// This plan's moves, with the cash sales and opening cash of `drawers`. Returns none if they differ
// in anything else. Planning again wouldn't do, since the moves may have been made, and other
// purchases or an earlier version's search may have led to them.
pub fn Plan.corrected(self, drawers: [Drawer]) -> Plan? {
  claim (result is not none) == is_planned_for(self, drawers)
  claim if result is some(plan) {
    moves_alike(plan, self) and plan.settlement.drawers() == drawers
  }

  if drawers.size != @settlement.tills.size { return none }
  for at, drawer in drawers {
    planned = @settlement.tills[at].drawer
    if drawer != Drawer { ..planned, opening: drawer.opening, sales: drawer.sales } { return none }
  }

  Plan { ..self, settlement: @settlement.with_drawers(drawers) }
}

// The number of the drawer at this position.
pub fn Plan.number(self, at: Size) -> DrawerNumber { @settlement.tills[at].drawer.number }

pub fn Plan.shortage(self, at: Size, vouchers: [Voucher]) -> Pesos {
  @settlement.tills[at].drawer.shortage(net(vouchers, @number(at)))
}

// The safe's bills are sealed, so the plan knows nothing of them until here.
pub fn Plan.deposit(self, vouchers: [Voucher]) -> Cash {
  claim every kind: Denomination {
    result.count(kind)
      == @settlement.tills.sum(till => till.banked.count(kind)) + bills_in_safe(vouchers, kind)
  }

  @settlement.banked().plus(in_safe(vouchers))
}

// What a drawer holds once its rolls have come.
pub fn Plan.opening(self, at: Size) -> Cash { @settlement.tills[at].kept.plus(@ordered[at]) }

// All of the coins that are ordered.
pub fn Plan.order(self) -> Cash {
  claim every kind: Denomination {
    result.count(kind) == @ordered.sum(coins => coins.count(kind))
  }

  var order = Cash {}
  for coins in @ordered { order = order.plus(coins) }
  order
}
