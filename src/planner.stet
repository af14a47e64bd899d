// Works out the plan for a closing.
import ./cash { Cash, Denomination }
import ./drawer { Drawer }
import ./plain_swaps { Market, PlainSwap, saving_is_real }
import ./plan { Plan }
import ./replay { Purchases, change_needed }
import ./reserve {
  RollSizes, covers, gave_only_spare, is_just_enough, is_whole_rolls, lacking, lacks_no_more,
  lacks_no_more_pieces, lacks_no_more_rolls, rolls_short, spare, to_bank, to_order, wanted,
}
import ./settlement { Settlement, Swap, Till, is_tidy }
import ./swaps { Trader, find_swap }

part planner/rules, planner/swapping, proofs/planner

// Estimates each drawer's need for change, makes the swaps, banks the bills that are still spare,
// and orders rolls for what's still lacking.
pub fn propose(drawers: [Drawer], purchases: Purchases, rolls: RollSizes) -> Plan {
  claim result.settlement.drawers() == drawers and result.rolls == rolls
  claim is_tidy(result.settlement.swaps)
  claim every at, drawer in drawers {
    result.needs[at] == change_needed(purchases, drawer.sales_tomorrow)
  }

  claim every at, till in result.settlement.tills {
    keeps_its_change(till, result.needs[at])
      and covers(till.kept, result.ordered[at], result.needs[at])
      and is_whole_rolls(result.ordered[at], rolls)
  }

  claim every at, till in result.settlement.tills {
    banks_its_spare_bills(till, result.needs[at])
      and is_just_enough(result.ordered[at], till.kept, result.needs[at], rolls)
  }

  // Helping another drawer never costs a drawer a roll.
  claim none_worse_off(result.settlement.tills, result.needs)
  claim every at, till in result.settlement.tills {
    rolls.total_in(result.ordered[at]) <= rolls_short(result.needs[at], till.drawer.counted, rolls)
  }

  // No roll is ordered that a plain swap would save: the order is just the rolls that the drawers
  // lack, and no plain swap would lower those.
  claim every at, till in result.settlement.tills {
    orders_what_it_lacks(till, result.needs[at], result.ordered[at], rolls)
  }

  claim leaves_no_saving(result.settlement.tills, result.needs, rolls, drawers.size)

  needs = drawers.map(drawer => change_needed(purchases, drawer.sales_tomorrow))
  var settlement = after_mixed_swaps(drawers, needs)
  add_plain_swaps(edit settlement, needs, rolls)
  bank_spare_bills(edit settlement, needs)
  ordered = orders_for(settlement.tills, needs, rolls)
  Plan { settlement, needs, ordered, rolls }
}

fn bank_spare_bills(edit settlement: Settlement, needs: [Cash]) {
  proved require can_swap(settlement.tills, needs)
  claim settlement.drawers() == (old settlement).drawers()
    and settlement.swaps == (old settlement).swaps
  claim every at, till in settlement.tills {
    keeps_its_change(till, needs[at]) and banks_its_spare_bills(till, needs[at])
  }

  claim only_banks((old settlement).tills, settlement.tills)
  claim all_gave_only_spare((old settlement).tills, settlement.tills, needs)

  // It undoes nothing that the swaps have gained.
  claim if none_worse_off((old settlement).tills, needs) { none_worse_off(settlement.tills, needs) }

  claim every rolls: RollSizes {
    if leaves_no_saving((old settlement).tills, needs, rolls, needs.size) {
      leaves_no_saving(settlement.tills, needs, rolls, needs.size)
    }
  } by {
    banking_leaves_no_saving((old settlement).tills, settlement.tills, needs, rolls)
  }

  for at, need in needs {
    invariant only_banks((old settlement).tills, settlement.tills)
    invariant all_gave_only_spare((old settlement).tills, settlement.tills, needs)
    invariant every other, till in settlement.tills { keeps_its_change(till, needs[other]) }
    invariant every other, till in settlement.tills {
      if other < at {
        banks_its_spare_bills(till, needs[other])
      } else {
        till == (old settlement).tills[other]
      }
    }

    settlement.bank(at, to_bank(need, settlement.tills[at].kept))
  }
}

// The coins to order for each drawer, once it has banked its spare bills.
fn orders_for(tills: [Till], needs: [Cash], rolls: RollSizes) -> List<Cash> {
  proved require none_worse_off(tills, needs)
  proved require every at, till in tills {
    keeps_its_change(till, needs[at]) and banks_its_spare_bills(till, needs[at])
  }

  claim result.size == tills.size and every at, till in tills {
    covers(till.kept, result[at], needs[at])
      and is_whole_rolls(result[at], rolls)
      and is_just_enough(result[at], till.kept, needs[at], rolls)
  }

  claim every at, till in tills {
    orders_what_it_lacks(till, needs[at], result[at], rolls)
      and rolls.total_in(result[at]) <= rolls_short(needs[at], till.drawer.counted, rolls)
  } by {
    lacks_no_more_rolls(needs[at], till.drawer.counted, till.kept, rolls)
    banking_leaves_the_order(till, needs[at], result[at], rolls)
  }

  List.filled_by(needs.size, at => to_order(needs[at], tills[at].kept, rolls))
}
