// Why the plan's rules still hold after each swap, and after the deposit.
part of planner

proof fn spare_pieces_are_not_missed(before: [Till], after: [Till], needs: [Cash]) {
  require all_gave_only_spare(before, after, needs)
  claim if none_worse_off(before, needs) { none_worse_off(after, needs) }

  // No drawer lacks more than it did before this step, and so no more than when it was counted.
  prove every at, till in after { lacks_no_more(needs[at], till.kept, before[at].kept) } by {
    // It gave only what was spare, so it still has its stand-ins for missing bills.
    lacks_no_more_pieces(needs[at], before[at].kept, before[at].kept, till.kept)
  }
}

proof fn banking_leaves_the_order(till: Till, need: Cash, order: Cash, rolls: RollSizes) {
  require keeps_its_change(till, need), banks_its_spare_bills(till, need)
  require is_whole_rolls(order, rolls), is_just_enough(order, till.kept, need, rolls)
  claim orders_what_it_lacks(till, need, order, rolls)
  claim rolls.total_in(order) == rolls_short(need, till.kept, rolls)

  prove every kind in Denomination.all {
    if kind.is_coin {
      order.count(kind) / rolls.of(kind) == lacking(kind, need, till.kept).ceil_div(rolls.of(kind))
    }
  }

  prove every held: Cash {
    if held_before_deposit(till, held) { rolls.total_in(order) == rolls_short(need, held, rolls) }
  } by {
    prove every kind in Denomination.all {
      wanted(kind, need, held) == wanted(kind, need, till.kept)
    }
  }
}

proof fn banking_leaves_no_saving(before: [Till], after: [Till], needs: [Cash], rolls: RollSizes) {
  require can_swap(before, needs), only_banks(before, after)
  require leaves_no_saving(before, needs, rolls, needs.size)
  claim leaves_no_saving(after, needs, rolls, needs.size)

  prove every at in 0..after.size {
    every trader: Trader {
      if stands_for(trader, after[at], needs[at]) { stands_for(trader, before[at], needs[at]) }
    }
  }
}

proof fn two_drawers_lower_the_total(
  before: [Till],
  after: [Till],
  needs: [Cash],
  rolls: RollSizes,
  one: Int,
  other: Int,
) {
  require before.size == after.size == needs.size
  require 0 <= one < needs.size, 0 <= other < needs.size, one != other
  require every at, till in after { at == one or at == other or till.kept == before[at].kept }
  require rolls_short(needs[one], after[one].kept, rolls)
      + rolls_short(needs[other], after[other].kept, rolls)
    < rolls_short(needs[one], before[one].kept, rolls)
      + rolls_short(needs[other], before[other].kept, rolls)
  claim total_short(after, needs, rolls) < total_short(before, needs, rolls)

  spec halfway = before.with_item_at(one, after[one])
  one_drawer_changes_the_total(before, halfway, needs, rolls, one)
  one_drawer_changes_the_total(halfway, after, needs, rolls, other)
}

proof fn one_drawer_changes_the_total(
  before: [Till],
  after: [Till],
  needs: [Cash],
  rolls: RollSizes,
  changed: Int,
) {
  require before.size == after.size == needs.size, 0 <= changed < needs.size
  require every at, till in after { at == changed or till.kept == before[at].kept }
  claim total_short(after, needs, rolls) - rolls_short(needs[changed], after[changed].kept, rolls)
    == total_short(before, needs, rolls) - rolls_short(needs[changed], before[changed].kept, rolls)

  sum_differs_at(
    range_list(0, needs.size),
    changed,
    at => rolls_short(needs[at], after[at].kept, rolls),
    at => rolls_short(needs[at], before[at].kept, rolls),
  )
}
