// The proposal for a closing: the swaps, the deposit, and the order for rolls.
import ./cash { Cash, Denomination, Pesos }
import ./drawer { Drawer, DrawerNumber }
import ./reserve { RollSizes }
import ./settlement { Settlement }
import ./voucher { Voucher, bills_in_safe, in_safe, net }

// `needs` and `ordered` have an entry for each drawer. `ordered` counts coins, and not rolls.
pub data Plan { settlement: Settlement, needs: List<Cash>, ordered: List<Cash>, rolls: RollSizes }
  where needs.size == settlement.tills.size and ordered.size == settlement.tills.size

pub fn Plan.number_at(self, at: Size) -> DrawerNumber { @settlement.tills[at].drawer.number }

pub fn Plan.shortage_at(self, at: Size, vouchers: [Voucher]) -> Pesos {
  @settlement.tills[at].drawer.shortage(net(vouchers, @number_at(at)))
}

// The safe's bills are sealed, so the plan knows nothing of them until here.
pub fn Plan.deposit(self, vouchers: [Voucher]) -> Cash {
  claim every kind: Denomination {
    result.count(kind)
      == @settlement.tills.sum(till => till.banked.count(kind)) + bills_in_safe(vouchers, kind)
  }

  @settlement.banked().plus(in_safe(vouchers))
}

// What a drawer holds once its rolls have come.
pub fn Plan.opening_at(self, at: Size) -> Cash { @settlement.tills[at].kept.plus(@ordered[at]) }

// All of the coins that are ordered.
pub fn Plan.order(self) -> Cash {
  claim every kind: Denomination {
    result.count(kind) == @ordered.sum(coins => coins.count(kind))
  }

  var order = Cash {}
  for coins in @ordered { order = order.plus(coins) }
  order
}

// This plan's moves, with the cash sales and opening cash of `drawers`. Returns none if they differ
// in anything else. Planning again wouldn't do, since the moves may have been made, and other
// purchases or an earlier version's search may have led to them.
pub fn Plan.corrected(self, drawers: [Drawer]) -> Plan? {
  claim (result is not none) == is_planned_for(self, drawers)
  claim if result is some(plan) {
    moves_alike(plan, self) and plan.settlement.drawers() == drawers
  }

  if drawers.size != @settlement.tills.size { return none }
  for at, drawer in drawers {
    planned = @settlement.tills[at].drawer
    if drawer != Drawer { ..planned, opening: drawer.opening, sales: drawer.sales } { return none }
  }

  Plan { ..self, settlement: @settlement.with_drawers(drawers) }
}

// The plan is for these drawers, counts and sales tomorrow. The cash sales and opening cash may
// differ.
pub spec fn is_planned_for(plan: Plan, drawers: [Drawer]) -> Bool {
  plan.settlement.tills.size == drawers.size and every at, till in plan.settlement.tills {
    till.drawer.number == drawers[at].number
      and till.drawer.counted == drawers[at].counted
      and till.drawer.sales_tomorrow == drawers[at].sales_tomorrow
  }
}

// The plans have the same estimates, swaps and order, and each drawer banks and keeps the same
// pieces.
pub spec fn moves_alike(one: Plan, other: Plan) -> Bool {
  others = other.settlement.tills
  one.settlement.swaps == other.settlement.swaps
    and one.needs == other.needs
    and one.ordered == other.ordered
    and one.rolls == other.rolls
    and every at, till in one.settlement.tills {
      till.banked == others[at].banked and till.kept == others[at].kept
    }
}
