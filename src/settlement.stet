// Where the counted money goes. Money can only be moved by this module's methods, so the claims
// here hold for whatever a planner proposes.
import json { Json }
import ./cash { Cash, Denomination, share_nothing }
import ./drawer { Drawer, DrawerNumber }
import ./version_1 { MovesV1 }

// A trade between two drawers, which are named by their positions in the settlement.
pub data Swap { first: Size, second: Size, from_first: Cash, from_second: Cash }

// The drawers can be given in either order.
pub fn Swap.between(one: Size, from_one: Cash, other: Size, from_other: Cash) -> Swap {
  if one < other {
    Swap { first: one, second: other, from_first: from_one, from_second: from_other }
  } else {
    Swap { first: other, second: one, from_first: from_other, from_second: from_one }
  }
}

// What this swap takes out of the drawer at this position.
pub fn Swap.given_at(self, at: Size) -> Cash {
  if at == @first { @from_first } else if at == @second { @from_second } else { Cash {} }
}

// What this swap puts into the drawer at this position.
pub fn Swap.received_at(self, at: Size) -> Cash {
  if at == @first { @from_second } else if at == @second { @from_first } else { Cash {} }
}

fn Swap.pair(self) -> (Size, Size) { (@first, @second) }

// Each pair of drawers has at most one swap, in which no denomination goes both ways.
pub spec fn is_tidy(swaps: [Swap]) -> Bool {
  every at, swap in swaps {
    share_nothing(swap.from_first, swap.from_second) and every earlier in 0..at {
      swaps[earlier].first != swap.first or swaps[earlier].second != swap.second
    }
  }
}

// A drawer as it was counted, and what has become of its money.
pub data Till {
  drawer: Drawer,
  given: Cash = Cash {},
  received: Cash = Cash {},
  banked: Cash = Cash {},
  kept: Cash,
}

// The pieces that it may still swap. Those that came from another drawer aren't passed on, so the
// swaps can be carried out in any order.
pub fn Till.swappable(self) -> Cash { @drawer.counted.beyond(@given).shared_with(@kept) }

pub type Settlement { pub readonly tills: List<Till>, pub readonly swaps: List<Swap> = [] }
  // Every counted piece is in exactly one drawer or the deposit.
  claim every kind in Denomination.all {
    @tills.sum(till => till.kept.count(kind) + till.banked.count(kind))
      == @tills.sum(till => till.drawer.counted.count(kind))
  }
  // A swap is between two different drawers, and is equal in value.
  claim every swap in @swaps {
    swap.first < swap.second < @tills.size and swap.from_first.value() == swap.from_second.value()
  }
  // A drawer's totals are those of the swaps that are listed.
  claim every at, till in @tills {
    every kind in Denomination.all {
      till.given.count(kind) == @swaps.sum(swap => swap.given_at(at).count(kind))
        and till.received.count(kind) == @swaps.sum(swap => swap.received_at(at).count(kind))
    }
  }
  // All of its swaps together take only pieces that were counted in it, and it keeps what's left
  // after its swaps and its deposit.
  claim every till in @tills {
    every kind in Denomination.all {
      till.given.count(kind) <= till.drawer.counted.count(kind)
        and till.kept.count(kind) + till.banked.count(kind) + till.given.count(kind)
          == till.drawer.counted.count(kind) + till.received.count(kind)
    }
  }
  // After any swaps, a drawer is short by just what it was when it was counted.
  claim every till in @tills {
    till.kept.value() + till.banked.value() == till.drawer.counted.value()
  }
  // Nothing changes what was counted, or the sales that it's measured against.
  claim every method { @drawers() == (old self).drawers() }

pub fn Settlement.new(drawers: [Drawer]) -> Settlement {
  claim result.drawers() == drawers and result.swaps.is_empty()

  Settlement { tills: drawers.map(drawer => Till { drawer, kept: drawer.counted }) }
}

pub fn Settlement.drawers(self) -> List<Drawer> { @tills.map(till => till.drawer) }

pub fn Settlement.numbers(self) -> List<DrawerNumber> { @tills.map(till => till.drawer.number) }

// The same moves, for drawers that have the same counts.
pub fn Settlement.with_drawers(self, drawers: [Drawer]) -> Settlement {
  proved require drawers.size == @tills.size
  proved require every at, till in @tills { drawers[at].counted == till.drawer.counted }
  claim result.drawers() == drawers and result.swaps == @swaps
  claim every at, till in result.tills {
    till.banked == @tills[at].banked and till.kept == @tills[at].kept
  }

  tills = List.filled_by(drawers.size, at => Till { ..@tills[at], drawer: drawers[at] })
  Settlement { tills, swaps: @swaps }
}

pub fn Settlement.allows(self, swap: Swap) -> Bool {
  swap.first < swap.second < @tills.size
    and swap.from_first.value() == swap.from_second.value()
    and @tills[swap.first].swappable().contains(swap.from_first)
    and @tills[swap.second].swappable().contains(swap.from_second)
}

pub fn Settlement.swap(edit self, swap: Swap) {
  proved require @allows(swap)
  claim @swaps == old @swaps + [swap] and @tills.size == (old @tills).size
  claim every at, till in @tills {
    till.banked == (old @tills)[at].banked and every kind in Denomination.all {
      till.kept.count(kind) + swap.given_at(at).count(kind)
        == (old @tills)[at].kept.count(kind) + swap.received_at(at).count(kind)
    }
  }

  @tills[swap.first] = @tills[swap.first].after_trade(swap.from_first, swap.from_second)
  @tills[swap.second] = @tills[swap.second].after_trade(swap.from_second, swap.from_first)
  @swaps.push(swap)
}

// Makes a swap, as part of the one that its two drawers already have, if there is one. Pieces that
// would then go both ways stay where they were counted.
pub fn Settlement.merge_swap(edit self, swap: Swap) {
  proved require @allows(swap)
  claim if is_tidy(old @swaps) and share_nothing(swap.from_first, swap.from_second) {
    is_tidy(@swaps)
  }

  claim @tills.size == (old @tills).size
  claim every at, till in @tills {
    till.banked == (old @tills)[at].banked and every kind in Denomination.all {
      till.kept.count(kind) + swap.given_at(at).count(kind)
        == (old @tills)[at].kept.count(kind) + swap.received_at(at).count(kind)
    }
  }

  at = @swaps.find_where(earlier => earlier.pair() == swap.pair()) else {
    @swap(swap)
    return @swaps.sort_by(listed => listed.pair())
  }

  from_first = @swaps[at].from_first.plus(swap.from_first)
  from_second = @swaps[at].from_second.plus(swap.from_second)
  both_ways = from_first.shared_with(from_second)
  first = @tills[swap.first].after_trade(swap.from_first, swap.from_second)
  second = @tills[swap.second].after_trade(swap.from_second, swap.from_first)
  @tills[swap.first] = first.without_round_trip(both_ways)
  @tills[swap.second] = second.without_round_trip(both_ways)
  @swaps[at] = Swap {
    ..swap,
    from_first: from_first.minus(both_ways),
    from_second: from_second.minus(both_ways),
  }
}

fn Till.without_round_trip(self, pieces: Cash) -> Till {
  claim result.drawer == @drawer and result.kept == @kept and result.banked == @banked
  claim every kind in Denomination.all {
    result.given.count(kind) == @given.count(kind) - pieces.count(kind)
      and result.received.count(kind) == @received.count(kind) - pieces.count(kind)
  }

  Till { ..self, given: @given.minus(pieces), received: @received.minus(pieces) }
}

fn Till.after_trade(self, given: Cash, received: Cash) -> Till {
  Till {
    ..self,
    given: @given.plus(given),
    received: @received.plus(received),
    kept: @kept.minus(given).plus(received),
  }
}

// Moves pieces from a drawer to the deposit.
pub fn Settlement.bank(edit self, at: Size, pieces: Cash) {
  proved require at < @tills.size and @tills[at].kept.contains(pieces)
  claim @tills.size == (old @tills).size and @swaps == old @swaps
  claim @tills[at].given == (old @tills)[at].given
  claim every other, till in @tills { other == at or till == (old @tills)[other] }
  claim every kind: Denomination {
    @tills[at].kept.count(kind) == (old @tills)[at].kept.count(kind) - pieces.count(kind)
      and @tills[at].banked.count(kind) == (old @tills)[at].banked.count(kind) + pieces.count(kind)
  }

  till = @tills[at]
  @tills[at] = Till { ..till, banked: till.banked.plus(pieces), kept: till.kept.minus(pieces) }
}

// The drawers' part of the deposit.
pub fn Settlement.banked(self) -> Cash {
  claim every kind: Denomination {
    result.count(kind) == @tills.sum(till => till.banked.count(kind))
  }

  var banked = Cash {}
  for till in @tills { banked = banked.plus(till.banked) }
  banked
}

// What a file holds. The moves are made again as it's read, so an edited file can't break a rule.
pub data Moves { drawers: List<Drawer>, swaps: List<Swap>, banked: List<Cash> }

pub Moves is Json {
  version = 2
  fn upgrade(take old: MovesV1) -> Moves { old.numbered() }
}

pub Settlement is StandIn {
  rejection = "must have only equal swaps, and move only pieces that are there"

  fn stand_in(self) -> Moves {
    Moves { drawers: @drawers(), swaps: @swaps, banked: @tills.map(till => till.banked) }
  }

  fn from_stand_in(take moves: Moves) -> Settlement? {
    var settlement = Settlement.new(moves.drawers)
    for swap in moves.swaps {
      if not settlement.allows(swap) { return none }
      settlement.swap(swap)
    }

    if moves.banked.size != settlement.tills.size { return none }
    for at, pieces in moves.banked {
      if not settlement.tills[at].kept.contains(pieces) { return none }
      settlement.bank(at, pieces)
    }

    settlement
  }
}
