// Turns a drawer's need for change into what it keeps, what it banks and what is ordered for it.
import ./cash { Cash, Denomination, Pieces }

part proofs/reserve

pub type Coin = Denomination where it.is_coin
pub type RollSize = Int where 1 <= it <= 999

// How many coins the bank puts in a roll, from the 50c to the $20.
pub data RollSizes { sizes: [RollSize; 6] = [50, 50, 50, 40, 25, 20] }

pub fn RollSizes.of(self, coin: Coin) -> RollSize { @sizes[Int(coin)] }

// How many rolls the coins of one kind in an order come to.
pub fn RollSizes.count_in(self, order: Cash, coin: Coin) -> Int { order.count(coin) / @of(coin) }

pub fn RollSizes.total_in(self, order: Cash) -> Int {
  Denomination.all.sum(kind => if kind.is_coin { @count_in(order, kind) } else { 0 })
}

pub fn RollSizes.can_supply(self, order: Cash) -> Bool {
  claim result == is_whole_rolls(order, self)

  order.bills().is_empty()
    and Denomination.all.all(kind => not kind.is_coin or order.count(kind) % @of(kind) == 0)
}

pub fn RollSizes.set(edit self, coin: Coin, size: RollSize) { @sizes[Int(coin)] = size }

// The value of the pieces that are no larger than `largest`.
spec fn value_up_to(cash: Cash, largest: Denomination) -> Int {
  Denomination.all.sum(kind => {
    if Int(kind) <= Int(largest) { kind.value.units * cash.count(kind) } else { 0 }
  })
}

// Whether the two heaps together hold every coin in `need`, and every bill or its value in smaller
// pieces.
pub spec fn covers(kept: Cash, ordered: Cash, need: Cash) -> Bool {
  every kind in Denomination.all {
    value_up_to(kept, kind) + value_up_to(ordered, kind) >= value_up_to(need, kind)
      and (not kind.is_coin or kept.count(kind) + ordered.count(kind) >= need.count(kind))
  }
}

pub spec fn is_whole_rolls(order: Cash, rolls: RollSizes) -> Bool {
  every kind in Denomination.all {
    if kind.is_coin { order.count(kind) % rolls.of(kind) == 0 } else { order.count(kind) == 0 }
  }
}

// How many pieces of one kind a drawer has a use for: those that it needs, and those that stand in
// for the larger bills that it's missing.
pub spec fn wanted(kind: Denomination, need: Cash, held: Cash) -> Int {
  missing_1000 = max(need.count(:bill_1000) - held.count(:bill_1000), 0)
  missing_500 = max(need.count(:bill_500) + 2 * missing_1000 - held.count(:bill_500), 0)
  missing_200 = max(need.count(:bill_200) + 2 * missing_500 - held.count(:bill_200), 0)
  extra_100 = missing_500 + 2 * missing_200
  missing_100 = max(need.count(:bill_100) + extra_100 - held.count(:bill_100), 0)
  missing_50 = max(need.count(:bill_50) + 2 * missing_100 - held.count(:bill_50), 0)
  missing_20 = max(need.count(:bill_20) + 2 * missing_50 - held.count(:bill_20), 0)
  need.count(kind) + match kind {
    :bill_500 => 2 * missing_1000
    :bill_200 => 2 * missing_500
    :bill_100 => extra_100
    :bill_50 => 2 * missing_100
    :bill_20 => 2 * missing_50
    :coin_20 => missing_20
    :coin_10 => missing_50
    else => 0
  }
}

// How many of those it doesn't have.
pub spec fn lacking(kind: Denomination, need: Cash, held: Cash) -> Int {
  max(wanted(kind, need, held) - held.count(kind), 0)
}

pub spec fn gave_only_spare(need: Cash, now: Cash, before: Cash) -> Bool {
  every kind in Denomination.all {
    now.count(kind) >= min(before.count(kind), wanted(kind, need, before))
  }
}

pub spec fn lacks_no_more(need: Cash, now: Cash, before: Cash) -> Bool {
  every kind in Denomination.all { lacking(kind, need, now) <= lacking(kind, need, before) }
}

// The fewest rolls that give a drawer every coin that it has a use for.
pub spec fn rolls_short(need: Cash, held: Cash, rolls: RollSizes) -> Int {
  Denomination.all.sum(kind => if kind.is_coin {
    lacking(kind, need, held).ceil_div(rolls.of(kind))
  } else {
    0
  })
}

// With the order, the drawer has every coin that it has a use for. With one roll fewer, it
// wouldn't.
pub spec fn is_just_enough(order: Cash, kept: Cash, need: Cash, rolls: RollSizes) -> Bool {
  every kind in Denomination.all {
    if kind.is_coin {
      surplus = kept.count(kind) + order.count(kind) - wanted(kind, need, kept)
      surplus >= 0 and (order.count(kind) == 0 or surplus < rolls.of(kind))
    }
  }
}

// What a drawer should open with, if it can get only the bills in `available`. Bills can't be
// ordered, so each that's missing is made up of the next smaller pieces, down to coins.
pub fn reserve_for(need: Cash, available: Cash) -> Cash {
  claim result.value() == need.value() and covers(result, Cash {}, need)
  claim every kind: Denomination {
    result.count(kind) >= min(need.count(kind), available.count(kind))
      and (kind.is_coin or result.count(kind) <= available.count(kind))
  }

  claim every kind in Denomination.all {
    result.count(kind)
      == if kind.is_coin {
        wanted(kind, need, available)
      } else {
        min(wanted(kind, need, available), available.count(kind))
      }
  }

  var reserve = need
  missing_1000 = drop_missing(edit reserve, :bill_1000, available)
  reserve.add(2 * missing_1000, :bill_500)
  missing_500 = drop_missing(edit reserve, :bill_500, available)
  reserve.add(2 * missing_500, :bill_200)
  reserve.add(missing_500, :bill_100)
  missing_200 = drop_missing(edit reserve, :bill_200, available)
  reserve.add(2 * missing_200, :bill_100)
  missing_100 = drop_missing(edit reserve, :bill_100, available)
  reserve.add(2 * missing_100, :bill_50)
  missing_50 = drop_missing(edit reserve, :bill_50, available)
  reserve.add(2 * missing_50, :bill_20)
  reserve.add(missing_50, :coin_10)
  missing_20 = drop_missing(edit reserve, :bill_20, available)
  reserve.add(missing_20, :coin_20)
  reserve
}

// Lowers the count of a bill to what's available, and returns by how much.
fn drop_missing(edit reserve: Cash, bill: Denomination, available: Cash) -> Pieces {
  missing = max(reserve.count(bill) - available.count(bill), 0)
  reserve.set(bill, reserve.count(bill) - missing)
  missing
}

// The pieces that a drawer can do without tomorrow.
pub fn spare(need: Cash, held: Cash) -> Cash {
  claim every kind: Denomination {
    result.count(kind) <= max(held.count(kind) - need.count(kind), 0)
  }

  claim every kind in Denomination.all {
    result.count(kind) == max(held.count(kind) - wanted(kind, need, held), 0)
  }

  // What it holds back is never worth more than the change that it needs.
  claim held.value() - result.value() <= need.value()

  held.beyond(reserve_for(need, held))
}

// Coins are precious, so only spare bills go to the bank.
pub fn to_bank(need: Cash, held: Cash) -> Cash {
  claim every kind: Denomination {
    result.count(kind) <= if kind.is_coin { 0 } else { max(held.count(kind) - need.count(kind), 0) }
  }

  claim every kind in Denomination.all {
    kind.is_coin or result.count(kind) == max(held.count(kind) - wanted(kind, need, held), 0)
  }

  // The bills that stay overnight are never worth more than the change that's needed.
  claim held.bills().value() - result.value() <= need.value()

  spare(need, held).bills()
}

// The coins to order for a drawer that keeps `kept`.
pub fn to_order(need: Cash, kept: Cash, rolls: RollSizes) -> Cash {
  claim covers(kept, result, need)

  claim is_whole_rolls(result, rolls) and is_just_enough(result, kept, need, rolls)
  claim every kind in Denomination.all {
    if kind.is_coin {
      rolls.count_in(result, kind) == lacking(kind, need, kept).ceil_div(rolls.of(kind))
    }
  }

  reserve = reserve_for(need, kept)
  order = in_whole_rolls(reserve.beyond(kept), rolls)
  prove every kind in Denomination.all {
    kept.count(kind) + order.count(kind) >= reserve.count(kind)
  }

  order
}

// How many rolls a drawer would need ordered. Banking its spare bills makes no difference to that.
pub fn rolls_lacking(need: Cash, held: Cash, rolls: RollSizes) -> Int {
  claim result == rolls_short(need, held, rolls)

  rolls.total_in(to_order(need, held, rolls))
}

fn in_whole_rolls(coins: Cash, rolls: RollSizes) -> Cash {
  claim every kind: Denomination {
    result.count(kind) == if kind.is_coin { coins.count(kind).round_up(rolls.of(kind)) } else { 0 }
  }

  var order = Cash {}
  for kind in Denomination.all {
    if kind.is_coin { order.set(kind, coins.count(kind).round_up(rolls.of(kind))) }
  }

  order
}
