// Finds the plain swaps that save rolls.
import ./cash { Cash, Denomination, Pieces }
import ./reserve {
  RollSizes, lacks_no_more_pieces, lacks_no_more_rolls, rolls_lacking, rolls_short, spare,
}
import ./swaps { Trader }

part proofs/plain_swaps

// A buyer hands over bills of one denomination, and gets exactly their value from a seller, in
// pieces of one denomination of smaller value.
pub data PlainSwap { bills: Pieces, bill: Denomination, pieces: Pieces, piece: Denomination }
  where is_smaller_than_bill(piece, bill) and bills * bill.value.units == pieces * piece.value.units

fn is_smaller_than_bill(piece: Denomination, bill: Denomination) -> Bool {
  not bill.is_coin and piece.value < bill.value
}

pub fn PlainSwap.paid(self) -> Cash { Cash.only(@bills, @bill) }

pub fn PlainSwap.bought(self) -> Cash { Cash.only(@pieces, @piece) }

// The smallest swap of two denominations, such as two $50s for five $20s. Every other is a
// multiple.
fn smallest_swap(bill: Denomination, piece: Denomination) -> PlainSwap {
  bills = if bill.value.units % piece.value.units == 0 { 1 } else { 2 }
  PlainSwap { bills, bill, pieces: bills * bill.value.units / piece.value.units, piece }
}

fn PlainSwap.times(self, lots: Int) -> PlainSwap {
  PlainSwap { ..self, bills: @bills * lots, pieces: @pieces * lots }
}

// Two drawers, one of which may buy change from the other.
pub data Market { buyer: Trader, seller: Trader, rolls: RollSizes }

// Whether both sides of a swap are spare.
pub spec fn Market.allows(self, swap: PlainSwap) -> Bool {
  swap.bills <= @buyer.spare.count(swap.bill) and swap.pieces <= @seller.spare.count(swap.piece)
}

// Whether it offers only pieces that it can do without.
pub spec fn can_spare(trader: Trader) -> Bool {
  spare(trader.need, trader.held) returns _ and every kind in Denomination.all {
    trader.spare.count(kind) <= spare(trader.need, trader.held).count(kind)
  }
}

pub spec fn Market.saves_a_roll(self, swap: PlainSwap) -> Bool {
  @allows(swap)
    and @rolls_after(swap) returns _
    and @rolls_now() returns _
    and @rolls_after(swap) < @rolls_now()
}

// How many rolls the two drawers lack between them.
fn Market.rolls_now(self) -> Int {
  rolls_lacking(@buyer.need, @buyer.held, @rolls)
    + rolls_lacking(@seller.need, @seller.held, @rolls)
}

fn Market.rolls_after(self, swap: PlainSwap) -> Int {
  rolls_left(@buyer, swap.paid(), swap.bought(), @rolls)
    + rolls_left(@seller, swap.bought(), swap.paid(), @rolls)
}

fn rolls_left(trader: Trader, given: Cash, received: Cash, rolls: RollSizes) -> Int {
  rolls_lacking(trader.need, trader.held.minus(given).plus(received), rolls)
}

// Returns the plain swap that saves the most rolls, or none if none saves any. Of those that save
// as many, it takes the fewest pieces, which leaves the small coins for a drawer that lacks them.
pub fn Market.best_swap(self) -> PlainSwap? {
  proved require can_spare(@buyer) and can_spare(@seller)
  claim if result is some(swap) { @allows(swap) and @saves_a_roll(swap) }
  claim if result is none {
    every swap: PlainSwap { not @saves_a_roll(swap) }
  }

  var found = List<PlainSwap>()
  for bill_at, bill in reverse Denomination.all {
    invariant if found.is_empty() {
      every swap: PlainSwap { Int(swap.bill) < bill_at or not @saves_a_roll(swap) }
    }

    for piece_at, piece in reverse Denomination.all {
      invariant if found.is_empty() {
        every swap: PlainSwap {
          Int(swap.bill) < bill_at
            or (swap.bill == bill and Int(swap.piece) < piece_at)
            or not @saves_a_roll(swap)
        }
      }

      if not is_smaller_than_bill(piece, bill) { continue }
      if @best_swap_of(bill, piece) is some(swap) { found.push(swap) }
    }
  }

  found.min_by(swap => (@rolls_after(swap), swap.pieces))
}

// Returns the smallest swap of two denominations that saves as many rolls as any, or none if none
// saves any.
fn Market.best_swap_of(self, bill: Denomination, piece: Denomination) -> PlainSwap? {
  proved require can_spare(@buyer) and can_spare(@seller) and is_smaller_than_bill(piece, bill)
  claim if result is some(swap) { @allows(swap) and @saves_a_roll(swap) }
  claim if result is none {
    every swap: PlainSwap {
      swap.bill != bill or swap.piece != piece or not @saves_a_roll(swap)
    }
  }

  lot = smallest_swap(bill, piece)
  most = min(@buyer.spare.count(bill) / lot.bills, @seller.spare.count(piece) / lot.pieces)
  prove every swap: PlainSwap {
    if swap.bill == bill and swap.piece == piece and @allows(swap) {
      swap.bills <= most * lot.bills and swap.pieces <= most * lot.pieces
    }
  }

  if most == 0 { return none }

  // Only spare pieces are handed over, so a larger swap never leaves more rolls to order.
  largest = lot.times(most)
  fewest_rolls = @rolls_after(largest)
  prove every swap: PlainSwap {
    if swap.bill == bill and swap.piece == piece and @saves_a_roll(swap) {
      fewest_rolls <= @rolls_after(swap)
    }
  } by {
    larger_is_no_worse(self, swap, largest)
  }

  if fewest_rolls >= @rolls_now() { return none }

  var too_few = 0, enough = most
  while enough - too_few > 1 {
    invariant @saves_a_roll(lot.times(enough))

    lots = (too_few + enough) / 2
    if @rolls_after(lot.times(lots)) == fewest_rolls { enough = lots } else { too_few = lots }
  }

  lot.times(enough)
}
