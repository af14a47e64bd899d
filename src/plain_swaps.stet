// Finds the plain swaps that save rolls.
import ./cash { Cash, Denomination, Pieces }
import ./reserve { RollSizes, rolls_lacking }
import ./swaps { Trader }

// A buyer hands over bills of one denomination, and gets exactly their value from a seller, in
// pieces of one denomination of smaller value.
pub data PlainSwap { bills: Pieces, bill: Denomination, pieces: Pieces, piece: Denomination }
  where is_smaller_than_bill(piece, bill) and bills * bill.value.units == pieces * piece.value.units

fn is_smaller_than_bill(piece: Denomination, bill: Denomination) -> Bool {
  not bill.is_coin and piece.value < bill.value
}

pub fn PlainSwap.paid(self) -> Cash { Cash.only(@bills, @bill) }

pub fn PlainSwap.bought(self) -> Cash { Cash.only(@pieces, @piece) }

// The smallest swap of two denominations, such as two $50s for five $20s. Every other is a
// multiple.
fn smallest_swap(bill: Denomination, piece: Denomination) -> PlainSwap {
  bills = if bill.value.units % piece.value.units == 0 { 1 } else { 2 }
  PlainSwap { bills, bill, pieces: bills * bill.value.units / piece.value.units, piece }
}

fn PlainSwap.times(self, lots: Int) -> PlainSwap {
  PlainSwap { ..self, bills: @bills * lots, pieces: @pieces * lots }
}

// Two drawers, one of which may buy change from the other.
pub data Market { buyer: Trader, seller: Trader, rolls: RollSizes }

// Whether both sides of a swap are spare.
pub spec fn Market.allows(self, swap: PlainSwap) -> Bool {
  swap.bills <= @buyer.spare.count(swap.bill) and swap.pieces <= @seller.spare.count(swap.piece)
}

// How many rolls the two drawers lack between them.
fn Market.rolls_now(self) -> Int {
  rolls_lacking(@buyer.need, @buyer.held, @rolls)
    + rolls_lacking(@seller.need, @seller.held, @rolls)
}

fn Market.rolls_after(self, swap: PlainSwap) -> Int {
  rolls_lacking(@buyer.need, @buyer.held.minus(swap.paid()).plus(swap.bought()), @rolls)
    + rolls_lacking(@seller.need, @seller.held.minus(swap.bought()).plus(swap.paid()), @rolls)
}

// Returns the plain swap that saves the most rolls, or none if none saves any. Of those that save
// as many, it takes the fewest pieces, which leaves the small coins for a drawer that lacks them.
pub fn Market.best_swap(self) -> PlainSwap? {
  claim if result is some(swap) { @allows(swap) }

  var found = List<PlainSwap>()
  for bill in reverse Denomination.all {
    for piece in reverse Denomination.all {
      if not is_smaller_than_bill(piece, bill) { continue }
      if @best_multiple(smallest_swap(bill, piece)) is some(swap) { found.push(swap) }
    }
  }

  found.min_by(swap => (@rolls_after(swap), swap.pieces))
}

// Returns the least multiple of `lot` that saves as many rolls as any, or none if none saves any.
fn Market.best_multiple(self, lot: PlainSwap) -> PlainSwap? {
  claim if result is some(swap) { @allows(swap) }

  most = min(@buyer.spare.count(lot.bill) / lot.bills, @seller.spare.count(lot.piece) / lot.pieces)
  if most == 0 { return none }

  // Only spare pieces are handed over, so a larger swap never leaves more rolls to order.
  fewest_rolls = @rolls_after(lot.times(most))
  if fewest_rolls >= @rolls_now() { return none }

  var too_few = 0, enough = most
  while enough - too_few > 1 {
    lots = (too_few + enough) / 2
    if @rolls_after(lot.times(lots)) == fewest_rolls { enough = lots } else { too_few = lots }
  }

  lot.times(enough)
}
