// Finds the swap that two drawers should make.
import ./cash { Cash, Denomination, Pesos, share_nothing }
import ./reserve { reserve_for }

// A drawer as the search sees it. It may only hand over pieces from `spare`.
pub data Trader { need: Cash, held: Cash, spare: Cash }

// Returns what each drawer hands to the other, or none if they can't help each other.
//
// Each gives what the other lacks, and the one that gets more pays the difference.
pub fn find_swap(first: Trader, second: Trader) -> (Cash, Cash)? {
  claim if result is some((from_first, from_second)) {
    is_fair(from_first, first.spare, from_second, second.spare)
      and share_nothing(from_first, from_second)
  }

  to_first = first.wants_from(second)
  to_second = second.wants_from(first)
  if to_first.value() >= to_second.value() {
    trade(to_second, first.spare, to_first, second.spare)
  } else {
    (from_second, from_first) = try trade(to_first, second.spare, to_second, first.spare)
    (from_first, from_second)
  }
}

// Both sides are worth the same, and each comes out of its own drawer's spare pieces.
pub spec fn is_fair(one: Cash, one_spare: Cash, other: Cash, other_spare: Cash) -> Bool {
  one.value() == other.value() and one_spare.contains(one) and other_spare.contains(other)
}

fn Trader.wants_from(self, other: Trader) -> Cash {
  claim other.spare.contains(result)

  reserve_for(@need, @held.plus(other.spare)).beyond(@held).shared_with(other.spare)
}

// The buyer wants `goods`, and has `offered` that the seller wants, which is worth no more. If it
// can't pay for all of the goods, it leaves some out.
fn trade(offered: Cash, buyer_spare: Cash, goods: Cash, seller_spare: Cash) -> (Cash, Cash)? {
  require buyer_spare.contains(offered) and seller_spare.contains(goods)
  claim if result is some((from_buyer, from_seller)) {
    is_fair(from_buyer, buyer_spare, from_seller, seller_spare)
      and share_nothing(from_buyer, from_seller)
  }

  purse = buyer_spare.minus(offered)
  difference = goods.value() - offered.value()
  for owed in round_amounts_within(min(difference, purse.value())) {
    // `pick` prefers large pieces, so the precious small ones are the last to be left out.
    left_out = goods.pick(difference - owed) else continue
    bought = goods.minus(left_out)
    if bought.is_empty() { continue }

    // Paying in bills leaves the buyer's spare coins for a drawer that lacks them.
    float = seller_spare.minus(bought)
    (payment, change) = pay(owed, purse.bills(), float) else pay(owed, purse, float) else continue
    from_buyer = offered.plus(payment)
    from_seller = bought.plus(change)
    both_ways = from_buyer.shared_with(from_seller)
    return (from_buyer.minus(both_ways), from_seller.minus(both_ways))
  }

  none
}

// `most` rounded down to each denomination, and 0, from the largest to the smallest.
fn round_amounts_within(most: Pesos) -> List<Pesos> {
  var amounts = Denomination.all.map(kind => most - most % kind.value) + [Pesos(0)]
  amounts.sort_by(amount => -amount.units)
  amounts.dedup()
  amounts
}

// Returns a payment from `purse`, and the change that's due from `float`.
fn pay(owed: Pesos, purse: Cash, float: Cash) -> (Cash, Cash)? {
  claim if result is some((payment, change)) {
    purse.contains(payment) and float.contains(change) and payment.value() - change.value() == owed
  }

  for kind in Denomination.all {
    paid = Pesos.units(owed.units.round_up(kind.value.units))
    if purse.pick(paid) is some(payment) and float.pick(paid - owed) is some(change) {
      return (payment, change)
    }
  }

  none
}
