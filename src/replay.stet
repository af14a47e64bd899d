// Estimates tomorrow's need for change, by replaying typical purchases.
import random
import ./cash { Cash, Denomination, Payable, Pesos }
import ./drawer { Sales }

// The order of the customers matters, so this many different days are replayed.
pub const days_replayed = 20

pub type Price = Payable where it > 0
pub type Customers = Int where 1 <= it <= 999

// `customers` says how common this purchase is, compared with the others.
pub data Purchase { price: Price, paid: Price, customers: Customers } where price <= paid

pub type Purchases = List<Purchase> where it.size > 0

// A hundred customers of a neighborhood bakery, for the manager to adjust.
pub const usual_purchases: Purchases = [
  Purchase { price: 7.50, paid: 10, customers: 8 },
  Purchase { price: 12, paid: 12, customers: 7 },
  Purchase { price: 12, paid: 20, customers: 14 },
  Purchase { price: 17.50, paid: 20, customers: 7 },
  Purchase { price: 24, paid: 25, customers: 8 },
  Purchase { price: 24, paid: 50, customers: 15 },
  Purchase { price: 36, paid: 40, customers: 9 },
  Purchase { price: 38, paid: 100, customers: 12 },
  Purchase { price: 45, paid: 50, customers: 8 },
  Purchase { price: 63, paid: 200, customers: 6 },
  Purchase { price: 85, paid: 100, customers: 4 },
  Purchase { price: 129, paid: 500, customers: 2 },
]

pub fn Purchase.payment(self) -> Cash {
  claim result.value() == @paid

  Cash.fewest_for(@paid)
}

pub fn Purchase.change(self) -> Cash {
  claim result.value() == @paid - @price

  Cash.fewest_for(@paid - @price)
}

// The pieces that change hands in a purchase.
data Exchange { change: Cash, payment: Cash }

fn exchanges_for(purchases: Purchases) -> List<Exchange> {
  claim result.size == purchases.size and every at, purchase in purchases {
    result[at].change == purchase.change() and result[at].payment == purchase.payment()
  }

  purchases.map(purchase => Exchange { change: purchase.change(), payment: purchase.payment() })
}

// How many more pieces of one kind these customers take away than they bring.
spec fn net_taken(kind: Denomination, exchanges: [Exchange], customers: [Size]) -> Int {
  customers.sum(at => if at < exchanges.size {
    exchanges[at].change.count(kind) - exchanges[at].payment.count(kind)
  } else {
    0
  })
}

// Whether each customer's change is in the drawer, from its opening cash or from earlier customers.
spec fn serves(opening: Cash, exchanges: [Exchange], customers: [Size]) -> Bool {
  every turn, at in customers {
    at < exchanges.size and every kind in Denomination.all {
      exchanges[at].change.count(kind)
        <= opening.count(kind) - net_taken(kind, exchanges, customers[..turn])
    }
  }
}

// That holds on each of the first `days` days.
spec fn serves_days(opening: Cash, purchases: Purchases, sales: Sales, days: Int) -> Bool {
  if exchanges_for(purchases) returns exchanges {
    every day in 0..days {
      if customers_on(purchases, sales, day) returns customers {
        serves(opening, exchanges, customers)
      }
    }
  }
}

// Returns the fewest pieces that a drawer can open with, and still give every customer the usual
// change on each of the replayed days.
pub fn change_needed(purchases: Purchases, sales: Sales) -> Cash {
  claim serves_days(result, purchases, sales, days_replayed)
  claim every other: Cash {
    if serves_days(other, purchases, sales, days_replayed) { other.contains(result) }
  }

  exchanges = exchanges_for(purchases)
  var needed = Cash {}
  for day in 0..days_replayed {
    // Pieces are only ever added, so the earlier days are still served.
    invariant serves_days(needed, purchases, sales, day)
    invariant every other: Cash {
      if serves_days(other, purchases, sales, days_replayed) { other.contains(needed) }
    }

    needed = topped_up(needed, exchanges, customers_on(purchases, sales, day))
  }

  needed
}

// Adds to `opening` just the pieces that one day's customers would find missing.
fn topped_up(opening: Cash, exchanges: [Exchange], customers: [Size]) -> Cash {
  claim result.contains(opening) and serves(result, exchanges, customers)
  claim every other: Cash {
    if other.contains(opening) and serves(other, exchanges, customers) { other.contains(result) }
  }

  var needed = opening, held = opening
  for turn, at in customers {
    invariant every kind in Denomination.all {
      held.count(kind) == needed.count(kind) - net_taken(kind, exchanges, customers[..turn])
    }

    invariant needed.contains(opening) and serves(needed, exchanges, customers[..turn])
    invariant every other: Cash {
      if other.contains(opening) and serves(other, exchanges, customers) { other.contains(needed) }
    }

    // Whatever is missing now should have been there from the start.
    exchange = exchanges[at]
    needed = needed.plus(exchange.change.beyond(held))
    held = held.beyond(exchange.change).plus(exchange.payment)
  }

  needed
}

// The position of each customer's purchase, until they've spent `sales`. A day always has the same
// customers, so the same table always gets the same plan.
pub fn customers_on(purchases: Purchases, sales: Sales, day: Int) -> List<Size> {
  claim spent(purchases, result) >= sales.units
  claim result.is_empty() or spent(purchases, result[..result.size - 1]) < sales.units

  var crowd = List<Size>()
  for at, purchase in purchases { crowd.grow_by(purchase.customers, at) }

  var rng = random.new(day), sold = Pesos(0), customers = List<Size>()
  while sold < sales {
    invariant sold.units == spent(purchases, customers)

    at = crowd[rng.below(crowd.size)]
    customers.push(at)
    sold += purchases[at].price
  }

  customers
}

// In centavos.
spec fn spent(purchases: [Purchase], customers: [Size]) -> Int {
  customers.sum(at => if at < purchases.size { purchases[at].price.units } else { 0 })
}
