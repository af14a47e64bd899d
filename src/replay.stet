// Estimates tomorrow's need for change, by replaying typical purchases.
import random
import ./cash { Cash, Payable, Pesos }
import ./drawer { Sales }

// The order of the customers matters, so this many different days are replayed.
pub const days_replayed = 20

pub type Price = Payable where it > 0
pub type Customers = Int where 1 <= it <= 999

// `customers` says how common this purchase is, compared with the others.
pub data Purchase { price: Price, paid: Price, customers: Customers } where price <= paid

pub type Purchases = List<Purchase> where it.size > 0

// A hundred customers of a neighborhood bakery, for the manager to adjust.
pub const usual_purchases: Purchases = [
  Purchase { price: 7.50, paid: 10, customers: 8 },
  Purchase { price: 12, paid: 12, customers: 7 },
  Purchase { price: 12, paid: 20, customers: 14 },
  Purchase { price: 17.50, paid: 20, customers: 7 },
  Purchase { price: 24, paid: 25, customers: 8 },
  Purchase { price: 24, paid: 50, customers: 15 },
  Purchase { price: 36, paid: 40, customers: 9 },
  Purchase { price: 38, paid: 100, customers: 12 },
  Purchase { price: 45, paid: 50, customers: 8 },
  Purchase { price: 63, paid: 200, customers: 6 },
  Purchase { price: 85, paid: 100, customers: 4 },
  Purchase { price: 129, paid: 500, customers: 2 },
]

pub fn Purchase.payment(self) -> Cash { Cash.fewest_for(@paid) }

pub fn Purchase.change(self) -> Cash {
  claim result.value() == @paid - @price

  Cash.fewest_for(@paid - @price)
}

// Returns the fewest pieces that a drawer can open with, and still give every customer the usual
// change on each of the replayed days.
pub fn change_needed(purchases: Purchases, sales: Sales) -> Cash {
  exchanges = purchases.map(purchase => (purchase.change(), purchase.payment()))
  var needed = Cash {}
  for day in 0..days_replayed {
    var held = needed
    for_each_customer(purchases, sales, day, at => {
      (change, payment) = exchanges[at]

      // Whatever is missing now should have been there from the start.
      needed = needed.plus(change.beyond(held))
      held = held.beyond(change).plus(payment)
    })
  }

  needed
}

// Passes on the position of each customer's purchase, until they've spent `sales`. A day always has
// the same customers, so the same table always gets the same plan.
pub fn for_each_customer(purchases: Purchases, sales: Sales, day: Int, serve: fn(Size)) {
  var crowd = List<Size>()
  for at, purchase in purchases { crowd.grow_by(purchase.customers, at) }

  var rng = random.new(day), sold = Pesos(0)
  while sold < sales {
    at = crowd[rng.below(crowd.size)]
    serve(at)
    sold += purchases[at].price
  }
}
