// One register's drawer at closing time.
import ./cash { Cash, Pesos }

// These limits are far above a day at one register, so they only catch slips of the keyboard.
pub const max_count = 9_999
pub type Sales = Pesos where 0 <= it <= 999_999.99
pub type Counted = Cash where it.counts.all(count => count <= max_count)

// This has to fit the change for the most customers that `Sales` allows, which is two million, at
// a little over $1,000 each.
pub type Opening = Pesos where 0 <= it <= 9_999_999_999.99

// What's painted on the register. It's never a position in a list, since a shop can have just
// Drawers 1 and 3. A parameter that takes one is called `number`. One that takes a position is
// called `at`, and a plan's methods that do end in `_at`.
pub type DrawerNumber = Int where it >= 1

pub fn drawer_name(number: DrawerNumber) -> Text { "Drawer {number}" }

// Whether each number is above those before it, so that no two are the same.
pub fn are_in_order(numbers: [DrawerNumber]) -> Bool {
  every at in 1..numbers.size { numbers[at - 1] < numbers[at] }
}

pub data Drawer {
  number: DrawerNumber,
  // What it held when the day began.
  opening: Opening,
  // The day's sales in cash.
  sales: Sales,
  // The sales that it should have change for tomorrow.
  sales_tomorrow: Sales,
  counted: Counted,
}

// How much is missing, given the net amount of its vouchers. It's negative if the drawer is over.
pub fn Drawer.shortage(self, from_vouchers: Pesos) -> Pesos {
  claim @counted.value().units + result.units == @opening.units + @sales.units + from_vouchers.units

  @opening + @sales + from_vouchers - @counted.value()
}

test "a drawer is short by what its opening cash and sales don't account for" {
  counted = Cash.of([(5, :bill_100), (3, :coin_50c)])
  drawer = Drawer { number: 1, opening: 200, sales: 320, sales_tomorrow: 0, counted }
  expect drawer.shortage(0) == 18.50
  expect Drawer { ..drawer, sales: 300 }.shortage(0) == -1.50
}
