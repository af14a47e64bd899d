// Mexican coins and bills, and heaps of them.

pub type Pesos = Decimal(2)

// An amount that a customer could hand over.
pub type Payable = Pesos where 0 <= it <= 99_999.50 and it.units % 50 == 0

// From the smallest to the largest.
pub table Denomination | value: Pesos | is_coin: Bool | label: Str {
  coin_50c             | 0.50         | true          | "50c"
  coin_1               | 1.00         | true          | "$1"
  coin_2               | 2.00         | true          | "$2"
  coin_5               | 5.00         | true          | "$5"
  coin_10              | 10.00        | true          | "$10"
  coin_20              | 20.00        | true          | "$20 coin"
  bill_20              | 20.00        | false         | "$20 bill"
  bill_50              | 50.00        | false         | "$50"
  bill_100             | 100.00       | false         | "$100"
  bill_200             | 200.00       | false         | "$200"
  bill_500             | 500.00       | false         | "$500"
  bill_1000            | 1000.00      | false         | "$1,000"
}

// The limit is far above anything that can be entered. It keeps a heap's value from overflowing.
pub type Pieces = Int where 0 <= it <= 1_000_000_000_000

// How many pieces there are of each denomination.
pub data Cash { counts: [Pieces; 12] = [0; 12] }

pub fn Cash.count(self, kind: Denomination) -> Pieces { @counts[Int(kind)] }

pub fn Cash.set(edit self, kind: Denomination, count: Pieces) { @counts[Int(kind)] = count }

pub fn Cash.add(edit self, count: Pieces, kind: Denomination) { @set(kind, @count(kind) + count) }

pub fn Cash.of(pieces: [(Pieces, Denomination)]) -> Cash {
  var cash = Cash {}
  for (count, kind) in pieces { cash.add(count, kind) }
  cash
}

// A heap of one denomination.
pub fn Cash.only(count: Pieces, kind: Denomination) -> Cash {
  claim every other: Denomination {
    result.count(other) == if other == kind { count } else { 0 }
  }

  claim result.value().units == count * kind.value.units

  var cash = Cash {}
  cash.set(kind, count)
  cash
}

// The fewest pieces that make up an amount, with twenties as bills.
pub fn Cash.fewest_for(amount: Payable) -> Cash {
  claim result.value() == amount

  var cash = Cash {}, rest = amount.units
  for kind in reverse Denomination.all {
    cash.set(kind, rest / kind.value.units)
    rest %= kind.value.units
  }

  cash
}

pub fn Cash.is_empty(self) -> Bool { self == Cash {} }

pub fn Cash.value(self) -> Pesos {
  // The face values are written out again, so that a slip in the table can't go unnoticed.
  claim result.units
    == 50 * @counts[0] + 100 * (
      @counts[1] + 2 * @counts[2] + 5 * @counts[3] + 10 * @counts[4] + 20 * @counts[5]
        + 20 * @counts[6] + 50 * @counts[7] + 100 * @counts[8] + 200 * @counts[9]
        + 500 * @counts[10] + 1000 * @counts[11]
    )

  Denomination.all.sum(kind => kind.value * @count(kind))
}

pub fn Cash.contains(self, part: Cash) -> Bool {
  claim result == every kind: Denomination { part.count(kind) <= @count(kind) }

  Denomination.all.all(kind => part.count(kind) <= @count(kind))
}

pub fn Cash.plus(self, other: Cash) -> Cash {
  claim every kind: Denomination { result.count(kind) == @count(kind) + other.count(kind) }
  claim result.value() == @value() + other.value()

  var sum = self
  for kind in Denomination.all { sum.set(kind, @count(kind) + other.count(kind)) }
  sum
}

pub fn Cash.minus(self, part: Cash) -> Cash {
  require @contains(part)
  claim every kind: Denomination { result.count(kind) == @count(kind) - part.count(kind) }
  claim result.value() == @value() - part.value()

  @beyond(part)
}

// The pieces that are left once as much of `other` as possible has been set aside.
pub fn Cash.beyond(self, other: Cash) -> Cash {
  claim every kind: Denomination {
    result.count(kind) == max(@count(kind) - other.count(kind), 0)
  }

  var rest = self
  for kind in Denomination.all { rest.set(kind, max(@count(kind) - other.count(kind), 0)) }
  rest
}

pub fn Cash.bills(self) -> Cash {
  claim every kind: Denomination {
    result.count(kind) == if kind.is_coin { 0 } else { @count(kind) }
  }

  var bills = self
  for kind in Denomination.all {
    if kind.is_coin { bills.set(kind, 0) }
  }

  bills
}

// No denomination is in both heaps.
pub spec fn share_nothing(one: Cash, other: Cash) -> Bool {
  every kind in Denomination.all { one.count(kind) == 0 or other.count(kind) == 0 }
}

// The pieces that both heaps have.
pub fn Cash.shared_with(self, other: Cash) -> Cash { @minus(@beyond(other)) }

// Returns pieces from this heap that are worth exactly `amount`, or none if there's no such set.
// It prefers large pieces.
pub fn Cash.pick(self, amount: Pesos) -> Cash? {
  claim if result is some(picked) { @contains(picked) and picked.value() == amount }

  if amount < 0 { none } else { @pick_from_smallest(Denomination.all.size, amount) }
}

// Picks from only the first `kinds` denominations.
fn Cash.pick_from_smallest(self, kinds: Size, amount: Pesos) -> Cash? {
  require kinds <= Denomination.all.size and amount >= 0
  claim if result is some(picked) {
    @contains(picked)
      and picked.value() == amount
      and every at in kinds..Denomination.all.size { picked.counts[at] == 0 }
  }

  if amount == 0 { return Cash {} }
  if kinds == 0 { return none }

  // Taking all that fit can be wrong, as with $60 from a $50 and three $20s. With these face
  // values, one fewer is the only other choice that has to be tried.
  kind = Denomination.all[kinds - 1]
  most = min(@count(kind), amount.units / kind.value.units)
  for count in reverse max(most - 1, 0)..=most {
    var picked = @pick_from_smallest(kinds - 1, amount - kind.value * count) else continue
    picked.set(kind, count)
    return picked
  }

  none
}

// As in "$1,250.50" or "-$20.00".
pub fn money(amount: Pesos) -> Text {
  sign = if amount < 0 { "-" } else { "" }
  "{sign}${amount.abs().text().with_commas()}"
}

// As in "+$60.00", "-$20.00" or "$0.00".
pub fn signed_money(amount: Pesos) -> Text {
  (if amount > 0 { "+" } else { "" }) + money(amount)
}
