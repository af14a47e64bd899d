type Few = Int where 0 <= it <= 5

fn heap(counts: [Few; 12]) -> Cash {
  var cash = Cash {}
  for kind in Denomination.all { cash.set(kind, counts[Int(kind)]) }
  cash
}

// Says for each multiple of 50 centavos whether some of the pieces add up to it.
fn reachable_amounts(cash: Cash) -> List<Bool> {
  var reachable = List.filled(cash.value().units / 50 + 1, false)
  reachable[0] = true
  for kind in Denomination.all {
    step = kind.value.units / 50
    for _ in 0..cash.count(kind) {
      for at in reverse step..reachable.size {
        if reachable[at - step] { reachable[at] = true }
      }
    }
  }

  reachable
}

expect Cash.of([(3, :coin_50c), (1, :coin_20), (2, :bill_20), (1, :bill_1000)]).value() == 1061.50

expect Cash.fewest_for(74.50)
  == Cash.of([(1, :bill_50), (1, :bill_20), (2, :coin_2), (1, :coin_50c)])

expect money(1250.50) == "$1,250.50" and money(-20) == "-$20.00" and money(0) == "$0.00"

test "picking prefers large pieces, but backs off when they don't add up" {
  cash = Cash.of([(1, :bill_50), (5, :bill_20)])
  expect cash.pick(70) == Cash.of([(1, :bill_50), (1, :bill_20)])
  expect cash.pick(60) == Cash.of([(3, :bill_20)])
  expect cash.pick(each(30, 170, 20.10, -20)) is none
}

test "an amount is picked whenever some of the pieces add up to it" (counts: [Few; 12], start: u8) {
  cash = heap(counts)
  reachable = reachable_amounts(cash)
  for at in Int(start)..reachable.size by 251 {
    expect (cash.pick(Pesos.units(at * 50)) is not none) == reachable[at]
  }
}

test "change is given in the fewest pieces, with twenties as bills" {
  // The fewest pieces for each multiple of 50 centavos, found by trying every last piece.
  var fewest: List<Int> = [0]
  for halves in 1..=4_000 {
    steps = Denomination.all.map(kind => kind.value.units / 50).filter(step => step <= halves)
    fewest.push(1 + (steps.map(step => fewest[halves - step]).min() else panic("50c fits")))

    cash = Cash.fewest_for(Pesos.units(50 * halves))
    expect cash.counts.sum() == fewest[halves] and cash.count(:coin_20) == 0
  }
}
