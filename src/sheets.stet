// What each of the program's tables holds.
import unicode
import ./book { Book, Entry }
import ./cash { Cash, Denomination, Pesos, money, signed_money }
import ./drawer { drawer_name }
import ./field { Field }
import ./plan { Plan }
import ./replay { Purchase }
import ./reserve { RollSizes }
import ./sheet { Cell, Row, Sheet }
import ./slips { Slip, closing_name, describe_shortage, slip_width }
import ./voucher { Part, Voucher, in_safe, net }

// A column of a sheet, which has a cell for each label.
data Column { title: Text, cells: List<Cell> }

fn from_columns(labels: [Text], columns: [Column]) -> Sheet {
  Sheet {
    titles: columns.map(column => column.title),
    rows: List.filled_by(labels.size, at => {
      Row { label: labels[at], cells: columns.map(column => column.cells[at]) }
    }),
  }
}

// Money is counted from the largest bill down.
const kinds: List<Denomination> = Denomination.all.reversed()

fn kind_labels() -> List<Text> { kinds.map(kind => Text(kind.label)) }

fn count_cell(count: Int, field: Field? = none) -> Cell {
  if count == 0 { return Cell { text: "·", tone: :faint, field } }
  Cell { text: count.with_commas(), field }
}

fn total_cell(amount: Pesos) -> Cell { Cell { text: money(amount), tone: :strong } }

fn net_cell(amount: Pesos) -> Cell {
  Cell { text: signed_money(amount), tone: if amount == 0 { :faint } else { :plain } }
}

fn shortage_cell(shortage: Pesos?) -> Cell {
  amount = shortage else return Cell { text: "" }
  Cell {
    text: describe_shortage(amount),
    tone: if amount > 0 { :bad } else if amount < 0 { :notable } else { :good },
  }
}

pub fn count_sheet(book: Book) -> Sheet {
  labels = ["Opened with"]
    + kind_labels()
    + ["Counted", "Cash sales", "Vouchers", "Result", "Sales tomorrow"]
  nets = book.entries.map(entry => net(book.vouchers, entry.number))
  columns = List.filled_by(book.entries.size, at => entry_column(at, book.entries[at], nets[at]))
  from_columns(labels, columns + [all_entries_column(book.entries, nets.sum())])
}

fn entry_column(at: Size, entry: Entry, from_vouchers: Pesos) -> Column {
  sales = match entry.sales {
    some(amount) => Cell { text: money(amount), field: :sales(at) }
    none => Cell { text: "not entered", tone: :notable, field: :sales(at) }
  }

  sales_tomorrow = match entry.sales_tomorrow {
    some(amount) => Cell { text: money(amount), field: :sales_tomorrow(at) }
    none => Cell { text: "same as today", tone: :faint, field: :sales_tomorrow(at) }
  }

  shortage = entry.completed().map(drawer => drawer.shortage(from_vouchers))
  Column {
    title: drawer_name(entry.number),
    cells: [Cell { text: money(entry.opening), field: :opening(at) }]
      + kinds.map(kind => count_cell(entry.counted.count(kind), :pieces(at, kind)))
      + [
        total_cell(entry.counted.value()),
        sales,
        net_cell(from_vouchers),
        shortage_cell(shortage),
        sales_tomorrow,
      ],
  }
}

// There's no overall result, since one drawer's surplus would hide another's shortage.
fn all_entries_column(entries: [Entry], from_vouchers: Pesos) -> Column {
  Column {
    title: "All",
    cells: [total_cell(entries.sum(entry => entry.opening))]
      + kinds.map(kind => count_cell(entries.sum(entry => entry.counted.count(kind))))
      + [
        total_cell(entries.sum(entry => entry.counted.value())),
        total_cell(entries.filter_map(entry => entry.sales).sum()),
        Cell { ..net_cell(from_vouchers), tone: :strong },
        Cell { text: "" },
        Cell { text: "" },
      ],
  }
}

pub fn vouchers_sheet(vouchers: [Voucher]) -> Sheet {
  Sheet {
    titles: Part.all.map(part => Text(part.title)),
    rows: List.filled_by(vouchers.size, at => Row {
      label: "{at + 1}",
      cells: Part.all.map(part => voucher_cell(at, vouchers[at], part)),
    }),
    is_filled_by_rows: true,
    is_compact: true,
    text_column: Int(Part.note),
  }
}

fn voucher_cell(at: Size, voucher: Voucher, part: Part) -> Cell {
  if not voucher.kind.has(part) {
    is_worked_out = part == :amount and voucher.is_finished()
    return Cell {
      text: if is_worked_out { money(voucher.sealed().value()) } else { "" },
      tone: :faint,
    }
  }

  entered: Text? = match part {
    :kind => Text(voucher.kind.label)
    :drawer => "{voucher.drawer}"
    :to => voucher.to.map(to => "{to}")
    :bills => voucher.bills.map(count => count.with_commas())
    :bill => voucher.bill.map(bill => Text(bill.label))
    :amount => voucher.amount.map(amount => money(amount))
    :note => voucher.note
  }

  field = Field.voucher(at, part)
  text = entered else return Cell { text: "?", tone: :bad, field }
  Cell { text, field }
}

pub fn purchases_sheet(purchases: [Purchase]) -> Sheet {
  Sheet {
    titles: ["Price", "Paid with", "Customers", "Change"],
    rows: List.filled_by(purchases.size, at => purchase_row(at, purchases[at])),
    is_filled_by_rows: true,
  }
}

fn purchase_row(at: Size, purchase: Purchase) -> Row {
  Row {
    label: "Purchase {at + 1}",
    cells: [
      Cell { text: money(purchase.price), field: :price(at) },
      Cell { text: money(purchase.paid), field: :paid(at) },
      count_cell(purchase.customers, :customers(at)),
      Cell { text: money(purchase.change().value()), tone: :faint },
    ],
  }
}

pub fn change_sheet(plan: Plan) -> Sheet {
  columns = List.filled_by(plan.needs.size, at => {
    drawer = plan.settlement.tills[at].drawer
    need = plan.needs[at]
    Column {
      title: drawer_name(drawer.number),
      cells: kinds.map(kind => supply_cell(drawer.counted.count(kind), need.count(kind)))
        + [total_cell(need.value()), total_cell(drawer.sales_tomorrow)],
    }
  })

  from_columns(kind_labels() + ["Change needed", "For sales of"], columns)
}

fn supply_cell(counted: Int, needed: Int) -> Cell {
  Cell {
    text: "{counted.with_commas()} / {needed.with_commas().pad_start(4)}",
    tone: if counted < needed { :bad } else if needed == 0 { :faint } else { :good },
  }
}

fn cash_column(title: Str, cash: Cash) -> Column {
  Column {
    title,
    cells: kinds.map(kind => count_cell(cash.count(kind))) + [total_cell(cash.value())],
  }
}

// Each swap has two columns, one for each direction.
pub fn swaps_sheet(plan: Plan) -> Sheet {
  var columns = List<Column>()
  for swap in plan.settlement.swaps {
    (first, second) = (plan.number_at(swap.first), plan.number_at(swap.second))
    columns.push(cash_column("{first} to {second}", swap.from_first))
    columns.push(cash_column("{second} to {first}", swap.from_second))
  }

  from_columns(kind_labels() + ["Total"], columns)
}

pub fn deposit_sheet(plan: Plan, vouchers: [Voucher]) -> Sheet {
  var columns = List<Column>(), counted = Cash {}
  for at, till in plan.settlement.tills {
    columns.push(cash_column(drawer_name(till.drawer.number), till.kept))
    columns[at].cells.push(shortage_cell(plan.shortage_at(at, vouchers)))
    counted = counted.plus(till.drawer.counted)
  }

  var totals: List<(Text, Cash)> = [("Deposit", plan.deposit(vouchers)), ("Counted", counted)]
  safe = in_safe(vouchers)
  if not safe.is_empty() { totals.insert(0, ("Safe", safe)) }
  for (title, cash) in totals {
    columns.push(Column { title, cells: cash_column(title, cash).cells + [Cell { text: "" }] })
  }

  // The safe's column shouldn't push another off the screen.
  sheet = from_columns(kind_labels() + ["Total", "Result"], columns)
  Sheet { ..sheet, is_compact: not safe.is_empty() }
}

// `rolls` has today's sizes. A reopened day's order may be in rolls of other ones.
pub fn rolls_sheet(plan: Plan, rolls: RollSizes) -> Sheet {
  coins = kinds.filter(kind => kind.is_coin)
  var sizes: List<Column> = [
    Column {
      title: "Per roll",
      cells: coins.map(coin => count_cell(rolls.of(coin), :roll_size(coin))) + [Cell { text: "" }],
    },
  ]
  if plan.rolls != rolls {
    cells = coins.map(coin => count_cell(plan.rolls.of(coin))) + [Cell { text: "" }]
    sizes.push(Column { title: "At closing", cells })
  }

  drawers = List.filled_by(plan.ordered.size, at => {
    rolls_column(drawer_name(plan.number_at(at)), coins, plan.ordered[at], plan.rolls)
  })

  order = rolls_column("Order", coins, plan.order(), plan.rolls)
  from_columns(coins.map(coin => Text(coin.label)) + ["Cost"], sizes + drawers + [order])
}

fn rolls_column(title: Str, coins: [Denomination], order: Cash, rolls: RollSizes) -> Column {
  Column {
    title,
    cells: coins.map(coin => count_cell(rolls.count_in(order, coin))) + [total_cell(order.value())],
  }
}

// The slips are side by side, under their first lines.
pub fn slips_sheet(slips: [Slip]) -> Sheet {
  height = slips.map(slip => slip.size - 1).max() else 0
  from_columns(
    List.filled(height, Text()),
    slips.map(slip => Column {
      title: slip[0].pad_end(slip_width),
      cells: List.filled_by(height, at => Cell {
        text: unicode.pad_end(slip.get(at + 1) else "", slip_width),
      }),
    }),
  )
}

// The history begins with these totals. They're apart, so that a surplus can't hide a shortage.
const history_totals: List<Text> = ["Short in all", "Over in all"]

// Which closing a row of the history shows. The latest comes first.
pub fn closing_in_row(book: Book, row: Size) -> Size? {
  if row < history_totals.size { return none }
  Size.of(book.days().size - 1 - (row - history_totals.size))
}

pub fn history_sheet(book: Book) -> Sheet {
  var labels = history_totals, numbers = Set.of(book.numbers())
  days = book.days()
  for at, closing in reverse days {
    labels.push(closing_name(at, closing) + if book.is_closed(at) { "" } else { " reopened" })
    numbers.extend(closing.plan.settlement.numbers())
  }

  from_columns(labels, numbers.keys().sorted().map(number => {
    shortages = days.reversed().map(closing => closing.shortage_of(number))
    amounts = shortages.filter_map(shortage => shortage)
    Column {
      title: drawer_name(number),
      cells: [
        total_cell(amounts.sum(amount => max(amount, 0))),
        total_cell(amounts.sum(amount => max(-amount, 0))),
      ] + shortages.map(shortage => shortage_cell(shortage)),
    }
  }))
}
