// What each of the program's tables holds.
import ./book { Book, Entry }
import ./cash { Denomination, Pesos, money }
import ./field { Field }
import ./plan { Plan }
import ./replay { Purchase }
import ./sheet { Cell, Row, Sheet }
import ./slips { describe_shortage, drawer_name }

// A column of a sheet, which has a cell for each label.
data Column { title: Text, cells: List<Cell> }

fn from_columns(labels: [Text], columns: [Column]) -> Sheet {
  Sheet {
    titles: columns.map(column => column.title),
    rows: List.filled_by(labels.size, at => {
      Row { label: labels[at], cells: columns.map(column => column.cells[at]) }
    }),
  }
}

// Money is counted from the largest bill down.
const kinds: List<Denomination> = Denomination.all.reversed()

fn kind_labels() -> List<Text> { kinds.map(kind => Text(kind.label)) }

fn count_cell(count: Int, field: Field? = none) -> Cell {
  if count == 0 { return Cell { text: "·", tone: :faint, field } }
  Cell { text: count.with_commas(), field }
}

fn total_cell(amount: Pesos) -> Cell { Cell { text: money(amount), tone: :strong } }

fn shortage_cell(shortage: Pesos?) -> Cell {
  amount = shortage else return Cell { text: "" }
  Cell {
    text: describe_shortage(amount),
    tone: if amount > 0 { :bad } else if amount < 0 { :notable } else { :good },
  }
}

pub fn count_sheet(book: Book) -> Sheet {
  labels = ["Opened with"] + kind_labels() + ["Counted", "Cash sales", "Result", "Sales tomorrow"]
  columns = List.filled_by(book.entries.size, at => entry_column(at, book.entries[at]))
  from_columns(labels, columns + [all_entries_column(book.entries)])
}

fn entry_column(at: Size, entry: Entry) -> Column {
  sales = match entry.sales {
    some(amount) => Cell { text: money(amount), field: :sales(at) }
    none => Cell { text: "not entered", tone: :notable, field: :sales(at) }
  }

  sales_tomorrow = match entry.sales_tomorrow {
    some(amount) => Cell { text: money(amount), field: :sales_tomorrow(at) }
    none => Cell { text: "same as today", tone: :faint, field: :sales_tomorrow(at) }
  }

  shortage = entry.completed().map(drawer => drawer.shortage())
  Column {
    title: drawer_name(at),
    cells: [Cell { text: money(entry.opening), field: :opening(at) }]
      + kinds.map(kind => count_cell(entry.counted.count(kind), :pieces(at, kind)))
      + [total_cell(entry.counted.value()), sales, shortage_cell(shortage), sales_tomorrow],
  }
}

// There's no overall result, since one drawer's surplus would hide another's shortage.
fn all_entries_column(entries: [Entry]) -> Column {
  Column {
    title: "All",
    cells: [total_cell(entries.sum(entry => entry.opening))]
      + kinds.map(kind => count_cell(entries.sum(entry => entry.counted.count(kind))))
      + [
        total_cell(entries.sum(entry => entry.counted.value())),
        total_cell(entries.filter_map(entry => entry.sales).sum()),
        Cell { text: "" },
        Cell { text: "" },
      ],
  }
}

pub fn purchases_sheet(purchases: [Purchase]) -> Sheet {
  Sheet {
    titles: ["Price", "Paid with", "Customers", "Change"],
    rows: List.filled_by(purchases.size, at => purchase_row(at, purchases[at])),
    is_filled_by_rows: true,
  }
}

fn purchase_row(at: Size, purchase: Purchase) -> Row {
  Row {
    label: "Purchase {at + 1}",
    cells: [
      Cell { text: money(purchase.price), field: :price(at) },
      Cell { text: money(purchase.paid), field: :paid(at) },
      count_cell(purchase.customers, :customers(at)),
      Cell { text: money(purchase.change().value()), tone: :faint },
    ],
  }
}

pub fn change_sheet(plan: Plan) -> Sheet {
  columns = List.filled_by(plan.needs.size, at => {
    drawer = plan.settlement.tills[at].drawer
    need = plan.needs[at]
    Column {
      title: drawer_name(at),
      cells: kinds.map(kind => supply_cell(drawer.counted.count(kind), need.count(kind)))
        + [total_cell(need.value()), total_cell(drawer.sales_tomorrow)],
    }
  })

  from_columns(kind_labels() + ["Change needed", "For sales of"], columns)
}

fn supply_cell(counted: Int, needed: Int) -> Cell {
  Cell {
    text: "{counted.with_commas()} / {needed.with_commas().pad_start(4)}",
    tone: if counted < needed { :bad } else if needed == 0 { :faint } else { :good },
  }
}
