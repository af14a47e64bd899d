// A table as the screen shows it.
import ./field { Field }

pub type Tone = plain | faint | strong | good | bad | notable

// A cell that has a field can be typed in.
pub data Cell { text: Text, tone: Tone = :plain, field: Field? = none }

pub data Row { label: Text, cells: List<Cell> }

// Every row has a cell for each title.
pub data Sheet {
  titles: List<Text>,
  rows: List<Row>,
  is_filled_by_rows: Bool = false,
  // Each column is only as wide as its own cells need, so that more of them fit.
  is_compact: Bool = false,
  // In a compact sheet, this column holds words and not numbers.
  text_column: Size? = none,
}

pub data Cursor { row: Size = 0, column: Size = 0 }

pub fn Sheet.field_at(self, cursor: Cursor) -> Field? {
  row = try @rows.get(cursor.row)
  cell = try row.cells.get(cursor.column)
  cell.field
}

// The cursor stops at the sheet's edges.
pub fn Sheet.moved(self, cursor: Cursor, down: Int, right: Int) -> Cursor {
  Cursor {
    row: max(min(cursor.row + down, @rows.size - 1), 0),
    column: max(min(cursor.column + right, @titles.size - 1), 0),
  }
}

// The next cell that can be typed in. The cursor stays where it is if there's none.
pub fn Sheet.next_field(self, cursor: Cursor) -> Cursor {
  var later = List<Cursor>()
  for row in 0..@rows.size {
    for column in 0..@titles.size {
      other = Cursor { row, column }
      if @field_at(other) is not none and @rank(other) > @rank(cursor) { later.push(other) }
    }
  }

  later.min_by(other => @rank(other)) else cursor
}

// Cells are filled in by this order.
fn Sheet.rank(self, cursor: Cursor) -> (Size, Size) {
  if @is_filled_by_rows { (cursor.row, cursor.column) } else { (cursor.column, cursor.row) }
}
