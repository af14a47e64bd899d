// Draws a sheet. One that doesn't fit is shown a page at a time.
import extra/tui { Frame, Style }
import ./sheet { Cursor, Sheet, Tone }

const gap = 2
const min_cell_width = 8

table style_of(tone: Tone) -> Style {
  :plain   => Style {}
  :faint   => Style { dim: true }
  :strong  => Style { bold: true }
  :good    => Style { color: :green }
  :bad     => Style { color: :red, bold: true }
  :notable => Style { color: :yellow }
}

// `typed` is shown in the cursor's cell, unless it's empty.
pub fn draw(edit frame: Frame, sheet: Sheet, cursor: Cursor, typed: Str) {
  label_width = sheet.rows.map(row => row.label.char_count()).max() else 0
  width = max(widest_cell(sheet), typed.size + 1)
  (first_row, end_row) = page(cursor.row, frame.rows - 1, sheet.rows.size)
  room = frame.columns - label_width - gap
  (first_column, end_column) = page(cursor.column, room / (gap + width), sheet.titles.size)

  for row in first_row..end_row {
    frame.put(0, 1 + row - first_row, sheet.rows[row].label, Style { bold: row == cursor.row })
  }

  for column in first_column..end_column {
    left = label_width + gap + (column - first_column) * (gap + width)
    frame.put(left, 0, align_right(sheet.titles[column], width), Style {
      bold: true,
      underline: true,
    })

    for row in first_row..end_row {
      cell = sheet.rows[row].cells[column]
      is_selected = cursor == Cursor { row, column }
      text = if is_selected and not typed.is_empty() { "{typed}_" } else { cell.text }
      style = Style { ..style_of(cell.tone), reverse: is_selected }
      frame.put(left, 1 + row - first_row, align_right(text, width), style)
    }
  }

  mark = Style { color: :cyan }
  if first_column > 0 { frame.put(label_width, 0, "◂", mark) }
  if end_column < sheet.titles.size { frame.put(frame.columns - 1, 0, "▸", mark) }
  if first_row > 0 { frame.put(frame.columns - 1, 1, "▴", mark) }
  if end_row < sheet.rows.size { frame.put(frame.columns - 1, frame.rows - 1, "▾", mark) }
}

fn widest_cell(sheet: Sheet) -> Int {
  var widest = min_cell_width
  for title in sheet.titles { widest = max(widest, title.char_count()) }
  for row in sheet.rows {
    for cell in row.cells { widest = max(widest, cell.text.char_count()) }
  }

  widest
}

// The range of items to show, so that it includes the one at `selected`.
fn page(selected: Size, room: Int, count: Size) -> (Int, Int) {
  size = max(room, 1)
  first = max(min(selected - selected % size, count - size), 0)
  (first, min(first + size, count))
}

fn align_right(text: Str, width: Int) -> Text { " ".repeat(width - text.char_count()) + text }

expect page(2, 5, 3) == (0, 3) and page(7, 5, 20) == (5, 10) and page(11, 5, 12) == (7, 12)
expect page(3, 0, 9) == (3, 4) and page(0, 5, 0) == (0, 0)
