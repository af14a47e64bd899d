// Draws a sheet. One that doesn't fit is shown a page at a time.
import unicode
import extra/tui { Frame, Style }
import ./sheet { Cursor, Sheet, Tone }

const gap = 2
const min_cell_width = 8

table style_of(tone: Tone) -> Style {
  :plain   => Style {}
  :faint   => Style { dim: true }
  :strong  => Style { bold: true }
  :good    => Style { color: :green }
  :bad     => Style { color: :red, bold: true }
  :notable => Style { color: :yellow }
}

// `typed` is shown in the cursor's cell, unless it's empty.
pub fn draw(edit frame: Frame, sheet: Sheet, cursor: Cursor, typed: Str) {
  label_width = sheet.rows.map(row => row.label.char_count()).max() else 0
  (first_row, end_row) = page(cursor.row, frame.rows - 1, sheet.rows.size)
  room = frame.columns - label_width - gap
  widths = column_widths(sheet, cursor, typed, room)
  (first_column, end_column) = if sheet.is_compact {
    scrolled(cursor.column, room, widths)
  } else {
    page(cursor.column, room / (gap + (widths.max() else min_cell_width)), widths.size)
  }

  for row in first_row..end_row {
    frame.put(0, 1 + row - first_row, sheet.rows[row].label, Style { bold: row == cursor.row })
  }

  for column in first_column..end_column {
    left = label_width + gap + span(widths[first_column..column])
    (width, is_text) = (widths[column], sheet.text_column == column)
    frame.put(left, 0, align(sheet.titles[column], width, is_text), Style {
      bold: true,
      underline: true,
    })

    for row in first_row..end_row {
      cell = sheet.rows[row].cells[column]
      is_selected = cursor == Cursor { row, column }
      text = if is_selected and not typed.is_empty() { "{typed}_" } else { cell.text }
      style = Style { ..style_of(cell.tone), reverse: is_selected }
      frame.put(left, 1 + row - first_row, align(text, width, is_text), style)
    }
  }

  mark = Style { color: :cyan }
  if first_column > 0 { frame.put(label_width, 0, "◂", mark) }
  if end_column < sheet.titles.size { frame.put(frame.columns - 1, 0, "▸", mark) }
  if first_row > 0 { frame.put(frame.columns - 1, 1, "▴", mark) }
  if end_row < sheet.rows.size { frame.put(frame.columns - 1, frame.rows - 1, "▾", mark) }
}

fn column_widths(sheet: Sheet, cursor: Cursor, typed: Str, room: Int) -> List<Int> {
  var widths = List.filled_by(sheet.titles.size, column => widest_cell(sheet, column))
  if not typed.is_empty() {
    widths[cursor.column] = max(widths[cursor.column], unicode.display_width(typed) + 1)
  }

  if not sheet.is_compact {
    return List.filled(widths.size, max(widths.max() else 0, min_cell_width))
  }

  // Words are cut short to fit, until the cursor goes to them.
  if sheet.text_column is some(column) and column != cursor.column {
    widths[column] = max(widths[column] - max(span(widths) - room, 0), min_cell_width)
  }

  widths
}

fn widest_cell(sheet: Sheet, column: Size) -> Int {
  var widest = unicode.display_width(sheet.titles[column])
  for row in sheet.rows {
    widest = max(widest, unicode.display_width(row.cells[column].text))
  }

  widest
}

// The room that columns of these widths take.
fn span(widths: [Int]) -> Int { widths.sum(width => gap + width) }

// The earliest range of columns that fits, and includes the one at `selected`.
fn scrolled(selected: Size, room: Int, widths: [Int]) -> (Int, Int) {
  var first = 0, end = selected + 1
  while first < selected and span(widths[first..end]) > room { first += 1 }
  while end < widths.size and span(widths[first..end + 1]) <= room { end += 1 }
  (first, end)
}

// The range of items to show, so that it includes the one at `selected`.
fn page(selected: Size, room: Int, count: Size) -> (Int, Int) {
  size = max(room, 1)
  first = max(min(selected - selected % size, count - size), 0)
  (first, min(first + size, count))
}

fn align(text: Str, width: Int, is_text: Bool) -> Text {
  if is_text { unicode.fit(text, width) } else { unicode.pad_start(text, width) }
}

expect page(2, 5, 3) == (0, 3) and page(7, 5, 20) == (5, 10) and page(11, 5, 12) == (7, 12)
expect page(3, 0, 9) == (3, 4) and page(0, 5, 0) == (0, 0)
expect scrolled(0, 20, [8, 2, 4, 30]) == (0, 3) and scrolled(3, 40, [8, 2, 4, 30]) == (2, 4)
expect scrolled(1, 0, [8, 2, 4]) == (1, 2)
