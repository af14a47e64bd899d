// What the screen shows, and what each key does.
import extra/term_ui as ui
import extra/tui { Run, Style }
import ./app { App, Tab }
import ./book { Refusal }
import ./grid

// How many rows Page Up and Page Down move.
const page_rows = 15

// This runs again after every key or timer, so it changes the state only inside a handler.
pub fn show(edit app: App) {
  ui.intercept_keys(_ => {
    app.notice = none
    false
  })

  tab_bar(app.tab)
  sheet = app.sheet()
  ui.column(height: :fill, padding: (1, 1), () => {
    if sheet.rows.is_empty() {
      ui.text(Refusal.sales_missing.message)
    } else if sheet.titles.is_empty() {
      ui.text("The drawers have nothing to swap.")
    } else {
      ui.canvas((edit frame) => grid.draw(edit frame, sheet, app.cursor, app.typed))
    }
  })

  status_line(app)

  cell_keys(edit app)
  if ui.is_pressed(:tab, help: "next page") { app.turn_tab(1) }
  if ui.is_pressed(:tab, mods: :shift) { app.turn_tab(-1) }
  tab_keys(edit app)
  if ui.is_pressed(:char('q'), help: "quit") and app.finish_typing() { ui.quit() }
  ui.key_help()
}

fn tab_bar(current: Tab) {
  ui.styled_text(
    runs: Tab.all.map(tab => Run {
      text: " {tab.title} ",
      style: Style { color: :cyan, bold: tab == current, reverse: tab == current },
    }),
    wraps: false,
  )
}

fn tab_keys(edit app: App) {
  match app.tab {
    :count => {
      if ui.is_pressed(:char('a'), help: "add drawer") { app.add_drawer() }
      if ui.is_pressed(:char('x'), help: "remove last") { app.remove_drawer() }
    }
    :purchases => {
      if ui.is_pressed(:char('a'), help: "add") { app.add_purchase() }
      if ui.is_pressed(:char('x'), help: "remove") { app.remove_purchase() }
    }
    :change | :swaps | :deposit | :rolls => {}
  }
}

fn status_line(app: App) {
  alarm = Style { color: :red, bold: true }
  if app.notice is some(notice) {
    ui.label(notice.text, style: if notice.is_problem { alarm } else { Style { color: :green } })
  } else if app.save_error is some(error) {
    ui.label("Not saved: {error}", style: alarm)
  } else {
    ui.label(app.tab.hint, style: Style { dim: true })
  }
}

fn cell_keys(edit app: App) {
  for char in "0123456789.".chars {
    if ui.is_pressed(:char(char)) { app.type_char(char) }
  }

  if ui.is_pressed(:backspace) { app.delete_char() }
  if ui.is_pressed(:escape) { app.cancel_typing() }
  if ui.is_pressed(:delete) { app.clear_cell() }
  if ui.is_pressed(:enter) { app.next_field() }
  if ui.is_pressed(:up) { app.move(-1, 0) }
  if ui.is_pressed(:down) { app.move(1, 0) }
  if ui.is_pressed(:left) { app.move(0, -1) }
  if ui.is_pressed(:right) { app.move(0, 1) }
  if ui.is_pressed(:page_up) { app.move(-page_rows, 0) }
  if ui.is_pressed(:page_down) { app.move(page_rows, 0) }
}
