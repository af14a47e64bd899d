// What the screen shows, and what each key does.
import zone { LocalTime }
import extra/term_ui as ui
import extra/tui { Event, Run, Style }
import ./app { App, Tab }
import ./book { Book }
import ./cash { money, signed_money }
import ./drawer { drawer_name }
import ./enter_key { is_enter_pressed }
import ./grid
import ./plan { Plan }
import ./refusal { Refusal }
import ./sheet { Sheet }
import ./slips { closing_name, describe_shortage }
import ./voucher { Voucher }

// This runs again after every key or timer, so it changes the state only inside a handler.
pub fn show(edit app: App, now: LocalTime) {
  ui.intercept_keys(event => before_key(edit app, event))

  tab_bar(app.tab)
  sheet = app.sheet()
  ui.column(height: :fill, padding: (1, 0), () => {
    correcting_line(app.book)
    if sheet.rows.is_empty() and app.tab == :vouchers {
      ui.text("The day has no vouchers. Press a to add one.")
    } else if sheet.rows.is_empty() {
      ui.text(Refusal.sales_missing.message())
    } else if sheet.titles.is_empty() {
      ui.text("The drawers have nothing to swap.")
    } else {
      scrolling_grid(edit app, sheet)
    }

    ui.label("")
  })

  status_line(app)

  if ui.is_pressed(:tab, help: "next page") { app.turn_tab(1) }
  if ui.is_pressed(:tab, mods: :shift) { app.turn_tab(-1) }
  if app.tab == :history {
    if is_enter_pressed(help: "see slips") { app.show_selected_closing() }
  } else if is_enter_pressed() {
    app.next_field()
  }

  if not app.is_typing() { letter_keys(edit app) }
  cell_keys(edit app)
  ui.key_help()

  if app.question is :close and app.plan is some(plan) { close_dialog(edit app, plan, now) }
  if app.question is :reopen { reopen_dialog(edit app) }
  if app.question is some(:remove_voucher(at)) { remove_voucher_dialog(edit app, at) }
}

// Sees each key and paste before its handler does, even in a dialog. Returns true to drop it.
fn before_key(edit app: App, event: Event) -> Bool {
  if app.enter_key.absorb(event) { return true }

  app.notice = none
  if event is :key(_, _) and event is not :key(:char(_), :plain) { app.end_stray_number() }
  false
}

// It's blank unless Count holds a reopened day.
fn correcting_line(book: Book) {
  day = book.reopened.first() else return ui.label("")
  name = closing_name(book.closings.size, day.closing)
  ui.label("Correcting {name}", style: Style { color: :yellow, bold: true })
}

fn scrolling_grid(edit app: App, sheet: Sheet) {
  ui.with_size((_, rows) => {
    ui.canvas((edit frame) => grid.draw(edit frame, sheet, app.cursor, app.typed))

    // One of the rows has the titles.
    if ui.is_pressed(:page_up) { app.move(1 - rows, 0) }
    if ui.is_pressed(:page_down) { app.move(rows - 1, 0) }
  })
}

fn close_dialog(edit app: App, plan: Plan, now: LocalTime) {
  ui.dialog("close", "Close the day?", () => {
    if not app.book.reopened.is_empty() { correcting_line(app.book) }
    result_lines(plan, app.book.vouchers)
    ui.label("Deposit: {money(plan.deposit(app.book.vouchers).value())}")
    ui.label("Rolls to order: {money(plan.order().value())}")
    if app.book.reopened.first() is some(day) {
      ui.label("")
      ui.label("It was last closed with:")
      result_lines(day.closing.plan, day.closing.vouchers)
    }

    if is_confirmed(edit app) { app.close(now) }
  })
}

fn result_lines(plan: Plan, vouchers: [Voucher]) {
  for at in 0..plan.settlement.tills.size {
    ui.label(
      "{drawer_name(plan.number_at(at))}: {describe_shortage(plan.shortage_at(at, vouchers))}"
    )
  }
}

const correction_promise = "Changing only cash sales, \"Opened with\" or vouchers keeps its swaps, "
  + "its order and what the drawers bank."

const new_plan_warning = "Any other change makes a new plan, as does one to the purchases or roll "
  + "sizes after you reopen it. A new plan starts from the count before any swaps or deposit, "
  + "even if you've made them."

fn reopen_dialog(edit app: App) {
  ui.dialog("reopen", "Reopen the last day?", () => {
    ui.text("Its count comes back to the table. History keeps its results until it's closed again.")
    ui.text("Today's vouchers wait until then.")
    ui.label("")
    ui.text(correction_promise)
    ui.label("")
    ui.text(new_plan_warning, style: Style { color: :yellow })
    if is_confirmed(edit app) { app.reopen() }
  })
}

fn remove_voucher_dialog(edit app: App, at: Size) {
  voucher = app.book.vouchers[at]
  amount = if voucher.is_finished() {
    signed_money(voucher.brought_to(voucher.drawer))
  } else {
    "unfinished"
  }

  ui.dialog("remove", "Remove voucher {at + 1}?", () => {
    ui.label("{drawer_name(voucher.drawer)}: {voucher.kind.label}, {amount}")
    if not voucher.note.is_blank() { ui.label(voucher.note) }
    if is_confirmed(edit app) { app.remove_voucher(at) }
  })
}

// Ends a dialog with its keys. Enter isn't one, since it's pressed so often while counting.
fn is_confirmed(edit app: App) -> Bool {
  is_yes = ui.is_pressed(:char('y'), help: "yes")
  if ui.is_pressed(:char('n'), help: "no") { app.question = none }
  if ui.is_pressed(:escape) { app.question = none }
  ui.separator()
  ui.key_help()
  is_yes
}

fn tab_bar(current: Tab) {
  ui.styled_text(
    runs: Tab.all.map(tab => Run {
      text: " {tab.title} ",
      style: Style { color: :cyan, bold: tab == current, reverse: tab == current },
    }),
    wraps: false,
  )
}

fn letter_keys(edit app: App) {
  proved require not app.is_typing()

  match app.tab {
    :count => {
      if ui.is_pressed(:char('a'), help: "add drawer") { app.add_drawer() }
      if ui.is_pressed(:char('x'), help: "remove drawer") { app.remove_drawer() }
    }
    :vouchers => {
      if ui.is_pressed(:char('a'), help: "add") { app.add_voucher() }
      if ui.is_pressed(:char('x'), help: "remove") { app.ask_to_remove_voucher() }
    }
    :purchases => {
      if ui.is_pressed(:char('a'), help: "add") { app.add_purchase() }
      if ui.is_pressed(:char('x'), help: "remove") { app.remove_purchase() }
    }
    :change | :swaps | :deposit | :rolls => {}
    :slips => if ui.is_pressed(:char('p'), help: "print") { app.print_shown_closing() }
    :history => if ui.is_pressed(:char('r'), help: "reopen last") { app.question = :reopen }
  }

  if ui.is_pressed(:char('c'), help: "close the day") { app.ask_to_close() }
  if ui.is_pressed(:char('q'), help: "quit") { ui.quit() }
}

fn status_line(app: App) {
  alarm = Style { color: :red, bold: true }
  if app.notice is some(notice) {
    ui.label(notice.text, style: if notice.is_problem { alarm } else { Style { color: :green } })
  } else if app.outbox.problem() is some(problem) {
    ui.label(problem, style: alarm)
  } else {
    ui.label(app.hint(), style: Style { dim: true })
  }
}

// This comes after the commands, since it takes every character that they leave.
fn cell_keys(edit app: App) {
  if ui.is_pressed(:backspace) or ui.is_pressed(:char('h'), mods: :ctrl) { app.delete_char() }
  if ui.is_pressed(:escape) { app.cancel_typing() }
  if ui.is_pressed(:delete) { app.clear_cell() }
  if ui.is_pressed(:up) { app.move(-1, 0) }
  if ui.is_pressed(:down) { app.move(1, 0) }
  if ui.is_pressed(:left) { app.move(0, -1) }
  if ui.is_pressed(:right) { app.move(0, 1) }

  // Even a character that no number has goes in the cell, or 20+15 would be taken for 2015.
  ui.on_event(event => {
    :key(:char(char), :plain) = event else return false
    app.type_char(char)
    true
  })
}
