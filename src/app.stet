// The state of the interface, and what the manager can do to it. There are no ports here.
import zone { LocalTime }
import ./book { Book, is_clear_including_opening, keeps_dates, keeps_others, same_drawers }
import ./enter_key { EnterKey }
import ./field { enter }
import ./outbox { Outbox }
import ./plan { Plan }
import ./sheet { Cursor, Sheet }
import ./sheets
import ./slips { closing_slips, slips }
import ./voucher { Part }

pub table Tab | title: Str  | hint: Str {
  count       | "Count"     | "Type a number and press Enter. Arrows move, and Delete clears a cell."
  vouchers    | "Vouchers"  | "Cash that left or entered a drawer during the day, other than by a sale."
  purchases   | "Purchases" | "What customers typically buy and pay with, and how many of them do."
  change      | "Change"    | "Pieces counted / pieces needed to get through 20 replayed days."
  swaps       | "Swaps"     | "What each drawer hands to another. The swaps can be made in any order."
  deposit     | "Deposit"   | "What stays in each drawer after the swaps, and what goes to the bank."
  rolls       | "Rolls"     | "Rolls to order for each drawer. Type how many coins your bank puts in one."
  slips       | "Slips"     | "A slip for each drawer, and one for the bank. Arrows and Page Down scroll."
  history     | "History"   | "Each drawer's result at every closing."
}

table voucher_hint(part: Part) -> Str {
  :kind   => "Type 1 for Paid out, 2 for Put in, 3 for Passed or 4 for To safe, and Enter."
  :drawer => "Type the number of the drawer, and press Enter."
  :to     => "Type the number of the drawer that the cash was passed to, and press Enter."
  :bills  => "Type how many bills went to the safe, and press Enter."
  :bill   => "Type which bills they were: 20, 50, 100, 200, 500 or 1000, and press Enter."
  :amount => "Type the amount, and press Enter. Arrows move, and Delete clears a cell."
  :note   => "Type a note of up to 30 characters, if you like. Enter leaves this cell."
}

pub type Question = close | reopen | remove_voucher(Size)

pub data Notice { text: Text, is_problem: Bool }

pub type App {
  pub readonly book: Book,
  // The book's proposal, which is too slow to work out for every frame.
  pub readonly plan: Plan?,
  pub readonly tab: Tab = :count,
  pub readonly cursor: Cursor = Cursor {},
  // What has been typed in the cursor's cell, and isn't in the book yet.
  pub readonly typed: Text = "",
  // A number has been begun in a cell that can't take one, and only characters have followed.
  is_typing_astray: Bool = false,
  pub enter_key: EnterKey = EnterKey(),
  // The day whose last slips are shown, in place of the proposal's. It may have been reopened.
  pub readonly shown_closing: Size? = none,
  pub question: Question? = none,
  // This is shown until the next key.
  pub notice: Notice? = none,
  pub readonly outbox: Outbox = Outbox(),
}
  // The plan on the screen is never out of date.
  claim every method {
    if old @plan == (old @book).proposal() { @plan == @book.proposal() }
  }
  // Nothing else that the manager does touches a day that's on record.
  claim every method except [reopen] {
    @book.closings.size >= (old @book.closings).size
      and @book.closings[..(old @book.closings).size] == old @book.closings
  }
  // A day stays as it was last closed, until that day is closed again.
  claim every method except [close] { @book.days() == (old @book).days() }
  // Nothing touches the vouchers of a day that isn't on the table.
  claim every method {
    every day: Int {
      day == (old @book.closings).size or @book.vouchers_on(day) == (old @book).vouchers_on(day)
    }
  }
  // No voucher is left naming a drawer that its day doesn't have.
  claim every method {
    if (old @book).vouchers_fit() { @book.vouchers_fit() }
  }
  // Drawers come and go only when the manager asks.
  claim every method except [add_drawer, remove_drawer] {
    same_drawers(old @book.entries, @book.entries)
  }
  // No drawer goes with anything entered in its column.
  claim every method {
    every entry in old @book.entries {
      is_clear_including_opening(entry) or any kept in @book.entries { kept.number == entry.number }
    }
  }
  // No change to the book is left out of the next save.
  claim every method except [note_saved] {
    @outbox.is_unsaved() or (not (old @outbox).is_unsaved() and identical(@book, old @book))
  }

pub fn App.new(take book: Book) -> App {
  claim result.plan == result.book.proposal()

  App { plan: book.proposal(), book }
}

// The sheet is empty if it's about the plan, and there isn't one yet.
pub fn App.sheet(self) -> Sheet {
  if @shown_closing is some(at) {
    return sheets.slips_sheet(closing_slips(at, @book.days()[at]))
  }

  match (@tab, @plan) {
    (:count, _) => sheets.count_sheet(@book)
    (:vouchers, _) => sheets.vouchers_sheet(@book.vouchers)
    (:purchases, _) => sheets.purchases_sheet(@book.purchases)
    (:history, _) => sheets.history_sheet(@book)
    (_, none) => Sheet { titles: [], rows: [] }
    (:change, some(plan)) => sheets.change_sheet(plan)
    (:swaps, some(plan)) => sheets.swaps_sheet(plan)
    (:deposit, some(plan)) => sheets.deposit_sheet(plan, @book.vouchers)
    (:rolls, some(plan)) => sheets.rolls_sheet(plan, @book.rolls)
    (:slips, some(plan)) =>
      sheets.slips_sheet(slips(plan, @book.vouchers, "Proposal, not closed yet"))
  }
}

pub fn App.hint(self) -> Str {
  if @tab == :vouchers and @sheet().field_at(@cursor) is some(:voucher(_, part)) {
    return voucher_hint(part)
  }

  @tab.hint
}

pub fn App.turn_tab(edit self, steps: Int) {
  if @finish_typing() { @open(Tab.all[(Int(@tab) + steps).floor_mod(Tab.all.size)]) }
}

fn App.open(edit self, tab: Tab, closing: Size? = none) {
  (@tab, @shown_closing, @cursor) = (tab, closing, Cursor {})
}

// In the middle of a number, no letter is a command. Nor is the first letter of a note.
pub fn App.is_typing(self) -> Bool { not @typed.is_empty() or @is_typing_astray or @is_on_note() }

fn App.is_on_note(self) -> Bool {
  @tab == :vouchers and @cursor.column == Int(Part.note) and not @book.vouchers.is_empty()
}

// A digit in a cell that can't take one begins a stray number. It's kept nowhere, but it turns the
// letter commands off like any other, so that the x of 3x50 removes nothing.
pub fn App.type_char(edit self, char: Char) {
  claim identical(@book, old @book)

  if @sheet().field_at(@cursor) is not none { return @typed.push_char(char) }
  if char.is_digit() { @is_typing_astray = true }
  @warn("That cell can't be typed in." + if @is_typing_astray { " Press Esc." } else { "" })
}

// Any key that isn't a character does this.
pub fn App.end_stray_number(edit self) { @is_typing_astray = false }

pub fn App.delete_char(edit self) { _ = @typed.pop() }

pub fn App.cancel_typing(edit self) { @typed.clear() }

// Puts what has been typed in the book. Returns false if it's rejected, and then it stays in its
// cell to be corrected.
pub fn App.finish_typing(edit self) -> Bool { @typed.is_empty() or @store_typed() }

pub fn App.clear_cell(edit self) {
  @typed.clear()
  _ = @store_typed()
}

fn App.store_typed(edit self) -> Bool {
  field = @sheet().field_at(@cursor) else return true
  enter(edit @book, field, @typed) catch rejection {
    @warn(rejection.message)
    return false
  }

  @typed.clear()
  @note_change()
  true
}

pub fn App.move(edit self, down: Int, right: Int) {
  if @finish_typing() { @cursor = @sheet().moved(@cursor, down, right) }
}

pub fn App.next_field(edit self) {
  if not @finish_typing() { return }

  // Enter leaves even the last note, or the command that follows it would be typed over it.
  @cursor = if @is_on_note() {
    @sheet().moved(Cursor { row: @cursor.row }, 1, 0)
  } else {
    @sheet().next_field(@cursor)
  }
}

pub fn App.add_drawer(edit self) {
  proved require not @is_typing()

  column = @book.add_drawer()
  @note_change()
  @cursor = Cursor { column }
}

pub fn App.remove_drawer(edit self) {
  proved require not @is_typing()

  // No drawer goes but the cursor's.
  claim @book.entries == old @book.entries
    or @book.entries
      == (old @book.entries)[..old @cursor.column] + (old @book.entries)[old @cursor.column + 1..]

  at = @cursor.column
  if at >= @book.entries.size {
    return @warn("Move to a drawer's column to remove that drawer.")
  }

  @book.remove_drawer(at) catch refusal { return @warn(refusal.message()) }

  // The next drawer has taken its place. If there's none, the cursor mustn't end up under "All".
  @cursor.column = min(at, @book.entries.size - 1)
  @note_change()
}

pub fn App.add_voucher(edit self) {
  proved require not @is_typing()

  @book.add_voucher()
  @note_change()
  @cursor = Cursor { row: @book.vouchers.size - 1 }
}

pub fn App.ask_to_remove_voucher(edit self) {
  proved require not @is_typing()

  if @book.vouchers.is_empty() { return @warn("There's no voucher to remove.") }
  @question = :remove_voucher(@cursor.row)
}

pub fn App.remove_voucher(edit self, at: Size) {
  @question = none
  @book.remove_voucher(at)
  @note_change()
}

pub fn App.add_purchase(edit self) {
  proved require not @is_typing()

  @book.add_purchase()
  @note_change()
  @cursor = Cursor { row: @book.purchases.size - 1 }
}

pub fn App.remove_purchase(edit self) {
  proved require not @is_typing()

  @book.remove_purchase(@cursor.row) catch refusal { return @warn(refusal.message()) }
  @note_change()
}

pub fn App.ask_to_close(edit self) {
  proved require not @is_typing()

  if @book.refusal_to_close() is some(refusal) { return @warn(refusal.message()) }
  @question = :close
}

pub fn App.close(edit self, now: LocalTime) {
  claim keeps_others((old @book).days(), @book.days(), (old @book.closings).size)
  claim keeps_dates((old @book).days(), @book.days())

  @question = none
  @book.close(now) catch refusal { return @warn(refusal.message()) }
  @open(:slips, closing: @book.closings.size - 1)
  @print_shown_closing()
  @note_change()
}

pub fn App.reopen(edit self) {
  @question = none
  @book.reopen() catch refusal { return @warn(refusal.message()) }
  @outbox.drop_slips(@book.closings.size)
  @open(:count)
  @note_change()
}

pub fn App.show_selected_closing(edit self) {
  if sheets.closing_in_row(@book, @cursor.row) is some(at) { @open(:slips, closing: at) }
}

// Only a closed day is printed, so that paper always matches the book.
pub fn App.print_shown_closing(edit self) {
  at = @shown_closing else return @warn("These slips are printed when you close the day.")
  if not @book.is_closed(at) {
    return @warn("This day has been reopened. Its slips are printed when it's closed again.")
  }

  @outbox.queue_slips(at)
}

// Every change to the book is followed by this.
fn App.note_change(edit self) {
  @outbox.note_change()
  @plan = @book.proposal()
  @cursor = @sheet().moved(@cursor, 0, 0)
}

// window.stet reports its work through these three. The outbox is read-only outside App, so that
// the claims above can cover it.
pub fn App.note_saved(edit self) {
  claim identical(@book, old @book) and @outbox.is_saved()

  @outbox.note_saved()
}

pub fn App.note_records_failure(edit self, reason: Str) { @outbox.note_records_failure(reason) }

pub fn App.note_printing(edit self, at: Size, take error: Text?) {
  @outbox.note_printing(at, error)
}

pub fn App.inform(edit self, text: Str) { @notice = Notice { text, is_problem: false } }

pub fn App.warn(edit self, text: Str) { @notice = Notice { text, is_problem: true } }
