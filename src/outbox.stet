// What has yet to be saved or printed, and why it hasn't been. window.stet does that work.

type BookState =
  | saved
  | unsaved
  // The latest changes couldn't be saved, for this reason.
  | save_failed(Text)
  // Everything was saved, but the check before printing failed, for this reason.
  | check_failed(Text)

pub type Outbox {
  book: BookState = :saved,
  // The positions of the closings whose slips are waiting to be printed.
  pub readonly to_print: List<Size> = [],
  // Why a closing's slips weren't printed, with the latest last. This stays until they are.
  pub readonly print_errors: Map<Size, Text> = Map(),
}

pub fn Outbox.new() -> Outbox { Outbox {} }

pub fn Outbox.is_unsaved(self) -> Bool { @book is :unsaved | :save_failed(_) }

// Whether the book is saved, with no failure left to show for it.
pub spec fn Outbox.is_saved(self) -> Bool { @book == :saved }

pub fn Outbox.has_work(self) -> Bool { @is_unsaved() or not @to_print.is_empty() }

// What the manager is told until it's put right.
pub fn Outbox.problem(self) -> Text? {
  match @book {
    :save_failed(reason) => "Not saved: {reason}"
    :check_failed(reason) => "Not printed: {reason}"
    :saved | :unsaved => @print_errors.values().last()
  }
}

// Whatever is holding up the slips holds up this change too.
pub fn Outbox.note_change(edit self) {
  claim @is_unsaved()

  @book = match @book {
    :saved | :unsaved => :unsaved
    :save_failed(reason) | :check_failed(reason) => :save_failed(reason)
  }
}

pub fn Outbox.note_saved(edit self) { @book = :saved }

pub fn Outbox.note_records_failure(edit self, take reason: Text) {
  claim @is_unsaved() == (old self).is_unsaved()

  @book = if @is_unsaved() { :save_failed(reason) } else { :check_failed(reason) }
}

pub fn Outbox.queue_slips(edit self, at: Size) { @to_print.push_unique(at) }

// The slips of this closing no longer wait, and any earlier failure to print them is forgotten.
pub fn Outbox.drop_slips(edit self, at: Size) {
  @to_print.retain(other => other != at)
  @print_errors.retain((other, _) => other != at)
}

// `error` is none if the slips were printed. If they weren't, they aren't tried again by
// themselves.
pub fn Outbox.note_printing(edit self, at: Size, take error: Text?) {
  @drop_slips(at)
  if error is some(message) { @print_errors[at] = message }
}
