// A terminal may send Enter as a carriage return, a line feed, or the one and then the other. A
// line feed is read as Ctrl-J.
import extra/term_ui as ui
import extra/tui { Event }

pub type EnterKey { follows_return: Bool = false }

pub fn EnterKey.new() -> EnterKey { EnterKey {} }

// Every key and paste has to pass through this. Returns true for a line feed that comes next after
// a carriage return, however long after. That's the rest of the same Enter, and has to be dropped.
pub fn EnterKey.absorb(edit self, event: Event) -> Bool {
  is_second_half = @follows_return and event is :key(:char('j'), :ctrl)
  @follows_return = event is :key(:enter, _)
  is_second_half
}

pub fn is_enter_pressed(help: Str = "") -> Bool {
  ui.is_pressed(:enter, help: help) or ui.is_pressed(:char('j'), mods: :ctrl)
}
