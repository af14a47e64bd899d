// Two days of a shop with one drawer, typed into a new folder.
import exec { Script }
import server/scenarios { HostProcess }
import ../key_codes { down, right }
import ./driver { close_day, see, set_clock, start }

with scenarios

pub const day_1 = "#1 2027-01-08 21:30"
pub const day_2 = "#2 2027-01-09 20:15"

// From the top of the only drawer's column. Nothing is needed for tomorrow, so all of it is banked.
fn day_keys(bills_of_500: Int, sales: Int) -> Text {
  "{down}{down}{bills_of_500}" + down.repeat(12) + "{sales}\r0\r"
}

// Drawer 1 alone has 4 x $500, and is exact.
pub fn before_closing_day_1(lp: Script) -> HostProcess {
  Exec.register("lp", lp)
  set_clock("2027-01-08T21:30:00Z")
  till = start()
  see(till, right + "x" + day_keys(4, 2_000))
  till
}

pub fn after_day_1() -> HostProcess {
  till = before_closing_day_1(Script {})
  _ = close_day(till)
  set_clock("2027-01-09T20:15:00Z")
  till
}

// On the second day it has 3 x $500, and is $100 short.
pub fn close_day_2(till: HostProcess) -> List<Text> {
  see(till, day_keys(3, 1_600))
  close_day(till)
}

pub fn after_day_2() -> HostProcess {
  till = after_day_1()
  _ = close_day_2(till)
  till
}
