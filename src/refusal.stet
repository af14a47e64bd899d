// Why the book won't do what the manager has asked.
import ./drawer { DrawerNumber, drawer_name }
import ./voucher { Part }

pub type Refusal =
  // Closing the day
  | sales_missing
  | unfinished_voucher(at: Size, lacked: Part)
  // Reopening the last one
  | nothing_closed
  | next_day_started
  | opening_changed
  // Removing a drawer or a purchase
  | only_drawer(DrawerNumber)
  | column_in_use(DrawerNumber)
  | named_by_voucher(DrawerNumber)
  | named_by_waiting_voucher(DrawerNumber)
  | only_purchase

pub fn Refusal.message(self) -> Text {
  match self {
    :sales_missing => "Enter every drawer's cash sales first, even if they were 0."
    :unfinished_voucher(at, lacked) => "Voucher {at + 1} is unfinished. It needs {lacked.label}."
    :nothing_closed => "No day has been closed yet."
    :next_day_started => "Clear today's counts and sales before you reopen the last day."
    :opening_changed =>
      "First put the drawers and \"Opened with\" back as the last day's slips have them."
    :only_drawer(number) =>
      "{drawer_name(number)} can't be removed. There has to be at least one drawer."
    :column_in_use(number) => "Clear {drawer_name(number)}'s column before you remove it."
    :named_by_voucher(number) =>
      "A voucher names {drawer_name(number)}. Change or remove that voucher first."
    :named_by_waiting_voucher(number) =>
      "A later day's voucher names {drawer_name(number)}, so it can't be removed."
    :only_purchase => "There has to be at least one purchase."
  }
}
