// Adding and removing drawers.
import exec { Script }
import server/scenarios { HostProcess }
import ../book { Entry }
import ../cash { Cash }
import ../key_codes { back_tab, delete, down, escape, left, reopen, right, up }
import ../screen_text { expect_all }
import ./driver {
  close_day, closings_saved, columns, on_new_machine, restart, saved_book, see, start,
}

with scenarios

// A new folder in which `a` has been pressed once. The cursor is at the top of Drawer 1's column.
fn start_with_three_drawers() -> HostProcess {
  Exec.register("lp", Script {})
  till = start()
  see(till, "a{left}{left}", [columns([1, 2, 3])])
  till
}

test "the middle drawer is removed, and stays removed after a restart" {
  on_new_machine(() => {
    till = start_with_three_drawers()
    see(till, right + down.repeat(14) + "x", [columns([1, 3])])
    see(till, "7\r", ["Cash sales not entered $7.00 $7.00"])
    see(restart(till), "", [columns([1, 3])])
  })
}

test "x removes drawers from the last one down, until just one is left" {
  on_new_machine(() => {
    till = start_with_three_drawers()
    see(till, right.repeat(2) + "x", [columns([1, 2])])
    see(till, "x", [columns([1])])
    see(till, "x", [columns([1]), "Drawer 1 can't be removed"])
  })
}

test "drawers come back from the lowest number up, and a count stays with its own" {
  on_new_machine(() => {
    till = start_with_three_drawers()
    see(till, right.repeat(2) + down.repeat(5) + "4\r{left}{left}xx", [columns([3])])
    see(till, "a", [columns([1, 3]), "$50 · 4 4"])
    see(till, "a", [columns([1, 2, 3]), "$50 · · 4 4"])
    see(till, "a")

    counted = Cash.of([(4, :bill_50)])
    expect saved_book().entries == [
      Entry { number: 1 },
      Entry { number: 2 },
      Entry { number: 3, counted },
      Entry { number: 4 },
    ]
  })
}

test "a drawer with anything in its column, or cash passed to it, isn't removed" {
  on_new_machine(() => {
    in_use = "Clear Drawer 2's column"
    (keys, reason) = each(
      (right + "100\r", in_use),
      (right + down.repeat(9) + "1\r", in_use),
      (right + down.repeat(14) + "0\r", in_use),
      (right + down.repeat(17) + "500{up}", in_use),
      ("\ta3\r\r2\r50\r\r{back_tab}{right}", "A voucher names Drawer 2"),
      (right.repeat(3), "Move to a drawer's column"),
    )
    till = start_with_three_drawers()
    see(till, keys)
    before = saved_book()
    see(till, "x", [reason, columns([1, 2, 3])])
    expect saved_book() == before
  })
}

test "a drawer can be removed only once no voucher names it" {
  on_new_machine(() => {
    till = start()
    see(till, "\ta3\r\r2\r50\r\r{back_tab}{right}x", ["Drawer 2", "A voucher names Drawer 2"])
    see(till, "\txy{back_tab}{right}x", ["Drawer 1 All"])
  })
}

test "a voucher is the first reason given for keeping a drawer, unless it's the only one" {
  on_new_machine(() => {
    till = start()
    see(till, "{right}100\r\ta\r2\r50\r\r{back_tab}{right}x", ["A voucher names Drawer 2"])
    see(till, "\txy{back_tab}{right}x", ["Clear Drawer 2's column"])
    see(till, delete + "x", [columns([1])])
    see(till, "100\rx", ["Drawer 1 can't be removed"])
  })
}

test "without Drawer 1, a voucher starts with Drawer 2, and can't be given Drawer 1" {
  on_new_machine(() => {
    till = start_with_three_drawers()
    see(till, "x\ta", ["1 Paid out 2 ?"])
    see(till, "\r1\r", ["no such drawer"])
    see(till, escape)
    see(till, "\r30\r\r{back_tab}", [columns([2, 3]), "Vouchers -$30.00 $0.00"])
  })
}

test "a drawer that was removed today stops a reopening, until it's added again" {
  on_new_machine(() => {
    till = start_with_three_drawers()
    see(till, down.repeat(14) + "0{right}0{right}0\r")
    _ = close_day(till)
    see(till, right + "x" + reopen, ["First put the drawers"])
    expect closings_saved() == 1

    see(till, "\ta" + reopen, [columns([1, 2, 3]), "Cash sales $0.00 $0.00 $0.00"])
    expect closings_saved() == 0
  })
}

// Types down a column, from "Opened with" to "Cash sales". The counts go from the $1,000 down.
fn column_keys(opening: Int, counts: [Int; 12], sales: Int) -> Text {
  "{opening}\r" + counts.map(count => "{count}\r").join("") + "{sales}\r"
}

test "Drawers 1 and 3 swap, get their slips and open tomorrow under their own numbers" {
  on_new_machine(() => {
    till = start_with_three_drawers()
    see(till, "\t\t" + "x".repeat(11) + "12\r50\r{back_tab}{back_tab}")
    see(till, column_keys(1_000, [0, 0, 0, 0, 0, 30, 0, 40, 10, 10, 9, 0], 120) + "\r{right}")
    see(till, column_keys(461, [0, 0, 0, 5, 0, 0, 0, 0, 10, 10, 11, 0], 120))
    before = saved_book().entries
    see(till, left + "x", [columns([1, 3]), "$1,000.00 $461.00", "Counted $1,079.00 $581.00"])
    expect saved_book().entries == [before[0], before[2]]

    see(till, "\t".repeat(4), ["1 to 3 3 to 1", "$100 · 3", "$20 bill 10 ·", "$10 10 ·"])
    see(till, "c", ["Drawer 1: short $41.00", "Drawer 3: exact"])
    see(till, "n")

    paper = close_day(till)
    expect paper.map(slip => slip.cut('\n').0) == ["DRAWER 1", "DRAWER 3", "BANK"]
    expect_all(paper[0], ["Give to Drawer 3 $300.00", "Get from Drawer 3 $300.00"])
    expect_all(paper[1], ["Give to Drawer 1 $300.00", "Get from Drawer 1 $300.00"])
    expect_all(paper[2], ["Deposit $700.00", "Order $50.00\n1 roll of $1 $50.00"])
    see(till, "", [columns([1, 3]), "Opened with $629.00 $381.00"])
    see(till, back_tab, ["\nDrawer 1 Drawer 3\n", "short $41.00 exact"])
  })
}
