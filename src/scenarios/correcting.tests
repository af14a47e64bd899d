// Reopening a day, and closing it again.
import exec { Script }
import server/scenarios { HostProcess, read_file }
import ../key_codes { back_tab, delete, down, reopen, right }
import ../samples { bakery_book, bakery_vouchers, mistaken_book }
import ../screen_text { expect_all }
import ./days { after_day_1, after_day_2, close_day_2, day_1, day_2 }
import ./driver {
  close_day, on_new_machine, restart, screen, see, set_clock, start, start, start_with,
}

with scenarios

// Turns through all the pages, and counts those that have the text.
fn pages_with(till: HostProcess, text: Str) -> Int {
  var count = 0
  for _ in 0..9 {
    see(till, "\t")
    if screen(till).contains(text) { count += 1 }
  }

  count
}

test "a reopened day is named on every page, and stays in the history until it's closed again" {
  on_new_machine(() => {
    till = after_day_2()
    expect pages_with(till, "Correcting") == 0

    see(till, reopen)
    expect pages_with(till, "Correcting {day_2}") == 9
    see(till, back_tab, ["{day_2} reopened short $100.00", "Short in all $100.00"])

    see(till, "\t" + down.repeat(14) + "1500\rc", ["Drawer 1: exact", "Drawer 1: short $100.00"])
    expect screen(till).contains("│ Correcting {day_2}")

    see(till, "y", ["gone to the printer"])
    expect pages_with(till, "Correcting") == 0
    see(till, "\t", ["Short in all $0.00\nOver in all $0.00\n{day_2} exact\n{day_1} exact\n\n"])
  })
}

test "after going back two days, the second is still named, and its last slips can be seen" {
  on_new_machine(() => {
    first_run = after_day_2()
    clear = down.repeat(2) + delete + down.repeat(12) + delete + down.repeat(3) + delete
    see(first_run, reopen + clear + reopen, ["Correcting {day_1}"])
    see(first_run, back_tab, ["{day_2} reopened short $100.00\n{day_1} reopened exact"])
    see(first_run, "cy", ["gone to the printer"])

    till = restart(first_run)
    see(till, "", ["Correcting {day_2}", "Counted $0.00"])
    see(till, back_tab, ["{day_2} reopened short $100.00\n{day_1} exact"])
    see(till, "{down}{down}\r", ["Closing {day_2}", "Deposit $1,500.00", "3 x $500"])

    see(till, "p", ["printed when it's closed again"])
    expect Exec.calls.size == 3
  })
}

// Checks a day's name on its two slips and in the history, and comes back to the count.
fn expect_named(till: HostProcess, paper: [Text], name: Str) {
  expect paper.map(slip => slip.count("Closing {name}\n")) == [1, 1]
  see(till, back_tab, [name])
  see(till, "\t", ["same as today"])
}

test "a corrected day keeps its date after a restart, and so do the days after it" {
  on_new_machine(() => {
    set_clock("2027-01-09T20:15:00Z")
    first_run = start_with(mistaken_book())
    first_run.type_text(reopen + down.repeat(6) + "31\rq")
    expect first_run.wait_for_exit(1s) == 0

    till = start()
    paper = close_day(till)
    expect_named(till, paper, "#1 2027-01-02 21:30")
    expect ["over $110.00", " 21 x $20 bill", "$760.00"].all(text => paper[0].contains(text))

    till.type_text(down.repeat(14) + "0\r")
    expect_named(till, close_day(till), "#2 2027-01-09 20:15")

    till.type_text(reopen + down.repeat(14) + delete + down.repeat(3) + delete + reopen)
    again = close_day(till)
    expect_named(till, again, "#1 2027-01-02 21:30")
    expect again == paper.map(slip => slip.replace("Correction 1", "Correction 2"))

    set_clock("2027-01-10T22:00:00Z")
    till.type_text(down.repeat(14) + "0\r")
    expect_named(till, close_day(till), "#2 2027-01-09 20:15")
  })
}

// Checks the first day's two slips, on the screen and in the file that was sent to the printer.
fn expect_correction(till: HostProcess, number: Int) {
  name = "Closing {day_1}"
  expect_all(screen(till), ["{name} {name}\nCorrection {number} Correction {number}\n="])
  expect read_file("shop/slips/1.txt") is some(paper)
    and paper.count("{name}\nCorrection {number}\n=") == 2
}

test "the slips of a day that's closed again say which correction they are" {
  on_new_machine(() => {
    first_run = after_day_1()
    expect read_file("shop/slips/1.txt") is some(paper) and not paper.contains("Correction")

    see(first_run, reopen + "{down}{down}3\rcy", ["Deposit $1,500.00"])
    expect_correction(first_run, 1)
    see(first_run, "p", ["gone to the printer"])
    expect_correction(first_run, 1)

    till = restart(first_run)
    see(till, reopen + "cy")
    expect_correction(till, 2)

    see(till, "\t\t")
    expect close_day_2(till).all(slip => not slip.contains("Correction"))
    see(till, back_tab + down.repeat(3) + "\r")
    expect_correction(till, 2)
  })
}

test "of two reasons not to close or reopen, the one about sales or counts comes first" {
  on_new_machine(() => {
    Exec.register("lp", Script {})
    till = start()
    see(till, "\tac", ["Enter every drawer's cash sales first"])
    see(till, back_tab + down.repeat(14) + "0{right}0\rc", [
      "Voucher 1 is unfinished. It needs an amount.",
    ])
    see(till, "\txy")
    _ = close_day(till)

    see(till, "100\r1\r{reopen}", ["Clear today's counts and sales"])
    see(till, "\t{down}{delete}{reopen}", ["First put the drawers"])
  })
}

test "a reopened day's proposal has no correction's number, and its last slips keep theirs" {
  on_new_machine(() => {
    till = after_day_1()
    see(till, reopen)
    _ = close_day(till)
    see(till, reopen + back_tab.repeat(2), ["Correcting #1", "Proposal, not closed yet"])
    expect not screen(till).contains("Correction")

    see(till, "p", ["These slips are printed when you close the day."])
    see(till, "\t{down}{down}\r", ["Correction 1"])
    see(till, "p", ["This day has been reopened."])
    expect Exec.calls.size == 2
  })
}

test "a purchase that's changed before reopening keeps the plan, and one changed after doesn't" {
  on_new_machine(() => {
    till = start_with(bakery_book(bakery_vouchers()))
    _ = close_day(till)
    change_purchase = "\t\t{right}20\r{back_tab}{back_tab}"
    (keys, deposit, openings) = each(
      (change_purchase + reopen, "$800.00\n8 x $50 $400.00\n20 x $20 bill", "$1,900.00 $380.00"),
      (reopen + change_purchase, "$2,000.00\n8 x $50 $400.00\n80 x $20 bill", "$900.00 $180.00"),
    )
    see(till, keys + down.repeat(14) + "585.50\r", ["Result exact exact"])
    expect_all(close_day(till)[2], ["Deposit {deposit}"])
    see(till, "", ["Opened with {openings}"])
  })
}
