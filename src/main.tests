// These tests run the real main on a simulated machine, where waiting takes no time.
import exec { Script }
import sim
import tasks
import ./book { Book, Closing, Entry }
import ./cash { Cash, Pesos, money }
import ./key_codes { back_tab, delete, down, escape, left, reopen, right, up }
import ./samples {
  bakery_book, bakery_voucher_keys, bakery_vouchers, closing_time, evening_book, mistaken_book,
}
import ./scenarios/driver {
  book_text, close_day, closings_saved, columns, on_new_machine, restart, saved_book, screen, see,
  set_clock, start, start_with,
}
import ./screen_text { expect_all }
import server/scenarios {
  HostProcess, becomes_true, main_host, move_clock, power_loss, read_file, remove_file,
  start_command, write_file,
}

with scenarios

test "the count is still there after the program ends, however it ends" {
  on_new_machine(() => {
    till = start()

    // This doesn't wait for the save, so it's the exit that has to make it.
    till.type_text("750\r2\r")
    expect becomes_true(1s, () => screen(till).contains("$2,000.00"))
    match each("q", "ctrl-c", "term", "kill") {
      "q" => till.type_text("q")
      "ctrl-c" => till.type_text("\x03")
      "term" => till.signal(:term)
      else => {
        _ = tasks.sleep(250ms)
        till.signal(:kill)
      }
    }

    _ = till.wait_for_exit(1s)
    again = start()
    expect screen(again).contains("$750.00") and screen(again).contains("$2,000.00")
  })
}

test "q is a success, and Ctrl-C isn't" {
  on_new_machine(() => {
    (key, code) = each(("q", 0), ("\x03", 130))
    till = start()
    till.type_text(key)
    expect till.wait_for_exit(1s) == code
  })
}

test "a second copy can't open the same folder" {
  on_new_machine(() => {
    first = start()
    second = start_command("shop", has_terminal: true)
    expect second.wait_for_exit(1s) == 1 and screen(second).contains("open in another window")
    see(first, "750\r", ["$750.00"])
  })
}

test "a damaged book is reported and left alone" {
  on_new_machine(() => {
    write_file("shop/book.json", "flour, eggs")
    till = start_command("shop", has_terminal: true)
    expect till.wait_for_exit(1s) == 1 and screen(till).contains("book.json is damaged")
    expect read_file("shop/book.json") == "flour, eggs"
  })
}

test "a damaged closing is reported by its number, and left alone" {
  on_new_machine(() => {
    var book = evening_book()
    book.close(closing_time())
    damaged = json.encode(book).replace("[0,50,50,", "[0,49,50,")
    write_file("shop/book.json", damaged)
    till = start_command("shop", has_terminal: true)
    expect till.wait_for_exit(1s) == 1 and screen(till).contains("damaged, in closing #1")
    expect read_file("shop/book.json") == damaged
  })
}

test "a failed save is shown, and tried again until it works" {
  on_new_machine(() => {
    till = start()
    main_host().edit_disk(disk => disk.free_bytes = 0)
    see(till, "750\r", ["Not saved"])
    main_host().edit_disk(disk => disk.free_bytes = 1 << 20)
    expect becomes_true(1s, () => not screen(till).contains("Not saved"))
    expect read_file("shop/book.json") is some(saved) and saved.contains("750.00")
  })
}

test "quitting with changes that can't be saved is a failure" {
  on_new_machine(() => {
    till = start()
    main_host().edit_disk(disk => disk.free_bytes = 0)
    till.type_text("750\rq")
    expect till.wait_for_exit(1s) == 1 and screen(till).contains("weren't saved")
  })
}

test "it says so if there's no terminal" {
  on_new_machine(() => {
    result = scenarios.run_command("shop")
    expect result.exit_code == 1 and result.stderr.contains("can't use the terminal")
  })
}

test "closing saves the day and prints its slips, and p prints them again" {
  on_new_machine(() => {
    till = start_with(evening_book())
    see(till, "cy", ["gone to the printer"])
    expect closings_saved() == 1 and Exec.calls == [["lp", "--", "./shop/slips/1.txt"]]
    expect read_file("shop/slips/1.txt") is some(paper)
      and paper.split('\x0c').map(slip => slip.cut('\n').0) == ["DRAWER 1", "DRAWER 2", "BANK"]

    till.type_text("pq")
    expect till.wait_for_exit(1s) == 0 and Exec.calls.size == 2
  })
}

test "if the printer fails, the day is still closed and the slips are in a file" {
  on_new_machine(() => {
    see(start_with(evening_book(), lp: Script { code: 1 }), "cy", [
      "The slips are in shop/slips/1.txt",
    ])
    expect closings_saved() == 1 and read_file("shop/slips/1.txt") is not none
  })
}

test "slips aren't printed until the closing has been saved" {
  on_new_machine(() => {
    till = start_with(evening_book())
    main_host().edit_disk(disk => disk.free_bytes = 0)
    see(till, "cy", ["Not saved"])
    expect closings_saved() == 0 and Exec.calls.is_empty()

    main_host().edit_disk(disk => disk.free_bytes = 1 << 20)
    see(till, "", ["gone to the printer"])
    expect closings_saved() == 1 and Exec.calls.size == 1
  })
}

test "whatever fails during a closing, the book is whole, and has any day that was printed" {
  on_new_machine(() => {
    till = start_with(evening_book())
    simulate(() => {
      till.type_text("cy")
      _ = tasks.sleep(1s)
    })

    power_loss()
    saved = saved_book()
    var expected = evening_book()
    if saved.closings.first() is some(closing) {
      expected.close(closing.time)
    } else {
      expect Exec.calls.is_empty() and read_file("shop/slips/1.txt") is none
    }

    expect saved == expected
    _ = start()
  })
}

test "if there's no lp, the day is still closed and the slips are in a file" {
  on_new_machine(() => {
    Exec.only_scripts = true
    write_file("shop/book.json", json.encode(evening_book()))
    see(start(), "cy", ["Not printed. The slips are in shop/slips/1.txt"])
    expect closings_saved() == 1
  })
}

test "slips that can't be written aren't sent to the printer" {
  on_new_machine(() => {
    write_file("shop/slips", "a file, where the folder should be")
    see(start_with(evening_book()), "cy", ["Not printed:"])
    expect closings_saved() == 1 and Exec.calls.is_empty()
  })
}

test "a book that can't be read isn't taken for a new one" {
  on_new_machine(() => {
    write_file("shop/book.json/inside", "")
    till = start_command("shop", has_terminal: true)
    expect till.wait_for_exit(1s) == 1 and screen(till).contains("can't read the book")
  })
}

const jammed = Script { code: 1, steps: [:sleep(2s)] }

test "a key that's pressed while lp is busy doesn't hide its failure" {
  on_new_machine(() => {
    till = start_with(evening_book(), lp: jammed)
    till.type_text("cy")
    _ = tasks.sleep(1s)
    till.type_text(down)
    _ = tasks.sleep(3s)
    expect screen(till).contains("Not printed")
  })
}

test "every closing that's sent to print is printed, or else named at the exit" {
  on_new_machine(() => {
    var book = evening_book()
    book.close(closing_time())
    book.entries = evening_book().entries
    write_file("shop/book.json", json.encode(book))
    jobs = [(2, each(false, true)), (1, each(false, true))]
    for (_, is_jammed) in jobs {
      Exec.register_once("lp", if is_jammed { jammed } else { Script {} })
    }

    // This closes the second day, and asks for the first day's slips again.
    till = start()
    till.type_text("cy\t" + down.repeat(3) + "\rp")
    _ = tasks.sleep(each(0s, 1s, 6s))
    till.type_text("q")
    exit_code = till.wait_for_exit(10s)
    for (number, is_jammed) in jobs {
      expect read_file("shop/slips/{number}.txt") is not none
      expect screen(till).replace("\n", "").contains("{number}.txt") == is_jammed
    }

    expect Exec.calls.size == 2 and exit_code == if jobs.any(job => job.1) { 1 } else { 0 }
  })
}

test "slips are no longer reported once they're printed, or their day is reopened" {
  on_new_machine(() => {
    Exec.register_once("lp", Script { code: 1 })
    till = start_with(evening_book())
    see(till, "cy", ["Not printed"])
    if each(true, false) {
      see(till, "p", ["gone to the printer"])
      see(till, "\t", ["Each drawer's result"])
    } else {
      see(till, "\try", ["Type a number"])
    }

    till.type_text("q")
    expect till.wait_for_exit(1s) == 0
  })
}

// Checks a day's name on its two slips and in the history, and comes back to the count.
fn expect_named(till: HostProcess, paper: [Text], name: Str) {
  expect paper.map(slip => slip.count("Closing {name}\n")) == [1, 1]
  see(till, back_tab, [name])
  see(till, "\t", ["same as today"])
}

test "a corrected day keeps its date after a restart, and so do the days after it" {
  on_new_machine(() => {
    set_clock("2027-01-09T20:15:00Z")
    first_run = start_with(mistaken_book())
    first_run.type_text(reopen + down.repeat(6) + "31\rq")
    expect first_run.wait_for_exit(1s) == 0

    till = start()
    paper = close_day(till)
    expect_named(till, paper, "#1 2027-01-02 21:30")
    expect ["over $110.00", " 21 x $20 bill", "$760.00"].all(text => paper[0].contains(text))

    till.type_text(down.repeat(14) + "0\r")
    expect_named(till, close_day(till), "#2 2027-01-09 20:15")

    till.type_text(reopen + down.repeat(14) + delete + down.repeat(3) + delete + reopen)
    again = close_day(till)
    expect_named(till, again, "#1 2027-01-02 21:30")
    expect again == paper.map(slip => slip.replace("Correction 1", "Correction 2"))

    set_clock("2027-01-10T22:00:00Z")
    till.type_text(down.repeat(14) + "0\r")
    expect_named(till, close_day(till), "#2 2027-01-09 20:15")
  })
}

test "q quits only once the number is accepted, and then it's there on the next run" {
  on_new_machine(() => {
    till = start()
    see(till, down.repeat(5) + "1q", ["1q_"])
    expect till.wait_for_exit(1s) is none

    till.type_text("\x7f\rq")
    expect till.wait_for_exit(1s) == 0
    expect screen(start()).contains("$50.00")
  })
}

// The day of `bakery_book`, closed with its four vouchers.
fn after_closing_with_vouchers() -> (HostProcess, List<Text>) {
  till = start_with(bakery_book(bakery_vouchers()))
  paper = close_day(till)
  (till, paper)
}

const same_openings = "Opened with $1,900.00 $380.00"

test "vouchers are saved as they're entered, and change the results but not the need" {
  on_new_machine(() => {
    first_run = start_with(bakery_book())
    see(first_run, "c", ["short $500.00", "over $160.00", "Deposit: $600.00"])
    see(first_run, "n\t" + bakery_voucher_keys)
    expect saved_book().vouchers == bakery_vouchers()

    till = restart(first_run)
    see(till, "", ["Vouchers -$485.50 +$160.00", "Result short $14.50 exact"])
    see(till, "\t", [
      "1 Paid out 1 $185.50 azúcar\n2 To safe 1 4 $50 $200.00\n3 Passed 1 2 $100.00\n"
        + "4 Put in 2 $60.00 cambio",
    ])
    see(till, "\t\t", ["$5 50 / 50"])
  })
}

test "a day is closed with its vouchers, and the safe's bills join its deposit" {
  on_new_machine(() => {
    till = start_with(bakery_book(bakery_vouchers()))
    see(till, "\t".repeat(4), ["nothing to swap"])
    see(till, "\t", ["Safe Deposit Counted", "$50 · · 4 8 4", "$200.00 $800.00 $2,880.00"])
    see(till, "c", ["Deposit: $800.00", "Rolls to order: $0.00"])
    see(till, "n")

    paper = close_day(till)
    expect_all(paper[0], [
      "$600.00\nPaid out -$185.50\nazúcar\nTo safe -$200.00\n4 x $50\nPassed -$100.00\n",
      "to Drawer 2\nCounted",
      "Put in the deposit $200.00\n10 x $20 bill",
    ])
    expect_all(paper[1], [
      "$120.00\nPassed +$100.00\nfrom Drawer 1\nPut in +$60.00\ncambio\nCounted",
      "Put in the deposit $400.00\n4 x $50 $200.00\n10 x $20 bill",
    ])
    expect_all(paper[2], [
      "Deposit $800.00\n8 x $50 $400.00\n20 x $20 bill $400.00",
      "From the safe $200.00",
      "Order nothing",
    ])
    see(till, "", [same_openings])
    see(till, back_tab, ["short $14.50 exact"])
    see(till, "\t\t", ["The day has no vouchers"])
  })
}

test "correcting vouchers changes only the results and the safe's part of the deposit" {
  on_new_machine(() => {
    (till, before) = after_closing_with_vouchers()
    see(till, reopen + "\t\r\r200\r\r\r\r5\r{back_tab}", ["Result over $50.00 exact"])

    paper = close_day(till)
    expect_all(paper[2], ["Deposit $850.00", "From the safe $250.00"])
    for at in 0..2 {
      expect paper[at].cut_text("Put in the deposit").1
        == before[at].cut_text("Put in the deposit").1
    }

    see(till, "", [same_openings])
    see(till, back_tab, ["over $50.00 exact"])
  })
}

test "today's vouchers wait while yesterday is reopened, even after a restart" {
  on_new_machine(() => {
    (first_run, before) = after_closing_with_vouchers()
    closed = saved_book().closings[0]
    see(first_run, "\ta\r2\r30\rqueso\r{back_tab}{reopen}\t", ["azúcar", "4 Put in"])
    expect saved_book().vouchers == bakery_vouchers() and not screen(first_run).contains("queso")

    till = restart(first_run)
    expect close_day(till) == before.map(slip => slip.replace("\n=", "\nCorrection 1\n="))
    expect saved_book().closings == [Frozen.of(Closing { ..closed, corrections: 1 })]
    see(till, "\t", ["Note\n1 Paid out 2 $30.00 queso\n\n"])

    counts = down.repeat(4) + "19\r" + right + "7\r"
    sales = down.repeat(8) + "0{left}0\r"
    see(till, back_tab + counts + sales, ["Result exact exact"])
    expect_all(close_day(till)[2], ["Deposit $2,250.00", "From the safe nothing"])
  })
}

test "a purchase that's changed before reopening keeps the plan, and one changed after doesn't" {
  on_new_machine(() => {
    (till, _) = after_closing_with_vouchers()
    change_purchase = "\t\t{right}20\r{back_tab}{back_tab}"
    (keys, deposit, openings) = each(
      (change_purchase + reopen, "$800.00\n8 x $50 $400.00\n20 x $20 bill", "$1,900.00 $380.00"),
      (reopen + change_purchase, "$2,000.00\n8 x $50 $400.00\n80 x $20 bill", "$900.00 $180.00"),
    )
    see(till, keys + down.repeat(14) + "585.50\r", ["Result exact exact"])
    expect_all(close_day(till)[2], ["Deposit {deposit}"])
    see(till, "", ["Opened with {openings}"])
  })
}

test "the safe's bills aren't kept as change, even for a drawer that needs them" {
  on_new_machine(() => {
    var book = bakery_book()
    counted = Cash.of([(10, :coin_10), (10, :coin_5), (10, :coin_2), (10, :coin_1)])
    book.entries = [Entry { number: 1, opening: 260, sales: 120, counted }]
    till = start_with(book)
    see(till, "\ta4\r\r10\r20\r\r\t\t", ["$20 bill 0 / 10"])

    paper = close_day(till)
    expect_all(paper[0], ["Result exact", "Opens tomorrow $580.00"])
    expect_all(paper[1], ["Deposit $200.00\n10 x $20 bill", "Order $400.00\n1 roll of $20 coin"])
  })
}

test "what a voucher can't hold is refused, and isn't stored" {
  on_new_machine(() => {
    (way, typed, reason) = each(
      ("\r\r", "0", "An amount goes in steps of 50c"),
      ("\r\r", "12.30", "An amount goes in steps of 50c"),
      ("\r\r", "1,000,000", "to $999,999.50"),
      ("\r\r", "3x50", "Type just one number"),
      ("4\r\r", "0", "from 1 to 9,999"),
      ("4\r\r", "10,000", "from 1 to 9,999"),
      ("4\r\r\r", "$20 coin", "and no coins"),
      ("\r", "3", "no such drawer"),
      ("3\r\r", "1", "to a different drawer"),
      ("\r\r\r", "n".repeat(31), "up to 30 characters"),
    )
    till = start()
    see(till, "\ta" + way)
    before = saved_book()
    see(till, typed + "\r", [reason, "{typed}_"])
    see(till, escape)
    expect saved_book() == before and before.vouchers.size == 1
  })
}

test "a drawer can be removed only once no voucher names it" {
  on_new_machine(() => {
    till = start()
    see(till, "\ta3\r\r2\r50\r\r{back_tab}{right}x", ["Drawer 2", "A voucher names Drawer 2"])
    see(till, "\txy{back_tab}{right}x", ["Drawer 1 All"])
  })
}

test "a voucher needs its amount before the day can close, and its whole note is printed" {
  on_new_machine(() => {
    var book = bakery_book()
    book.entries = [Entry { number: 1, sales: 0 }]
    till = start_with(book)
    see(till, "\tac", ["Voucher 1 is unfinished. It needs an amount."])
    expect closings_saved() == 0

    note = "azúcar, café y piñón de Ñuñoa."
    see(till, "\r\r500\r{note}\r", [note])
    paper = close_day(till)
    expect note.char_count() == 30
    expect_all(paper[0], ["Paid out -$500.00\n{note}\n", "Result over $500.00"])
    expect paper.all(slip => slip.lines().all(row => row.char_count() <= 32))
  })
}

test "a voucher for a drawer that isn't there is reported, and the book is left alone" {
  on_new_machine(() => {
    damaged = json.encode(bakery_book(bakery_vouchers())).replace(`"to":2`, `"to":3`)
    write_file("shop/book.json", damaged)
    till = start_command("shop", has_terminal: true)
    expect till.wait_for_exit(1s) == 1 and screen(till).contains("a voucher names a drawer")
    expect read_file("shop/book.json") == damaged
  })
}

// A new folder in which `a` has been pressed once. The cursor is at the top of Drawer 1's column.
fn start_with_three_drawers() -> HostProcess {
  Exec.register("lp", Script {})
  till = start()
  see(till, "a{left}{left}", [columns([1, 2, 3])])
  till
}

test "the middle drawer is removed, and stays removed after a restart" {
  on_new_machine(() => {
    till = start_with_three_drawers()
    see(till, right + down.repeat(14) + "x", [columns([1, 3])])
    see(till, "7\r", ["Cash sales not entered $7.00 $7.00"])
    see(restart(till), "", [columns([1, 3])])
  })
}

// Types down a column, from "Opened with" to "Cash sales". The counts go from the $1,000 down.
fn column_keys(opening: Int, counts: [Int; 12], sales: Int) -> Text {
  "{opening}\r" + counts.map(count => "{count}\r").join("") + "{sales}\r"
}

test "Drawers 1 and 3 swap, get their slips and open tomorrow under their own numbers" {
  on_new_machine(() => {
    till = start_with_three_drawers()
    see(till, "\t\t" + "x".repeat(11) + "12\r50\r{back_tab}{back_tab}")
    see(till, column_keys(1_000, [0, 0, 0, 0, 0, 30, 0, 40, 10, 10, 9, 0], 120) + "\r{right}")
    see(till, column_keys(461, [0, 0, 0, 5, 0, 0, 0, 0, 10, 10, 11, 0], 120))
    before = saved_book().entries
    see(till, left + "x", [columns([1, 3]), "$1,000.00 $461.00", "Counted $1,079.00 $581.00"])
    expect saved_book().entries == [before[0], before[2]]

    see(till, "\t".repeat(4), ["1 to 3 3 to 1", "$100 · 3", "$20 bill 10 ·", "$10 10 ·"])
    see(till, "c", ["Drawer 1: short $41.00", "Drawer 3: exact"])
    see(till, "n")

    paper = close_day(till)
    expect paper.map(slip => slip.cut('\n').0) == ["DRAWER 1", "DRAWER 3", "BANK"]
    expect_all(paper[0], ["Give to Drawer 3 $300.00", "Get from Drawer 3 $300.00"])
    expect_all(paper[1], ["Give to Drawer 1 $300.00", "Get from Drawer 1 $300.00"])
    expect_all(paper[2], ["Deposit $700.00", "Order $50.00\n1 roll of $1 $50.00"])
    see(till, "", [columns([1, 3]), "Opened with $629.00 $381.00"])
    see(till, back_tab, ["\nDrawer 1 Drawer 3\n", "short $41.00 exact"])
  })
}

test "drawers come back from the lowest number up, and a count stays with its own" {
  on_new_machine(() => {
    till = start_with_three_drawers()
    see(till, right.repeat(2) + down.repeat(5) + "4\r{left}{left}xx", [columns([3])])
    see(till, "a", [columns([1, 3]), "$50 · 4 4"])
    see(till, "a", [columns([1, 2, 3]), "$50 · · 4 4"])
    see(till, "a")

    counted = Cash.of([(4, :bill_50)])
    expect saved_book().entries == [
      Entry { number: 1 },
      Entry { number: 2 },
      Entry { number: 3, counted },
      Entry { number: 4 },
    ]
  })
}

test "a drawer with anything in its column, or cash passed to it, isn't removed" {
  on_new_machine(() => {
    in_use = "Clear Drawer 2's column"
    (keys, reason) = each(
      (right + "100\r", in_use),
      (right + down.repeat(9) + "1\r", in_use),
      (right + down.repeat(14) + "0\r", in_use),
      (right + down.repeat(17) + "500{up}", in_use),
      ("\ta3\r\r2\r50\r\r{back_tab}{right}", "A voucher names Drawer 2"),
      (right.repeat(3), "Move to a drawer's column"),
    )
    till = start_with_three_drawers()
    see(till, keys)
    before = saved_book()
    see(till, "x", [reason, columns([1, 2, 3])])
    expect saved_book() == before
  })
}

test "x removes drawers from the last one down, until just one is left" {
  on_new_machine(() => {
    till = start_with_three_drawers()
    see(till, right.repeat(2) + "x", [columns([1, 2])])
    see(till, "x", [columns([1])])
    see(till, "x", [columns([1]), "Drawer 1 can't be removed"])
  })
}

test "without Drawer 1, a voucher starts with Drawer 2, and can't be given Drawer 1" {
  on_new_machine(() => {
    till = start_with_three_drawers()
    see(till, "x\ta", ["1 Paid out 2 ?"])
    see(till, "\r1\r", ["no such drawer"])
    see(till, escape)
    see(till, "\r30\r\r{back_tab}", [columns([2, 3]), "Vouchers -$30.00 $0.00"])
  })
}

test "a drawer that was removed today stops a reopening, until it's added again" {
  on_new_machine(() => {
    till = start_with_three_drawers()
    see(till, down.repeat(14) + "0{right}0{right}0\r")
    _ = close_day(till)
    see(till, right + "x" + reopen, ["First put the drawers"])
    expect closings_saved() == 1

    see(till, "\ta" + reopen, [columns([1, 2, 3]), "Cash sales $0.00 $0.00 $0.00"])
    expect closings_saved() == 0
  })
}

// From the top of the only drawer's column. Nothing is needed for tomorrow, so all of it is banked.
fn day_keys(bills_of_500: Int, sales: Int) -> Text {
  "{down}{down}{bills_of_500}" + down.repeat(12) + "{sales}\r0\r"
}

const day_1 = "#1 2027-01-08 21:30"
const day_2 = "#2 2027-01-09 20:15"

// Drawer 1 alone has 4 x $500, and is exact.
fn after_day_1() -> HostProcess {
  Exec.register("lp", Script {})
  set_clock("2027-01-08T21:30:00Z")
  till = start()
  see(till, right + "x" + day_keys(4, 2_000))
  _ = close_day(till)
  set_clock("2027-01-09T20:15:00Z")
  till
}

// On the second day it has 3 x $500, and is $100 short.
fn close_day_2(till: HostProcess) -> List<Text> {
  see(till, day_keys(3, 1_600))
  close_day(till)
}

fn after_day_2() -> HostProcess {
  till = after_day_1()
  _ = close_day_2(till)
  till
}

// Turns through all the pages, and counts those that have the text.
fn pages_with(till: HostProcess, text: Str) -> Int {
  var count = 0
  for _ in 0..9 {
    see(till, "\t")
    if screen(till).contains(text) { count += 1 }
  }

  count
}

test "a reopened day is named on every page, and stays in the history until it's closed again" {
  on_new_machine(() => {
    till = after_day_2()
    expect pages_with(till, "Correcting") == 0

    see(till, reopen)
    expect pages_with(till, "Correcting {day_2}") == 9
    see(till, back_tab, ["{day_2} reopened short $100.00", "Short in all $100.00"])

    see(till, "\t" + down.repeat(14) + "1500\rc", ["Drawer 1: exact", "Drawer 1: short $100.00"])
    expect screen(till).contains("│ Correcting {day_2}")

    see(till, "y", ["gone to the printer"])
    expect pages_with(till, "Correcting") == 0
    see(till, "\t", ["Short in all $0.00\nOver in all $0.00\n{day_2} exact\n{day_1} exact\n\n"])
  })
}

test "after going back two days, the second is still named, and its last slips can be seen" {
  on_new_machine(() => {
    first_run = after_day_2()
    clear = down.repeat(2) + delete + down.repeat(12) + delete + down.repeat(3) + delete
    see(first_run, reopen + clear + reopen, ["Correcting {day_1}"])
    see(first_run, back_tab, ["{day_2} reopened short $100.00\n{day_1} reopened exact"])
    see(first_run, "cy", ["gone to the printer"])

    till = restart(first_run)
    see(till, "", ["Correcting {day_2}", "Counted $0.00"])
    see(till, back_tab, ["{day_2} reopened short $100.00\n{day_1} exact"])
    see(till, "{down}{down}\r", ["Closing {day_2}", "Deposit $1,500.00", "3 x $500"])

    see(till, "p", ["printed when it's closed again"])
    expect Exec.calls.size == 3
  })
}

const records_changed = "the records have changed. Quit and start again."

// The first window's lock goes with the old folder, so a second window can open the copy.
fn replace_folder_with_copy() {
  saved = book_text()
  main_host().run_function(() => io.rename("shop", "old"))
  write_file("shop/book.json", saved)
}

test "a window doesn't save over the day that another has closed in a copy of its folder" {
  on_new_machine(() => {
    Exec.register("lp", Script {})
    first = start()
    see(first, "100\r")
    replace_folder_with_copy()

    second = start()
    see(second, down.repeat(14) + "500{right}700\rcy", ["gone to the printer"])
    second.type_text("q")
    expect second.wait_for_exit(1s) == 0
    left_by_second = book_text()

    see(first, "3\r")
    expect book_text() == left_by_second and screen(first).contains(records_changed)
    first.type_text("q")
    expect first.wait_for_exit(1s) == 1 and screen(first).contains("weren't saved")
    expect book_text() == left_by_second
    see(start(), back_tab, ["#1 ", "short $600.00 short $700.00"])
  })
}

test "a backup that's put back while the window is open is left alone, and nothing is printed" {
  on_new_machine(() => {
    till = after_day_1()
    backup = book_text()
    _ = close_day_2(till)
    write_file("shop/book.json", backup)

    see(till, each(down.repeat(14) + "0\rcy", "{back_tab}{down}{down}\rp"))
    expect book_text() == backup and screen(till).contains(records_changed)
    till.type_text("q")
    expect till.wait_for_exit(1s) == 1 and book_text() == backup
    expect Exec.calls.size == 2 and read_file("shop/slips/3.txt") is none
  })
}

test "a book that's deleted while the window is open is saved again" {
  on_new_machine(() => {
    till = after_day_2()
    remove_file("shop/book.json")
    see(till, each("5\r", "{back_tab}{down}{down}\rp", "q"))
    expect closings_saved() == 2
  })
}

type Meddling = nothing | put_back(u8) | overwrite(Text) | delete
type Work = enter(u8) | close | print
type Turns = List<(Meddling, Work)> where it.size <= 6

// These begin and end at the top of the count.
fn Work.keys(self) -> Text {
  match self {
    :enter(amount) => "{amount}\r{up}"
    :close => down.repeat(14) + "0\rcy\t\t"
    :print => "{back_tab}{down}{down}\rp\t\t"
  }
}

test "a window saves and prints unless book.json isn't as it left it" (turns: Turns) {
  on_new_machine(() => {
    till = start_with(mistaken_book())

    // What the window has read or saved, with the latest last.
    var versions: List<Text> = [book_text()]
    for (meddling, work) in turns {
      match meddling {
        :nothing => {}
        :put_back(pick) => write_file("shop/book.json", versions[pick % versions.size])
        :overwrite(text) => write_file("shop/book.json", text)
        :delete => if read_file("shop/book.json") is not none { remove_file("shop/book.json") }
      }

      (before, printed) = (read_file("shop/book.json"), Exec.calls.size)
      see(till, work.keys())
      if before is some(found) and found != versions.last() {
        expect book_text() == found and Exec.calls.size == printed
        expect screen(till).contains(records_changed)
      } else {
        expect not screen(till).contains("Not saved")
        expect work is :enter(_) or Exec.calls.size > printed
        expect_all(screen(till), ["Opened with {money(saved_book().entries[0].opening)}"])
        versions.push(book_text())
      }
    }
  })
}

test "quitting with nothing to save is a success, even if the records are replaced or moved" {
  on_new_machine(() => {
    till = start_with(evening_book())
    is_moved = each(true, false)
    if is_moved {
      main_host().run_function(() => io.rename("shop", "old"))
    } else {
      write_file("shop/book.json", "newer")
    }

    till.type_text("q")
    expect till.wait_for_exit(1s) == 0
    expect read_file("shop/book.json") == if is_moved { none } else { some("newer") }
  })
}

test "quitting says so if a deleted book can't be saved again" {
  on_new_machine(() => {
    till = start_with(evening_book())
    remove_file("shop/book.json")
    main_host().edit_disk(disk => disk.free_bytes = 0)
    till.type_text("q")
    expect till.wait_for_exit(1s) == 1 and screen(till).contains("may not be on record")
  })
}

test "of two windows that save at the same time, one is saved and the other is told" {
  on_new_machine(() => {
    first = start_with(evening_book())
    replace_folder_with_copy()
    second = start()
    operation = each(1..=30)
    (_, paused) = sim.pause_at_file_operation(
      operation,
      1s,
      () => see(first, "111\r"),
      _ => see(second, "222\r"),
    )

    if operation == 30 { expect paused is none }  // So no operation was left out.
    if paused is none { second.type_text("222\r") }
    _ = tasks.sleep(2s)
    for (till, opening) in [(first, Pesos(111)), (second, Pesos(222))] {
      expect screen(till).contains(records_changed) == (saved_book().entries[0].opening != opening)
    }

    expect saved_book().entries[0].opening != evening_book().entries[0].opening
  })
}

test "a signal in the middle of a save loses nothing, and isn't taken for a change" {
  on_new_machine(() => {
    till = start_with(evening_book())
    (_, paused) = sim.pause_at_file_operation(
      each(1..=30),
      1s,
      () => see(till, "111\r"),
      _ => till.signal(:term),
    )

    if paused is none { till.signal(:term) }
    expect till.wait_for_exit(5s) is not none
    expect saved_book().entries[0].opening == 111 and not screen(till).contains("have changed")
  })
}

test "a line feed after a count is an Enter, and with a carriage return it's still one" {
  on_new_machine(() => {
    (keys, rows, counted) = each(
      ("2\n5\n8\n", "$1,000 2 · 2\n$500 5 · 5\n$200 8 · 8", "$6,100.00"),
      ("2\r\n5\r\n8\r\n", "$1,000 2 · 2\n$500 5 · 5\n$200 8 · 8", "$6,100.00"),
      ("2\n\n5\n8\n", "$1,000 2 · 2\n$500 · · ·\n$200 5 · 5\n$100 8 · 8", "$3,800.00"),
    )
    till = start()
    if each(true, false) {
      see(till, down + keys)
    } else {
      see(till, down)
      for key in keys.chars { see(till, "{key}") }
    }

    see(till, "", [rows, "Counted {counted}"])
  })
}

test "a line feed ends a note, and shows a closing's slips" {
  on_new_machine(() => {
    till = after_day_1()
    see(till, "\ta\n\n5\npan\na")
    expect saved_book().vouchers.map(voucher => voucher.note) == ["pan", ""]
    see(till, "{back_tab}{back_tab}{down}{down}\n", ["Closing {day_1}"])
  })
}

// Checks the first day's two slips, on the screen and in the file that was sent to the printer.
fn expect_correction(till: HostProcess, number: Int) {
  name = "Closing {day_1}"
  expect_all(screen(till), ["{name} {name}\nCorrection {number} Correction {number}\n="])
  expect read_file("shop/slips/1.txt") is some(paper)
    and paper.count("{name}\nCorrection {number}\n=") == 2
}

test "the slips of a day that's closed again say which correction they are" {
  on_new_machine(() => {
    first_run = after_day_1()
    expect read_file("shop/slips/1.txt") is some(paper) and not paper.contains("Correction")

    see(first_run, reopen + "{down}{down}3\rcy", ["Deposit $1,500.00"])
    expect_correction(first_run, 1)
    see(first_run, "p", ["gone to the printer"])
    expect_correction(first_run, 1)

    till = restart(first_run)
    see(till, reopen + "cy")
    expect_correction(till, 2)

    see(till, "\t\t")
    expect close_day_2(till).all(slip => not slip.contains("Correction"))
    see(till, back_tab + down.repeat(3) + "\r")
    expect_correction(till, 2)
  })
}

test "saved slips with no book are reported and left alone, until they're moved out" {
  on_new_machine(() => {
    first_run = after_day_1()
    first_run.type_text("q")
    expect first_run.wait_for_exit(1s) == 0
    remove_file("shop/book.json")
    before = main_host().edit_disk(disk => disk.files)

    till = start_command("shop", has_terminal: true)
    expect till.wait_for_exit(1s) == 1 and screen(till).contains("book.json is missing")
    expect main_host().edit_disk(disk => disk.files) == before

    moved: Path = each("shop/slips", "shop/slips/1.txt")
    main_host().run_function(() => io.rename(moved, "old"))
    see(start(), "", [columns([1, 2]), "Opened with $0.00 $0.00"])
  })
}

type Mishap = nothing | lose_book | put_back(u8)
type Mishaps = List<Mishap> where it.size <= 5

fn saved_slips() -> List<Text> {
  paths = main_host().edit_disk(disk => disk.files.keys())
  paths.filter(path => path.contains("shop/slips/")).filter_map(path => read_file(path))
}

test "no day's saved slips are lost, whatever happens to the book between days" (mishaps: Mishaps) {
  on_new_machine(() => {
    Exec.register("lp", Script {})
    var backups: List<Text> = [json.encode(mistaken_book())], printed = List<Text>()
    write_file("shop/book.json", backups[0])
    for mishap in mishaps {
      match mishap {
        :nothing => {}
        :lose_book => if read_file("shop/book.json") is not none { remove_file("shop/book.json") }
        :put_back(pick) => write_file("shop/book.json", backups[pick % backups.size])
      }

      // If it starts at all, a day is closed.
      move_clock(24h)
      till = start_command("shop", has_terminal: true)
      if till.wait_for_exit(1s) is none {
        see(till, down.repeat(14) + "0{right}")
        if screen(till).contains("Drawer 2") { see(till, "0\r") }
        printed.push(close_day(till).join("\x0c"))
        backups.push(book_text())
        till.type_text("q")
        expect till.wait_for_exit(1s) == 0
      } else {
        expect read_file("shop/book.json") is none and not printed.is_empty()
      }

      expect saved_slips().sorted() == printed.sorted()
    }
  })
}

test "after a backup is put back, the slips of the days that it lacks are set aside" {
  on_new_machine(() => {
    var till = after_day_1(), papers = List<Text>()
    backup = book_text()
    for _ in 0..3 {
      papers.push(close_day_2(till).join("\x0c"))
      write_file("shop/book.json", backup)
      till = restart(till)
      move_clock(24h)
    }

    for at, name in ["2-old-1", "2-old-2", "2"] {
      expect read_file("shop/slips/{name}.txt") == papers[at]
    }

    // A day's own slips are replaced when it's corrected.
    see(till, reopen + "cy", ["gone to the printer"])
    expect saved_slips().size == 4
  })
}
