// Entering vouchers, and closing and reopening days that have them.
import server/scenarios { HostProcess }
import ../book { Closing, Entry }
import ../cash { Cash }
import ../key_codes { back_tab, down, escape, left, reopen, right }
import ../samples { bakery_book, bakery_voucher_keys, bakery_vouchers }
import ../screen_text { expect_all }
import ./driver {
  close_day, closings_saved, on_new_machine, restart, saved_book, screen, see, start, start_with,
}

with scenarios

test "vouchers are saved as they're entered, and change the results but not the need" {
  on_new_machine(() => {
    first_run = start_with(bakery_book())
    see(first_run, "c", ["short $500.00", "over $160.00", "Deposit: $600.00"])
    see(first_run, "n\t" + bakery_voucher_keys)
    expect saved_book().vouchers == bakery_vouchers()

    till = restart(first_run)
    see(till, "", ["Vouchers -$485.50 +$160.00", "Result short $14.50 exact"])
    see(till, "\t", [
      "1 Paid out 1 $185.50 azúcar\n2 To safe 1 4 $50 $200.00\n3 Passed 1 2 $100.00\n"
        + "4 Put in 2 $60.00 cambio",
    ])
    see(till, "\t\t", ["$5 50 / 50"])
  })
}

test "what a voucher can't hold is refused, and isn't stored" {
  on_new_machine(() => {
    (way, typed, reason) = each(
      ("\r\r", "0", "An amount goes in steps of 50c"),
      ("\r\r", "12.30", "An amount goes in steps of 50c"),
      ("\r\r", "1,000,000", "to $999,999.50"),
      ("\r\r", "3x50", "Type just one number"),
      ("4\r\r", "0", "from 1 to 9,999"),
      ("4\r\r", "10,000", "from 1 to 9,999"),
      ("4\r\r\r", "$20 coin", "and no coins"),
      ("\r", "3", "no such drawer"),
      ("3\r\r", "1", "to a different drawer"),
      ("\r\r\r", "n".repeat(31), "up to 30 characters"),
    )
    till = start()
    see(till, "\ta" + way)
    before = saved_book()
    see(till, typed + "\r", [reason, "{typed}_"])
    see(till, escape)
    expect saved_book() == before and before.vouchers.size == 1
  })
}

test "a voucher needs its amount before the day can close, and its whole note is printed" {
  on_new_machine(() => {
    var book = bakery_book()
    book.entries = [Entry { number: 1, sales: 0 }]
    till = start_with(book)
    see(till, "\tac", ["Voucher 1 is unfinished. It needs an amount."])
    expect closings_saved() == 0

    note = "azúcar, café y piñón de Ñuñoa."
    see(till, "\r\r500\r{note}\r", [note])
    paper = close_day(till)
    expect note.char_count() == 30
    expect_all(paper[0], ["Paid out -$500.00\n{note}\n", "Result over $500.00"])
    expect paper.all(slip => slip.lines().all(row => row.char_count() <= 32))
  })
}

const same_openings = "Opened with $1,900.00 $380.00"

test "a day is closed with its vouchers, and the safe's bills join its deposit" {
  on_new_machine(() => {
    till = start_with(bakery_book(bakery_vouchers()))
    see(till, "\t".repeat(4), ["nothing to swap"])
    see(till, "\t", ["Safe Deposit Counted", "$50 · · 4 8 4", "$200.00 $800.00 $2,880.00"])
    see(till, "c", ["Deposit: $800.00", "Rolls to order: $0.00"])
    see(till, "n")

    paper = close_day(till)
    expect_all(paper[0], [
      "$600.00\nPaid out -$185.50\nazúcar\nTo safe -$200.00\n4 x $50\nPassed -$100.00\n",
      "to Drawer 2\nCounted",
      "Put in the deposit $200.00\n10 x $20 bill",
    ])
    expect_all(paper[1], [
      "$120.00\nPassed +$100.00\nfrom Drawer 1\nPut in +$60.00\ncambio\nCounted",
      "Put in the deposit $400.00\n4 x $50 $200.00\n10 x $20 bill",
    ])
    expect_all(paper[2], [
      "Deposit $800.00\n8 x $50 $400.00\n20 x $20 bill $400.00",
      "From the safe $200.00",
      "Order nothing",
    ])
    see(till, "", [same_openings])
    see(till, back_tab, ["short $14.50 exact"])
    see(till, "\t\t", ["The day has no vouchers"])
  })
}

test "the safe's bills aren't kept as change, even for a drawer that needs them" {
  on_new_machine(() => {
    var book = bakery_book()
    counted = Cash.of([(10, :coin_10), (10, :coin_5), (10, :coin_2), (10, :coin_1)])
    book.entries = [Entry { number: 1, opening: 260, sales: 120, counted }]
    till = start_with(book)
    see(till, "\ta4\r\r10\r20\r\r\t\t", ["$20 bill 0 / 10"])

    paper = close_day(till)
    expect_all(paper[0], ["Result exact", "Opens tomorrow $580.00"])
    expect_all(paper[1], ["Deposit $200.00\n10 x $20 bill", "Order $400.00\n1 roll of $20 coin"])
  })
}

// The day of `bakery_book`, closed with its four vouchers.
fn after_closing_with_vouchers() -> (HostProcess, List<Text>) {
  till = start_with(bakery_book(bakery_vouchers()))
  paper = close_day(till)
  (till, paper)
}

test "correcting vouchers changes only the results and the safe's part of the deposit" {
  on_new_machine(() => {
    (till, before) = after_closing_with_vouchers()
    see(till, reopen + "\t\r\r200\r\r\r\r5\r{back_tab}", ["Result over $50.00 exact"])

    paper = close_day(till)
    expect_all(paper[2], ["Deposit $850.00", "From the safe $250.00"])
    for at in 0..2 {
      expect paper[at].cut_text("Put in the deposit").1
        == before[at].cut_text("Put in the deposit").1
    }

    see(till, "", [same_openings])
    see(till, back_tab, ["over $50.00 exact"])
  })
}

test "today's vouchers wait while yesterday is reopened, even after a restart" {
  on_new_machine(() => {
    (first_run, before) = after_closing_with_vouchers()
    closed = saved_book().closings[0]
    see(first_run, "\ta\r2\r30\rqueso\r{back_tab}{reopen}\t", ["azúcar", "4 Put in"])
    expect saved_book().vouchers == bakery_vouchers() and not screen(first_run).contains("queso")

    till = restart(first_run)
    expect close_day(till) == before.map(slip => slip.replace("\n=", "\nCorrection 1\n="))
    expect saved_book().closings == [Frozen.of(Closing { ..closed, corrections: 1 })]
    see(till, "\t", ["Note\n1 Paid out 2 $30.00 queso\n\n"])

    counts = down.repeat(4) + "19\r" + right + "7\r"
    sales = down.repeat(8) + "0{left}0\r"
    see(till, back_tab + counts + sales, ["Result exact exact"])
    expect_all(close_day(till)[2], ["Deposit $2,250.00", "From the safe nothing"])
  })
}
