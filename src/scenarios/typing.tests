// Keys as a terminal sends them.
import server/scenarios
import ../key_codes { back_tab, delete, down, escape, right }
import ./days { after_day_1, day_1 }
import ./driver { book_text, on_new_machine, saved_book, screen, see, start }

with scenarios

test "q quits only once the number is accepted, and then it's there on the next run" {
  on_new_machine(() => {
    till = start()
    see(till, down.repeat(5) + "1q", ["1q_"])
    expect till.wait_for_exit(1s) is none

    till.type_text("\x7f\rq")
    expect till.wait_for_exit(1s) == 0
    expect screen(start()).contains("$50.00")
  })
}

test "each cell refuses a stray letter, or being cleared, in its own words" {
  on_new_machine(() => {
    till = start()
    see(till, "\ta4\r\t{back_tab}")
    before = book_text()
    (keys, reason) = each(
      ("3x5\r", "Type 1 for Paid out, 2 for Put in, 3 for Passed or 4 for To safe."),
      ("{right}3x5\r", "There's no such drawer"),
      (right.repeat(3) + "3x5\r", "The number of bills is a whole number"),
      (right.repeat(4) + "3x5\r", "Only bills go to the safe"),
      ("\t3x5\r", "Type just one number"),
      ("\t{delete}", "A price or a payment goes in steps of 50c"),
      ("\t{right}{right}{delete}", "The number of customers is from 1 to 999"),
    )
    see(till, keys, [reason])
    see(till, escape)
    expect book_text() == before
  })
}

test "a line feed after a count is an Enter, and with a carriage return it's still one" {
  on_new_machine(() => {
    (keys, rows, counted) = each(
      ("2\n5\n8\n", "$1,000 2 · 2\n$500 5 · 5\n$200 8 · 8", "$6,100.00"),
      ("2\r\n5\r\n8\r\n", "$1,000 2 · 2\n$500 5 · 5\n$200 8 · 8", "$6,100.00"),
      ("2\n\n5\n8\n", "$1,000 2 · 2\n$500 · · ·\n$200 5 · 5\n$100 8 · 8", "$3,800.00"),
    )
    till = start()
    if each(true, false) {
      see(till, down + keys)
    } else {
      see(till, down)
      for key in keys.chars { see(till, "{key}") }
    }

    see(till, "", [rows, "Counted {counted}"])
  })
}

test "a line feed ends a note, and shows a closing's slips" {
  on_new_machine(() => {
    till = after_day_1()
    see(till, "\ta\n\n5\npan\na")
    expect saved_book().vouchers.map(voucher => voucher.note) == ["pan", ""]
    see(till, "{back_tab}{back_tab}{down}{down}\n", ["Closing {day_1}"])
  })
}
