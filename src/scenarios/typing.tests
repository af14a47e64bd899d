// Keys as a terminal sends them.
import server/scenarios
import ../key_codes { back_tab, down }
import ./days { after_day_1, day_1 }
import ./driver { on_new_machine, saved_book, screen, see, start }

with scenarios

test "q quits only once the number is accepted, and then it's there on the next run" {
  on_new_machine(() => {
    till = start()
    see(till, down.repeat(5) + "1q", ["1q_"])
    expect till.wait_for_exit(1s) is none

    till.type_text("\x7f\rq")
    expect till.wait_for_exit(1s) == 0
    expect screen(start()).contains("$50.00")
  })
}

test "a line feed after a count is an Enter, and with a carriage return it's still one" {
  on_new_machine(() => {
    (keys, rows, counted) = each(
      ("2\n5\n8\n", "$1,000 2 · 2\n$500 5 · 5\n$200 8 · 8", "$6,100.00"),
      ("2\r\n5\r\n8\r\n", "$1,000 2 · 2\n$500 5 · 5\n$200 8 · 8", "$6,100.00"),
      ("2\n\n5\n8\n", "$1,000 2 · 2\n$500 · · ·\n$200 5 · 5\n$100 8 · 8", "$3,800.00"),
    )
    till = start()
    if each(true, false) {
      see(till, down + keys)
    } else {
      see(till, down)
      for key in keys.chars { see(till, "{key}") }
    }

    see(till, "", [rows, "Counted {counted}"])
  })
}

test "a line feed ends a note, and shows a closing's slips" {
  on_new_machine(() => {
    till = after_day_1()
    see(till, "\ta\n\n5\npan\na")
    expect saved_book().vouchers.map(voucher => voucher.note) == ["pan", ""]
    see(till, "{back_tab}{back_tab}{down}{down}\n", ["Closing {day_1}"])
  })
}
