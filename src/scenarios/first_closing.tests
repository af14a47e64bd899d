// The example in README.md, key for key.
import exec { Script }
import server/scenarios
import ../key_codes { back_tab, down }
import ../screen_text { expect_all }
import ./driver { close_day, on_new_machine, see, set_clock, start }

with scenarios

test "a first closing, from an empty folder to the slips" {
  on_new_machine(() => {
    Exec.register("lp", Script {})
    set_clock("2027-01-08T21:30:00Z")
    till = start()
    see(till, "\t\t" + "x".repeat(11) + "12\r20\r{back_tab}{back_tab}")
    see(till, "530\r{down}1\r{down}1\r" + down.repeat(9) + "120\r")
    see(till, "\r130\r" + down.repeat(8) + "30\r30\r40\r{down}{down}120\r")
    see(till, "c", [
      "Drawer 1: short $50.00",
      "Drawer 2: exact",
      "Deposit: $600.00",
      "Rolls to order: $0.00",
    ])
    see(till, "n")

    paper = close_day(till)
    coins = "$100.00\n14 x $5 $70.00\n10 x $2 $20.00\n10 x $1 $10.00"
    expect_all(paper[0], [
      "Closing #1 2027-01-08 21:30",
      "Counted $600.00\nResult short $50.00",
      "Give to Drawer 2 $100.00\n1 x $100",
      "Get from Drawer 2 {coins}",
      "Put in the deposit $500.00",
      "Opens tomorrow $100.00",
    ])
    expect_all(paper[1], [
      "Give to Drawer 1 {coins}",
      "Put in the deposit $100.00",
      "Opens tomorrow $150.00",
    ])
    expect_all(paper[2], ["Deposit $600.00\n1 x $500 $500.00\n1 x $100 $100.00", "Order nothing"])
  })
}
