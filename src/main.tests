// These tests run the real main on a simulated machine, where waiting takes no time.
import exec { Script }
import tasks
import time
import extra/tui
import ./book { Book }
import ./samples { closing_time, evening_book, mistaken_book }
import server/scenarios {
  HostProcess, becomes_true, main_host, move_clock, power_loss, read_file, start_command,
  write_file,
}

with scenarios

fn screen(till: HostProcess) -> Text {
  var pane = tui.Pane.new(80, 24, 0)
  _ = pane.push(till.terminal_output().bytes)
  pane.frame(0).text()
}

// Types the keys, and waits for the screen to show the text.
fn press(till: HostProcess, keys: Str, expected: Str) {
  till.type_text(keys)
  expect becomes_true(1s, () => screen(till).contains(expected))
}

fn start() -> HostProcess {
  till = start_command("shop", has_terminal: true)
  press(till, "", "Opened with")
  till
}

test "the count is still there after the program ends, however it ends" {
  scenarios.run(main, autostart: false, () => {
    till = start()
    press(till, "750\r2\r", "$2,000.00")
    match each("q", "ctrl-c", "term", "kill") {
      "q" => till.type_text("q")
      "ctrl-c" => till.type_text("\x03")
      "term" => till.signal(:term)
      else => {
        _ = tasks.sleep(250ms)
        till.signal(:kill)
      }
    }

    _ = till.wait_for_exit(1s)
    again = start()
    expect screen(again).contains("$750.00") and screen(again).contains("$2,000.00")
  })
}

test "q is a success, and Ctrl-C isn't" {
  scenarios.run(main, autostart: false, () => {
    (key, code) = each(("q", 0), ("\x03", 130))
    till = start()
    till.type_text(key)
    expect till.wait_for_exit(1s) == code
  })
}

test "a second copy can't open the same folder" {
  scenarios.run(main, autostart: false, () => {
    first = start()
    second = start_command("shop", has_terminal: true)
    expect second.wait_for_exit(1s) == 1 and screen(second).contains("open in another window")
    press(first, "750\r", "$750.00")
  })
}

test "a damaged book is reported and left alone" {
  scenarios.run(main, autostart: false, () => {
    write_file("shop/book.json", "flour, eggs")
    till = start_command("shop", has_terminal: true)
    expect till.wait_for_exit(1s) == 1 and screen(till).contains("book.json is damaged")
    expect read_file("shop/book.json") == "flour, eggs"
  })
}

test "a damaged closing is reported by its number, and left alone" {
  scenarios.run(main, autostart: false, () => {
    var book = evening_book()
    book.close(closing_time())
    damaged = json.encode(book).replace("[0,50,50,", "[0,49,50,")
    write_file("shop/book.json", damaged)
    till = start_command("shop", has_terminal: true)
    expect till.wait_for_exit(1s) == 1 and screen(till).contains("damaged, in closing #1")
    expect read_file("shop/book.json") == damaged
  })
}

test "a failed save is shown, and tried again until it works" {
  scenarios.run(main, autostart: false, () => {
    till = start()
    main_host().edit_disk(disk => disk.free_bytes = 0)
    press(till, "750\r", "Not saved")
    main_host().edit_disk(disk => disk.free_bytes = 1 << 20)
    expect becomes_true(1s, () => not screen(till).contains("Not saved"))
    expect read_file("shop/book.json") is some(saved) and saved.contains("750.00")
  })
}

test "quitting with changes that can't be saved is a failure" {
  scenarios.run(main, autostart: false, () => {
    till = start()
    main_host().edit_disk(disk => disk.free_bytes = 0)
    till.type_text("750\rq")
    expect till.wait_for_exit(1s) == 1 and screen(till).contains("weren't saved")
  })
}

test "it says so if there's no terminal" {
  scenarios.run(main, autostart: false, () => {
    result = scenarios.run_command("shop")
    expect result.exit_code == 1 and result.stderr.contains("can't use the terminal")
  })
}

fn start_in_the_evening(printer_exit_code: u8 = 0) -> HostProcess {
  Exec.register("lp", Script { code: printer_exit_code })
  write_file("shop/book.json", json.encode(evening_book()))
  start()
}

fn closings_saved() -> Size {
  json.decode<Book>(read_file("shop/book.json") else panic("there's a book")).closings.size
}

test "closing saves the day and prints its slips, and p prints them again" {
  scenarios.run(main, autostart: false, () => {
    till = start_in_the_evening()
    press(till, "cy", "gone to the printer")
    expect closings_saved() == 1 and Exec.calls == [["lp", "--", "./shop/slips/1.txt"]]
    expect read_file("shop/slips/1.txt") is some(paper)
      and paper.split('\x0c').map(slip => slip.cut('\n').0) == ["DRAWER 1", "DRAWER 2", "BANK"]

    till.type_text("pq")
    expect till.wait_for_exit(1s) == 0 and Exec.calls.size == 2
  })
}

test "if the printer fails, the day is still closed and the slips are in a file" {
  scenarios.run(main, autostart: false, () => {
    press(start_in_the_evening(printer_exit_code: 1), "cy", "The slips are in shop/slips/1.txt")
    expect closings_saved() == 1 and read_file("shop/slips/1.txt") is not none
  })
}

test "slips aren't printed until the closing has been saved" {
  scenarios.run(main, autostart: false, () => {
    till = start_in_the_evening()
    main_host().edit_disk(disk => disk.free_bytes = 0)
    press(till, "cy", "Not saved")
    expect closings_saved() == 0 and Exec.calls.is_empty()

    main_host().edit_disk(disk => disk.free_bytes = 1 << 20)
    press(till, "", "gone to the printer")
    expect closings_saved() == 1 and Exec.calls.size == 1
  })
}

test "whatever fails during a closing, the book is whole, and has any day that was printed" {
  scenarios.run(main, autostart: false, () => {
    till = start_in_the_evening()
    simulate(() => {
      till.type_text("cy")
      _ = tasks.sleep(1s)
    })

    power_loss()
    saved = json.decode<Book>(read_file("shop/book.json") else panic("there's a book"))
    var expected = evening_book()
    if saved.closings.first() is some(closing) {
      expected.close(closing.time)
    } else {
      expect Exec.calls.is_empty() and read_file("shop/slips/1.txt") is none
    }

    expect saved == expected
    _ = start()
  })
}

test "if there's no lp, the day is still closed and the slips are in a file" {
  scenarios.run(main, autostart: false, () => {
    Exec.only_scripts = true
    write_file("shop/book.json", json.encode(evening_book()))
    press(start(), "cy", "Not printed. The slips are in shop/slips/1.txt")
    expect closings_saved() == 1
  })
}

test "slips that can't be written aren't sent to the printer" {
  scenarios.run(main, autostart: false, () => {
    write_file("shop/slips", "a file, where the folder should be")
    press(start_in_the_evening(), "cy", "Not printed:")
    expect closings_saved() == 1 and Exec.calls.is_empty()
  })
}

test "a book that can't be read isn't taken for a new one" {
  scenarios.run(main, autostart: false, () => {
    write_file("shop/book.json/inside", "")
    till = start_command("shop", has_terminal: true)
    expect till.wait_for_exit(1s) == 1 and screen(till).contains("can't read the book")
  })
}

const jammed = Script { code: 1, steps: [:sleep(2s)] }

test "a key that's pressed while lp is busy doesn't hide its failure" {
  scenarios.run(main, autostart: false, () => {
    Exec.register("lp", jammed)
    write_file("shop/book.json", json.encode(evening_book()))
    till = start()
    till.type_text("cy")
    _ = tasks.sleep(1s)
    till.type_text("\x1b[B")
    _ = tasks.sleep(3s)
    expect screen(till).contains("Not printed")
  })
}

test "every closing that's sent to print is printed, or else named at the exit" {
  scenarios.run(main, autostart: false, () => {
    var book = evening_book()
    book.close(closing_time())
    book.entries = evening_book().entries
    write_file("shop/book.json", json.encode(book))
    jobs = [(2, each(false, true)), (1, each(false, true))]
    for (_, is_jammed) in jobs {
      Exec.register_once("lp", if is_jammed { jammed } else { Script {} })
    }

    // This closes the second day, and asks for the first day's slips again.
    till = start()
    till.type_text("cy\t" + "\x1b[B".repeat(3) + "\rp")
    _ = tasks.sleep(each(0s, 1s, 6s))
    till.type_text("q")
    exit_code = till.wait_for_exit(10s)
    for (number, is_jammed) in jobs {
      expect read_file("shop/slips/{number}.txt") is not none
      expect screen(till).replace("\n", "").contains("{number}.txt") == is_jammed
    }

    expect Exec.calls.size == 2 and exit_code == if jobs.any(job => job.1) { 1 } else { 0 }
  })
}

test "slips are no longer reported once they're printed, or their day is reopened" {
  scenarios.run(main, autostart: false, () => {
    Exec.register_once("lp", Script { code: 1 })
    till = start_in_the_evening()
    press(till, "cy", "Not printed")
    if each(true, false) {
      press(till, "p", "gone to the printer")
      press(till, "\t", "Each drawer's result")
    } else {
      press(till, "\try", "Type a number")
    }

    till.type_text("q")
    expect till.wait_for_exit(1s) == 0
  })
}

const down = "\x1b[B"
const delete = "\x1b[3~"

// From the count to the history, and then through the question.
const reopen = "\x1b[Zry"

fn set_clock(moment: Str) {
  move_clock((time.parse(moment) else panic("it's a time")) - Clock.now())
}

// Closes the day from the count, checks its name on the slips and in the history, and goes on to
// the next count. Returns the slips that were printed.
fn close_as(till: HostProcess, number: Int, date: Str) -> Text {
  press(till, "cy", "gone to the printer")
  paper = read_file("shop/slips/{number}.txt") else panic("it was printed")
  expect paper.count("Closing #{number} {date}\n") == 2

  press(till, "\t", "#{number} {date}")
  press(till, "\t", "same as today")
  paper
}

test "a corrected day keeps its date after a restart, and so do the days after it" {
  scenarios.run(main, autostart: false, () => {
    Exec.register("lp", Script {})
    write_file("shop/book.json", json.encode(mistaken_book()))
    set_clock("2027-01-09T20:15:00Z")
    first_run = start()
    first_run.type_text(reopen + down.repeat(6) + "31\rq")
    expect first_run.wait_for_exit(1s) == 0

    till = start()
    paper = close_as(till, 1, "2027-01-02 21:30")
    expect ["over $110.00", " 21 x $20 bill", "$760.00"].all(text => paper.contains(text))

    till.type_text(down.repeat(14) + "0\r")
    _ = close_as(till, 2, "2027-01-09 20:15")

    till.type_text(reopen + down.repeat(14) + delete + down.repeat(3) + delete + reopen)
    expect close_as(till, 1, "2027-01-02 21:30") == paper

    set_clock("2027-01-10T22:00:00Z")
    till.type_text(down.repeat(14) + "0\r")
    _ = close_as(till, 2, "2027-01-09 20:15")
  })
}

test "q quits only once the number is accepted, and then it's there on the next run" {
  scenarios.run(main, autostart: false, () => {
    till = start()
    press(till, down.repeat(5) + "1q", "1q_")
    expect till.wait_for_exit(1s) is none

    till.type_text("\x7f\rq")
    expect till.wait_for_exit(1s) == 0
    expect screen(start()).contains("$50.00")
  })
}
