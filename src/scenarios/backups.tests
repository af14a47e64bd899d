// Records that are replaced, moved or deleted, while a window is open or between days.
import exec { Script }
import io
import sim
import tasks
import server/scenarios { main_host, move_clock, read_file, remove_file, start_command, write_file }
import ../cash { Pesos, money }
import ../key_codes { back_tab, delete, down, reopen, right, up }
import ../samples { evening_book, mistaken_book }
import ../screen_text { expect_all }
import ../storage { encode }
import ./days { after_day_1, after_day_2, close_day_2 }
import ./driver {
  book_text, close_day, closings_saved, on_new_machine, restart, saved_book, screen, see, start,
  start_with,
}

with scenarios

const records_changed = "the records have changed. Quit and start again."

// The first window's lock goes with the old folder, so a second window can open the copy.
fn replace_folder_with_copy() {
  saved = book_text()
  main_host().run_function(() => io.rename("shop", "old"))
  write_file("shop/book.json", saved)
}

test "a window doesn't save over the day that another has closed in a copy of its folder" {
  on_new_machine(() => {
    Exec.register("lp", Script {})
    first = start()
    see(first, "100\r")
    replace_folder_with_copy()

    second = start()
    see(second, down.repeat(14) + "500{right}700\rcy", ["gone to the printer"])
    second.type_text("q")
    expect second.wait_for_exit(1s) == 0
    left_by_second = book_text()

    see(first, "3\r")
    expect book_text() == left_by_second and screen(first).contains(records_changed)
    first.type_text("q")
    expect first.wait_for_exit(1s) == 1 and screen(first).contains("weren't saved")
    expect book_text() == left_by_second
    see(start(), back_tab, ["#1 ", "short $600.00 short $700.00"])
  })
}

test "of two windows that save at the same time, one is saved and the other is told" {
  on_new_machine(() => {
    first = start_with(evening_book())
    replace_folder_with_copy()
    second = start()
    operation = each(1..=30)
    (_, paused) = sim.pause_at_file_operation(
      operation,
      1s,
      () => see(first, "111\r"),
      _ => see(second, "222\r"),
    )

    if operation == 30 { expect paused is none }  // So no operation was left out.
    if paused is none { second.type_text("222\r") }
    _ = tasks.sleep(2s)
    for (till, opening) in [(first, Pesos(111)), (second, Pesos(222))] {
      expect screen(till).contains(records_changed) == (saved_book().entries[0].opening != opening)
    }

    expect saved_book().entries[0].opening != evening_book().entries[0].opening
  })
}

test "a backup that's put back while the window is open is left alone, and nothing is printed" {
  on_new_machine(() => {
    till = after_day_1()
    backup = book_text()
    _ = close_day_2(till)
    write_file("shop/book.json", backup)

    see(till, each(down.repeat(14) + "0\rcy", "{back_tab}{down}{down}\rp"))
    expect book_text() == backup and screen(till).contains(records_changed)
    till.type_text("q")
    expect till.wait_for_exit(1s) == 1 and book_text() == backup
    expect Exec.calls.size == 2 and read_file("shop/slips/3.txt") is none
  })
}

test "a book that's deleted while the window is open is saved again" {
  on_new_machine(() => {
    till = after_day_2()
    remove_file("shop/book.json")
    see(till, each("5\r", "{back_tab}{down}{down}\rp", "q"))
    expect closings_saved() == 2
  })
}

test "quitting says so if a deleted book can't be saved again" {
  on_new_machine(() => {
    till = start_with(evening_book())
    remove_file("shop/book.json")
    main_host().edit_disk(disk => disk.free_bytes = 0)
    till.type_text("q")
    expect till.wait_for_exit(1s) == 1 and screen(till).contains("may not be on record")
  })
}

test "quitting with nothing to save is a success, even if the records are replaced or moved" {
  on_new_machine(() => {
    till = start_with(evening_book())
    is_moved = each(true, false)
    if is_moved {
      main_host().run_function(() => io.rename("shop", "old"))
    } else {
      write_file("shop/book.json", "newer")
    }

    till.type_text("q")
    expect till.wait_for_exit(1s) == 0
    expect read_file("shop/book.json") == if is_moved { none } else { some("newer") }
  })
}

type Meddling = nothing | put_back(u8) | overwrite(Text) | delete
type Work = enter(u8) | close | print
type Turns = List<(Meddling, Work)> where it.size <= 6

// These begin and end at the top of the count.
fn Work.keys(self) -> Text {
  match self {
    :enter(amount) => "{amount}\r{up}"
    :close => down.repeat(14) + "0\rcy\t\t"
    :print => "{back_tab}{down}{down}\rp\t\t"
  }
}

test "a window saves and prints unless book.json isn't as it left it" (turns: Turns) {
  on_new_machine(() => {
    till = start_with(mistaken_book())

    // What the window has read or saved, with the latest last.
    var versions: List<Text> = [book_text()]
    for (meddling, work) in turns {
      match meddling {
        :nothing => {}
        :put_back(pick) => write_file("shop/book.json", versions[pick % versions.size])
        :overwrite(text) => write_file("shop/book.json", text)
        :delete => if read_file("shop/book.json") is not none { remove_file("shop/book.json") }
      }

      (before, printed) = (read_file("shop/book.json"), Exec.calls.size)
      see(till, work.keys())
      if before is some(found) and found != versions.last() {
        expect book_text() == found and Exec.calls.size == printed
        expect screen(till).contains(records_changed)
      } else {
        expect not screen(till).contains("Not saved")
        expect work is :enter(_) or Exec.calls.size > printed
        expect_all(screen(till), ["Opened with {money(saved_book().entries[0].opening)}"])
        versions.push(book_text())
      }
    }
  })
}

fn saved_slips() -> List<Text> {
  paths = main_host().edit_disk(disk => disk.files.keys())
  paths.filter(path => path.contains("shop/slips/")).filter_map(path => read_file(path))
}

test "after a backup is put back, the slips of the days that it lacks are set aside" {
  on_new_machine(() => {
    var till = after_day_1(), papers = List<Text>()
    backup = book_text()
    for _ in 0..3 {
      papers.push(close_day_2(till).join("\x0c"))
      write_file("shop/book.json", backup)
      till = restart(till)
      move_clock(24h)
    }

    for at, name in ["2-old-1", "2-old-2", "2"] {
      expect read_file("shop/slips/{name}.txt") == papers[at]
    }

    // A day's own slips are replaced when it's corrected.
    see(till, reopen + "cy", ["gone to the printer"])
    expect saved_slips().size == 4
  })
}

type Mishap = nothing | lose_book | put_back(u8)
type Mishaps = List<Mishap> where it.size <= 5

test "no day's saved slips are lost, whatever happens to the book between days" (mishaps: Mishaps) {
  on_new_machine(() => {
    Exec.register("lp", Script {})
    var backups: List<Text> = [encode(mistaken_book())], printed = List<Text>()
    write_file("shop/book.json", backups[0])
    for mishap in mishaps {
      match mishap {
        :nothing => {}
        :lose_book => if read_file("shop/book.json") is not none { remove_file("shop/book.json") }
        :put_back(pick) => write_file("shop/book.json", backups[pick % backups.size])
      }

      // If it starts at all, a day is closed.
      move_clock(24h)
      till = start_command("shop", has_terminal: true)
      if till.wait_for_exit(1s) is none {
        see(till, down.repeat(14) + "0{right}")
        if screen(till).contains("Drawer 2") { see(till, "0\r") }
        printed.push(close_day(till).join("\x0c"))
        backups.push(book_text())
        till.type_text("q")
        expect till.wait_for_exit(1s) == 0
      } else {
        expect read_file("shop/book.json") is none and not printed.is_empty()
      }

      expect saved_slips().sorted() == printed.sorted()
    }
  })
}
