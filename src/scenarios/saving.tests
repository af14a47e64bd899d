// What has been entered is saved, or else the manager is told.
import io
import sim
import tasks
import server/scenarios { becomes_true, main_host, power_loss, read_file }
import ../samples { evening_book }
import ./driver { on_new_machine, saved_book, screen, see, start, start_with }

with scenarios

test "the count is still there after the program ends, however it ends" {
  on_new_machine(() => {
    till = start()

    // This doesn't wait for the save, so it's the exit that has to make it.
    till.type_text("750\r2\r")
    expect becomes_true(1s, () => screen(till).contains("$2,000.00"))
    match each("q", "ctrl-c", "term", "kill") {
      "q" => till.type_text("q")
      "ctrl-c" => till.type_text("\x03")
      "term" => till.signal(:term)
      else => {
        _ = tasks.sleep(250ms)
        till.signal(:kill)
      }
    }

    _ = till.wait_for_exit(1s)
    again = start()
    expect screen(again).contains("$750.00") and screen(again).contains("$2,000.00")
  })
}

test "a failed save is shown, and tried again until it works" {
  on_new_machine(() => {
    till = start()
    main_host().edit_disk(disk => disk.free_bytes = 0)
    see(till, "750\r", ["Not saved"])
    main_host().edit_disk(disk => disk.free_bytes = 1 << 20)
    expect becomes_true(1s, () => not screen(till).contains("Not saved"))
    expect read_file("shop/book.json") is some(saved) and saved.contains("750.00")
  })
}

test "a folder that's moved away isn't made again, and saving goes on once it's back" {
  on_new_machine(() => {
    till = start()
    see(till, "100\r")
    main_host().run_function(() => io.rename("shop", "away"))
    see(till, "2\r", ["Not saved"])
    expect not main_host().run_function(() => io.exists("shop"))

    main_host().run_function(() => io.rename("away", "shop"))
    see(till, "", ["Type a number and press Enter"])
    till.type_text("7\x03")
    expect till.wait_for_exit(1s) == 130
    see(start(), "", ["Opened with $100.00", "Counted $2,000.00"])
  })
}

test "quitting with changes that can't be saved is a failure" {
  on_new_machine(() => {
    till = start()
    main_host().edit_disk(disk => disk.free_bytes = 0)
    till.type_text("750\rq")
    expect till.wait_for_exit(1s) == 1 and screen(till).contains("weren't saved")
  })
}

test "a signal in the middle of a save loses nothing, and isn't taken for a change" {
  on_new_machine(() => {
    till = start_with(evening_book())
    (_, paused) = sim.pause_at_file_operation(
      each(1..=30),
      1s,
      () => see(till, "111\r"),
      _ => till.signal(:term),
    )

    if paused is none { till.signal(:term) }
    expect till.wait_for_exit(5s) is not none
    expect saved_book().entries[0].opening == 111 and not screen(till).contains("have changed")
  })
}

test "whatever fails during a closing, the book is whole, and has any day that was printed" {
  on_new_machine(() => {
    till = start_with(evening_book())
    simulate(() => {
      till.type_text("cy")
      _ = tasks.sleep(1s)
    })

    power_loss()
    saved = saved_book()
    var expected = evening_book()
    if saved.closings.first() is some(closing) {
      expected.close(closing.time)
    } else {
      expect Exec.calls.is_empty() and read_file("shop/slips/1.txt") is none
    }

    expect saved == expected
    _ = start()
  })
}
