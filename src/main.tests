// These tests run the real main on a simulated machine, where waiting takes no time.
import tasks
import extra/tui
import server/scenarios {
  HostProcess, becomes_true, main_host, read_file, start_command, write_file,
}

fn screen(till: HostProcess) -> Text {
  var pane = tui.Pane.new(80, 24, 0)
  _ = pane.push(till.terminal_output().bytes)
  pane.frame(0).text()
}

// Types the keys, and waits for the screen to show the text.
fn press(till: HostProcess, keys: Str, expected: Str) {
  till.type_text(keys)
  expect becomes_true(1s, () => screen(till).contains(expected))
}

fn start() -> HostProcess {
  till = start_command("shop", has_terminal: true)
  press(till, "", "Opened with")
  till
}

test "the count is still there after the program ends, however it ends" with scenarios {
  scenarios.run(main, autostart: false, () => {
    till = start()
    press(till, "750\r2\r", "$2,000.00")
    match each("q", "ctrl-c", "term", "kill") {
      "q" => till.type_text("q")
      "ctrl-c" => till.type_text("\x03")
      "term" => till.signal(:term)
      else => {
        _ = tasks.sleep(250ms)
        till.signal(:kill)
      }
    }

    _ = till.wait_for_exit(1s)
    again = start()
    expect screen(again).contains("$750.00") and screen(again).contains("$2,000.00")
  })
}

test "q is a success, and Ctrl-C isn't" with scenarios {
  scenarios.run(main, autostart: false, () => {
    (key, code) = each(("q", 0), ("\x03", 130))
    till = start()
    till.type_text(key)
    expect till.wait_for_exit(1s) == code
  })
}

test "a second copy can't open the same folder" with scenarios {
  scenarios.run(main, autostart: false, () => {
    first = start()
    second = start_command("shop", has_terminal: true)
    expect second.wait_for_exit(1s) == 1 and screen(second).contains("open in another window")
    press(first, "750\r", "$750.00")
  })
}

test "a damaged book is reported and left alone" with scenarios {
  scenarios.run(main, autostart: false, () => {
    write_file("shop/book.json", "flour, eggs")
    till = start_command("shop", has_terminal: true)
    expect till.wait_for_exit(1s) == 1 and screen(till).contains("book.json is damaged")
    expect read_file("shop/book.json") == "flour, eggs"
  })
}

test "a failed save is shown, and tried again until it works" with scenarios {
  scenarios.run(main, autostart: false, () => {
    till = start()
    main_host().edit_disk(disk => disk.free_bytes = 0)
    press(till, "750\r", "Not saved")
    main_host().edit_disk(disk => disk.free_bytes = 1 << 20)
    expect becomes_true(1s, () => not screen(till).contains("Not saved"))
    expect read_file("shop/book.json") is some(saved) and saved.contains("750.00")
  })
}

test "quitting with changes that can't be saved is a failure" with scenarios {
  scenarios.run(main, autostart: false, () => {
    till = start()
    main_host().edit_disk(disk => disk.free_bytes = 0)
    till.type_text("750q")
    expect till.wait_for_exit(1s) == 1 and screen(till).contains("weren't saved")
  })
}

test "it says so if there's no terminal" with scenarios {
  scenarios.run(main, autostart: false, () => {
    result = scenarios.run_command("shop")
    expect result.exit_code == 1 and result.stderr.contains("can't use the terminal")
  })
}
