// The slips of a saved day are printed, or else the manager is told.
import exec { Script }
import tasks
import server/scenarios { main_host, read_file, write_file }
import ../key_codes { down, escape }
import ../samples { closing_time, evening_book }
import ../storage { encode }
import ./days { before_closing_day_1 }
import ./driver { book_text, closings_saved, on_new_machine, screen, see, start, start_with }

with scenarios

test "closing saves the day and prints its slips, and p prints them again" {
  on_new_machine(() => {
    till = start_with(evening_book())
    see(till, "cy", ["gone to the printer"])
    expect closings_saved() == 1 and Exec.calls == [["lp", "--", "./shop/slips/1.txt"]]
    expect read_file("shop/slips/1.txt") is some(paper)
      and paper.split('\x0c').map(slip => slip.cut('\n').0) == ["DRAWER 1", "DRAWER 2", "BANK"]

    till.type_text("pq")
    expect till.wait_for_exit(1s) == 0 and Exec.calls.size == 2
  })
}

test "slips aren't printed until the closing has been saved" {
  on_new_machine(() => {
    till = start_with(evening_book())
    main_host().edit_disk(disk => disk.free_bytes = 0)
    see(till, "cy", ["Not saved"])
    expect closings_saved() == 0 and Exec.calls.is_empty()

    main_host().edit_disk(disk => disk.free_bytes = 1 << 20)
    see(till, "", ["gone to the printer"])
    expect closings_saved() == 1 and Exec.calls.size == 1
  })
}

test "if the printer fails, the day is still closed and the slips are in a file" {
  on_new_machine(() => {
    see(start_with(evening_book(), lp: Script { code: 1 }), "cy", [
      "The slips are in shop/slips/1.txt",
    ])
    expect closings_saved() == 1 and read_file("shop/slips/1.txt") is not none
  })
}

test "if there's no lp, the day is still closed and the slips are in a file" {
  on_new_machine(() => {
    Exec.only_scripts = true
    write_file("shop/book.json", encode(evening_book()))
    see(start(), "cy", ["Not printed. The slips are in shop/slips/1.txt"])
    expect closings_saved() == 1
  })
}

test "slips that can't be written aren't sent to the printer" {
  on_new_machine(() => {
    write_file("shop/slips", "a file, where the folder should be")
    see(start_with(evening_book()), "cy", ["Not printed:"])
    expect closings_saved() == 1 and Exec.calls.is_empty()
  })
}

const jammed = Script { code: 1, steps: [:sleep(2s)] }

test "a key that's pressed while lp is busy doesn't hide its failure" {
  on_new_machine(() => {
    till = start_with(evening_book(), lp: jammed)
    till.type_text("cy")
    _ = tasks.sleep(1s)
    till.type_text(down)
    _ = tasks.sleep(3s)
    expect screen(till).contains("Not printed")
  })
}

test "every closing that's sent to print is printed, or else named at the exit" {
  on_new_machine(() => {
    var book = evening_book()
    book.close(closing_time())
    book.entries = evening_book().entries
    write_file("shop/book.json", encode(book))
    jobs = [(2, each(false, true)), (1, each(false, true))]
    for (_, is_jammed) in jobs {
      Exec.register_once("lp", if is_jammed { jammed } else { Script {} })
    }

    // This closes the second day, and asks for the first day's slips again.
    till = start()
    till.type_text("cy\t" + down.repeat(3) + "\rp")
    _ = tasks.sleep(each(0s, 1s, 6s))
    till.type_text("q")
    exit_code = till.wait_for_exit(10s)
    for (number, is_jammed) in jobs {
      expect read_file("shop/slips/{number}.txt") is not none
      expect screen(till).replace("\n", "").contains("{number}.txt") == is_jammed
    }

    expect Exec.calls.size == 2 and exit_code == if jobs.any(job => job.1) { 1 } else { 0 }
  })
}

test "slips are no longer reported once they're printed, or their day is reopened" {
  on_new_machine(() => {
    Exec.register_once("lp", Script { code: 1 })
    till = start_with(evening_book())
    see(till, "cy", ["Not printed"])
    if each(true, false) {
      see(till, "p", ["gone to the printer"])
      see(till, "\t", ["Each drawer's result"])
    } else {
      see(till, "\try", ["Type a number"])
    }

    till.type_text("q")
    expect till.wait_for_exit(1s) == 0
  })
}

test "slips wait while the records have changed, and are printed if the change is undone" {
  on_new_machine(() => {
    till = before_closing_day_1(Script {})
    see(till, "cy", ["gone to the printer"])
    saved = book_text()
    write_file("shop/book.json", saved + " ")
    see(till, "p", ["Not printed: the records have changed. Quit and start again."])

    if each(true, false) {
      till.type_text("q")
      expect till.wait_for_exit(1s) == 1 and Exec.calls.size == 1
      expect screen(till).contains("the slips weren't printed: the records have changed")
    } else {
      write_file("shop/book.json", saved)
      see(till, "", ["The slips have gone to the printer."])
      till.type_text("q")
      expect till.wait_for_exit(1s) == 0 and Exec.calls.size == 2
    }
  })
}

test "a refusal hides a failed save, which hides a failed printing, and each comes back" {
  on_new_machine(() => {
    till = before_closing_day_1(Script { code: 1 })
    see(till, "cy", ["Not printed, as lp failed"])
    saved = book_text()
    write_file("shop/book.json", saved + " ")
    see(till, "\t\t5\r", ["Not saved: the records have changed"])
    see(till, "1.5\r", ["A count is a whole number"])
    see(till, escape, ["Not saved"])

    write_file("shop/book.json", saved)
    see(till, "", ["Not printed, as lp failed"])
    till.type_text("q")
    expect till.wait_for_exit(1s) == 1 and screen(till).contains("shop/slips/1.txt")
  })
}
