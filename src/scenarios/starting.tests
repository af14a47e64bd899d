// Starting and quitting, and the records that stop a start.
import io
import server/scenarios { main_host, read_file, remove_file, start_command, write_file }
import ../samples { bakery_book, bakery_vouchers, closing_time, evening_book }
import ../storage { encode }
import ./days { after_day_1 }
import ./driver { columns, on_new_machine, screen, see, start }

with scenarios

test "q is a success, and Ctrl-C isn't" {
  on_new_machine(() => {
    (key, code) = each(("q", 0), ("\x03", 130))
    till = start()
    till.type_text(key)
    expect till.wait_for_exit(1s) == code
  })
}

test "it says so if there's no terminal" {
  on_new_machine(() => {
    result = scenarios.run_command("shop")
    expect result.exit_code == 1 and result.stderr.contains("can't use the terminal")
  })
}

test "a second copy can't open the same folder" {
  on_new_machine(() => {
    first = start()
    second = start_command("shop", has_terminal: true)
    expect second.wait_for_exit(1s) == 1 and screen(second).contains("open in another window")
    see(first, "750\r", ["$750.00"])
  })
}

test "a damaged book is reported and left alone" {
  on_new_machine(() => {
    write_file("shop/book.json", "flour, eggs")
    till = start_command("shop", has_terminal: true)
    expect till.wait_for_exit(1s) == 1 and screen(till).contains("book.json is damaged")
    expect read_file("shop/book.json") == "flour, eggs"
  })
}

test "a book that can't be read isn't taken for a new one" {
  on_new_machine(() => {
    write_file("shop/book.json/inside", "")
    till = start_command("shop", has_terminal: true)
    expect till.wait_for_exit(1s) == 1 and screen(till).contains("can't read the book")
  })
}

test "a damaged closing is reported by its number, and left alone" {
  on_new_machine(() => {
    var book = evening_book()
    book.close(closing_time())
    damaged = encode(book).replace("[0,50,50,", "[0,49,50,")
    write_file("shop/book.json", damaged)
    till = start_command("shop", has_terminal: true)
    expect till.wait_for_exit(1s) == 1 and screen(till).contains("damaged, in closing #1")
    expect read_file("shop/book.json") == damaged
  })
}

test "a voucher for a drawer that isn't there is reported, and the book is left alone" {
  on_new_machine(() => {
    damaged = encode(bakery_book(bakery_vouchers())).replace(`"to":2`, `"to":3`)
    write_file("shop/book.json", damaged)
    till = start_command("shop", has_terminal: true)
    expect till.wait_for_exit(1s) == 1 and screen(till).contains("a voucher names a drawer")
    expect read_file("shop/book.json") == damaged
  })
}

test "saved slips with no book are reported and left alone, until they're moved out" {
  on_new_machine(() => {
    first_run = after_day_1()
    first_run.type_text("q")
    expect first_run.wait_for_exit(1s) == 0
    remove_file("shop/book.json")
    before = main_host().edit_disk(disk => disk.files)

    till = start_command("shop", has_terminal: true)
    expect till.wait_for_exit(1s) == 1 and screen(till).contains("book.json is missing")
    expect main_host().edit_disk(disk => disk.files) == before

    moved: Path = each("shop/slips", "shop/slips/1.txt")
    main_host().run_function(() => io.rename(moved, "old"))
    see(start(), "", [columns([1, 2]), "Opened with $0.00 $0.00"])
  })
}
