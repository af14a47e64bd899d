// Runs the real main on a simulated machine, where waiting takes no time, and works its keys.
import exec { Script }
import json
import tasks
import time
import extra/tui
import server/scenarios { HostProcess, move_clock, read_file, start_command, write_file }
import ../book { Book, SavedBook }
import ../main
import ../screen_text { expect_all }
import ../storage { encode }

with scenarios

// The machine starts with an empty disk, and the shop's folder is "shop".
pub fn on_new_machine(scene: fn()) { scenarios.run(main.main, autostart: false, scene) }

pub fn screen(till: HostProcess) -> Text {
  var pane = tui.Pane.new(80, 24, 0)
  _ = pane.push(till.terminal_output().bytes)
  pane.frame(0).text()
}

// Types the keys, and checks what's on the screen once they've been handled and saved.
pub fn see(till: HostProcess, keys: Str, parts: [Str] = []) {
  till.type_text(keys)
  _ = tasks.sleep(1s)
  expect_all(screen(till), parts)
}

// Opens whatever is in the shop's folder.
pub fn start() -> HostProcess {
  till = start_command("shop", has_terminal: true)
  see(till, "", ["Opened with"])
  till
}

// `lp` stands in for the printer.
pub fn start_with(book: Book, lp: Script = Script {}) -> HostProcess {
  Exec.register("lp", lp)
  write_file("shop/book.json", encode(book))
  start()
}

pub fn restart(till: HostProcess) -> HostProcess {
  till.type_text("q")
  expect till.wait_for_exit(1s) == 0
  start()
}

// Closes the day, and goes on to the next count. Returns the slips that were printed.
pub fn close_day(till: HostProcess) -> List<Text> {
  see(till, "cy", ["gone to the printer"])
  see(till, "\t\t", ["Opened with"])
  paper = read_file("shop/slips/{closings_saved()}.txt") else panic("it was printed")
  paper.split('\x0c').map(slip => Text(slip))
}

pub fn set_clock(moment: Str) {
  move_clock((time.parse(moment) else panic("it's a time")) - Clock.now())
}

pub fn book_text() -> Text { read_file("shop/book.json") else panic("there's a book") }

pub fn saved_book() -> Book { Book.from_saved(json.decode<SavedBook>(book_text())) }

pub fn closings_saved() -> Size { saved_book().closings.size }

// The whole line of titles on Count.
pub fn columns(numbers: [Int]) -> Text {
  "\n" + numbers.map(number => "Drawer {number} ").join("") + "All\n"
}
