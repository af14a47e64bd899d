// till FOLDER
//
// Counts down a shop's registers at closing time. Everything is saved in FOLDER as it's entered.
import cli
import io
import json
import screen_io { ScreenIo }
import system
import terminal
import zone { Zone }
import extra/term_ui as ui
import ./app { App }
import ./printer
import ./slip_files
import ./storage { BookFile }
import ./view
import ./window { Window, print_waiting, save_changes }

// Counts down the registers at closing time, and keeps the records in FOLDER.
data Options { folder: cli.File }

Options is cli.Cli { folder as "FOLDER" }

// How long the program has to finish after a signal such as SIGTERM.
const time_to_stop = 5s
const save_interval = 200ms

// The book counts as saved only once it has been, and slips aren't printed until then.
claim never uses App.note_saved except [save_changes]
claim never uses slip_files.save except [print_waiting]
claim never uses printer.print except [print_waiting]

// Nothing else can write over the records.
claim never uses files except [files.read, BookFile.save, slip_files.save, printer.print, lock]

type Failure { message: LogLine }

// Takes over the terminal, runs the view until it ends, and then puts the terminal back.
fn run_on_screen(local: Zone, edit window: Window) -> ui.Ending {
  options = ui.Options { uses_mouse: false, uses_alt: false }
  (ending, received) = terminal.full_screen(time_to_stop, screen => with ScreenIo = screen.io() {
    ui.run(edit window, options, (edit draft, edit provider) => with ui.View = edit provider {
      view.show(edit draft.app, local.to_local(Clock.now()))
      if draft.app.outbox.has_work() and ui.every("save", save_interval) { draft.save_and_print() }
    })
  })

  // If a signal stopped the program, it exits by that signal once main has returned.
  if received is some(signal) { Signals.exit_with_signal(signal) }
  ending
}

// Makes the folder if it's missing, and keeps any other window out of it until the result is
// dropped. Fails at once if another has it open.
fn lock(folder: Path) -> io.Lock {
  {
    io.make_folders(folder)
    io.lock("{folder}/", wait: 0s)
  } catch e {
    if e.reason is :busy {
      fail Failure { message: "that folder is open in another window" }
    }

    fail Failure { message: "can't use the folder: {e}" }
  }
}

fn run(folder: Path) -> ui.Ending {
  local = zone.local(system.time_zone()) catch e { fail Failure { message: "{e}" } }
  _lock = lock(folder)
  var file = BookFile(folder)
  book = file.load() catch e {
    fail match e {
      io.Error(reason) => Failure { message: "can't read the book: {reason}" }
      json.Error(reason) => Failure { message: "book.json is damaged: {reason}" }
      storage.Missing(_) => Failure {
        message: "book.json is missing, but there are saved slips. Put it back, or move them out.",
      }
      storage.BadClosing(bad) => Failure {
        message: "book.json is damaged, in closing #{bad.number}",
      }
      storage.BadVoucher(_) => Failure {
        message: "book.json is damaged: a voucher names a drawer that isn't there",
      }
    }
  }

  var window = Window { file, app: App.new(book) }
  ending = run_on_screen(local, edit window) catch e {
    fail Failure { message: "can't use the terminal: {e}" }
  }

  window.save_and_print_at_exit() catch e { fail Failure { message: e.message } }
  ending
}

pub fn main() -> u8 {
  options = cli.read<Options>("till") catch e { return cli.report(e) }
  ending = run(options.folder.path()) catch failure {
    return io.report(1, "till: {failure.message}")
  }

  match ending {
    :quit => 0
    :interrupted => 130  // as a shell reports Ctrl-C
  }
}
