// till FOLDER
//
// Counts down a shop's registers at closing time. Everything is saved in FOLDER as it's entered.
import cli
import io
import json
import screen_io { ScreenIo }
import system
import terminal
import zone { Zone }
import extra/term_ui as ui
import ./app { App, Notice }
import ./printer
import ./slip_files
import ./storage { BookFile }
import ./view

// Counts down the registers at closing time, and keeps the records in FOLDER.
data Options { folder: cli.File }

Options is cli.Cli { folder as "FOLDER" }

// How long the program has to finish after a signal such as SIGTERM.
const time_to_stop = 5s
const save_interval = 200ms

// The book counts as saved only once it has been, and slips aren't printed until then.
claim never uses App.note_saved except [save_changes]
claim never uses slip_files.save except [print_waiting]
claim never uses printer.print except [print_waiting]

// Nothing else can write over the records.
claim never uses files except [files.read, BookFile.save, slip_files.save, printer.print, lock]

type Failure { message: LogLine }

// All that changes while the screen is up.
type Window { file: BookFile, app: App }

// Even with nothing new to save, this fails if the book isn't the one on record.
fn save_changes(edit file: BookFile, edit app: App) {
  claim if succeeds { not app.is_unsaved }
  claim before App.note_saved(noted) {
    not noted.is_unsaved
      or (last BookFile.save(_, saved) returned _ and identical(saved, noted.book))
  }

  if app.is_unsaved { file.save(app.book) } else { file.confirm(app.book) }
  app.note_saved()
}

fn print_waiting(folder: Path, edit app: App) {
  proved require not app.is_unsaved

  for at in replace(edit app.to_print, []) {
    app.print_errors.retain((closing, _) => closing != at)

    // They're saved as a file first, for a shop that has no printer.
    file = slip_files.save(folder, at, app.book.closings[at]) catch e {
      app.print_errors[at] = "Not printed: {e}"
      continue
    }

    printer.print(file) catch e { app.print_errors[at] = e.message }
  }
}

// The count goes on after a save has failed, and the save is tried again. Slips wait for it, so
// that nobody acts on a closing that isn't on record.
fn save_and_print(edit file: BookFile, edit app: App) {
  save_changes(edit file, edit app) catch e {
    app.save_error = if e is storage.Changed(_) { "{e}. Quit and start again." } else { "{e}" }
    return
  }

  if app.to_print.is_empty() { return }
  sent = app.to_print
  print_waiting(file.folder, edit app)
  if not sent.any(at => app.print_errors.has(at)) {
    app.notice = Notice { text: "The slips have gone to the printer.", is_problem: false }
  }
}

fn save_and_print_at_exit(edit file: BookFile, edit app: App) {
  save_changes(edit file, edit app) catch e {
    if app.is_unsaved {
      fail Failure { message: "the latest changes weren't saved: {e}" }
    }

    if not app.to_print.is_empty() { fail Failure { message: "the slips weren't printed: {e}" } }

    // This window had saved everything before its records were replaced, or their folder moved.
    if e is not storage.Changed(_) | io.Error { reason: :missing, .. } {
      fail Failure { message: "the book may not be on record: {e}" }
    }
  }

  print_waiting(file.folder, edit app)
  if not app.print_errors.is_empty() {
    fail Failure { message: "{app.print_errors.values().join("; ")}" }
  }
}

// Takes over the terminal, runs the view until it ends, and then puts the terminal back.
fn run_on_screen(local: Zone, edit window: Window) -> ui.Ending {
  options = ui.Options { uses_mouse: false, uses_alt: false }
  (ending, received) = terminal.full_screen(time_to_stop, screen => with ScreenIo = screen.io() {
    ui.run(edit window, options, (edit draft, edit provider) => with ui.View = edit provider {
      edit app = draft.app
      view.show(edit app, local.to_local(Clock.now()))
      has_work = app.is_unsaved or not app.to_print.is_empty()
      if has_work and ui.every("save", save_interval) { save_and_print(edit draft.file, edit app) }
    })
  })

  // If a signal stopped the program, it exits by that signal once main has returned.
  if received is some(signal) { Signals.exit_with_signal(signal) }
  ending
}

// Makes the folder if it's missing, and keeps any other window out of it until the result is
// dropped. Fails at once if another has it open.
fn lock(folder: Path) -> io.Lock {
  {
    io.make_folders(folder)
    io.lock("{folder}/", wait: 0s)
  } catch e {
    if e.reason is :busy {
      fail Failure { message: "that folder is open in another window" }
    }

    fail Failure { message: "can't use the folder: {e}" }
  }
}

fn run(folder: Path) -> ui.Ending {
  local = zone.local(system.time_zone()) catch e { fail Failure { message: "{e}" } }
  _lock = lock(folder)
  var file = BookFile(folder)
  book = file.load() catch e {
    fail match e {
      io.Error(reason) => Failure { message: "can't read the book: {reason}" }
      json.Error(reason) => Failure { message: "book.json is damaged: {reason}" }
      storage.Missing(_) => Failure {
        message: "book.json is missing, but there are saved slips. Put it back, or move them out.",
      }
      storage.BadClosing(bad) => Failure {
        message: "book.json is damaged, in closing #{bad.number}",
      }
      storage.BadVoucher(_) => Failure {
        message: "book.json is damaged: a voucher names a drawer that isn't there",
      }
    }
  }

  var window = Window { file, app: App.new(book) }
  ending = run_on_screen(local, edit window) catch e {
    fail Failure { message: "can't use the terminal: {e}" }
  }

  save_and_print_at_exit(edit window.file, edit window.app)
  ending
}

pub fn main() -> u8 {
  options = cli.read<Options>("till") catch e { return cli.report(e) }
  ending = run(options.folder.path()) catch failure {
    return io.report(1, "till: {failure.message}")
  }

  match ending {
    :quit => 0
    :interrupted => 130  // as a shell reports Ctrl-C
  }
}
