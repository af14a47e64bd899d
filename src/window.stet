// Saves the book and prints its slips, while the screen is up and once more at the exit.
import io
import ./app { App }
import ./printer
import ./slip_files
import ./storage { BookFile }

// All that changes while the screen is up.
pub data Window { file: BookFile, app: App }

// The program is ending with something that isn't saved or printed.
pub data LeftUndone { message: LogLine }

// The count goes on after a save has failed, and the save is tried again. Slips wait for it, so
// that nobody acts on a closing that isn't on record.
pub fn Window.save_and_print(edit self) {
  save_changes(edit @file, edit @app) catch e {
    advice = if e is storage.Changed(_) { ". Quit and start again." } else { "" }
    return @app.note_records_failure("{e}{advice}")
  }

  sent = @app.outbox.to_print
  if sent.is_empty() { return }
  print_waiting(@file.folder, edit @app)
  if not sent.any(at => @app.outbox.print_errors.has(at)) {
    @app.inform("The slips have gone to the printer.")
  }
}

pub fn Window.save_and_print_at_exit(edit self) {
  save_changes(edit @file, edit @app) catch e {
    if @app.outbox.is_unsaved() {
      fail LeftUndone { message: "the latest changes weren't saved: {e}" }
    }

    if not @app.outbox.to_print.is_empty() {
      fail LeftUndone { message: "the slips weren't printed: {e}" }
    }

    // This window had saved everything before its records were replaced, or their folder moved.
    if e is not storage.Changed(_) | io.Error { reason: :missing, .. } {
      fail LeftUndone { message: "the book may not be on record: {e}" }
    }
  }

  print_waiting(@file.folder, edit @app)
  errors = @app.outbox.print_errors.values()
  if not errors.is_empty() { fail LeftUndone { message: "{errors.join("; ")}" } }
}

// Even with nothing new to save, this fails if the book isn't the one on record.
pub fn save_changes(edit file: BookFile, edit app: App) {
  claim if succeeds { not app.outbox.is_unsaved() }
  claim before App.note_saved(noted) {
    not noted.outbox.is_unsaved()
      or (last BookFile.save(_, saved) returned _ and identical(saved, noted.book))
  }

  if app.outbox.is_unsaved() { file.save(app.book) } else { file.confirm(app.book) }
  app.note_saved()
}

pub fn print_waiting(folder: Path, edit app: App) {
  proved require not app.outbox.is_unsaved()

  for at in copy app.outbox.to_print {
    // They're saved as a file first, for a shop that has no printer.
    file = slip_files.save(folder, at, app.book.closings[at]) catch e {
      app.note_printing(at, error: "Not printed: {e}")
      continue
    }

    printer.print(file) catch e {
      app.note_printing(at, error: e.message)
      continue
    }

    app.note_printing(at, error: none)
  }
}
