// Prints a closing's slips.
import exec { any_argument }
import io
import ./book { Book, Closing }
import ./slips { closing_name, closing_slips, printable }

const print_timeout = 10s

pub data NotPrinted { message: Text }

// Sends the slips of the closing at this position to the default printer. They're saved as a file
// first, for a shop that has none.
pub fn print(folder: Path, book: Book, at: Size) {
  file: Path = "{folder}/slips/{at + 1}.txt"
  {
    io.make_folders("{folder}/slips")
    set_other_day_aside(folder, file, at, book.closings[at])
    io.save(file, printable(closing_slips(at, book.closings[at])))
  } catch e {
    fail NotPrinted { message: "Not printed: {e}" }
  }

  saved = "The slips are in {file.display()}"
  result = exec.run("lp -- {any_argument(file)}", timeout: print_timeout) catch e {
    fail NotPrinted { message: "Not printed. {saved}. {e}" }
  }

  if result.status is not :exited(0) {
    fail NotPrinted { message: "Not printed, as lp failed. {saved}" }
  }
}

// Once an older book has been put back, its next days take the numbers of days that it lacks. Their
// slips may be the only record of those.
fn set_other_day_aside(folder: Path, file: Path, at: Size, closing: Closing) {
  saved = io.read(file) catch io.Error { reason: :missing, .. } { return }
  if saved.contains(closing_name(at, closing)) { return }

  var turn = 1
  while io.exists("{folder}/slips/{at + 1}-old-{turn}.txt") { turn += 1 }
  io.rename_new(file, "{folder}/slips/{at + 1}-old-{turn}.txt")
}

// Only a file that's named like theirs counts, and not one that a file manager has left there.
pub fn has_saved_slips(folder: Path) -> Bool {
  names = io.list_names("{folder}/slips") catch io.Error { reason: :missing | :not_folder, .. } {
    return false
  }

  names.any(name => name.get(0) is some('1'..='9') and name.ends_with(".txt"))
}
