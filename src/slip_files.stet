// The files that hold each closing's slips, in the folder of records.
import io
import ./book { Closing }
import ./slips { closing_name, closing_slips, printable }

fn slips_folder(folder: Path) -> Path { "{folder}/slips" }

// Saves the slips of the closing at this position, and returns their file.
pub fn save(folder: Path, at: Size, closing: Closing) -> Path {
  file: Path = "{slips_folder(folder)}/{at + 1}.txt"
  io.make_folders(slips_folder(folder))
  if holds_other_day(file, at, closing) { io.rename_new(file, unused_old_name(folder, at)) }
  io.save(file, printable(closing_slips(at, closing)))
  file
}

// Once an older book has been put back, its next days take the numbers of days that it lacks. Their
// slips may be the only record of those.
fn holds_other_day(file: Path, at: Size, closing: Closing) -> Bool {
  saved = io.read(file) catch io.Error { reason: :missing, .. } { return false }
  not saved.contains(closing_name(at, closing))
}

fn unused_old_name(folder: Path, at: Size) -> Path {
  var turn = 1
  loop {
    file: Path = "{slips_folder(folder)}/{at + 1}-old-{turn}.txt"
    if not io.exists(file) { return file }
    turn += 1
  }
}

// Only a file that's named like theirs counts, and not one that a file manager has left there.
pub fn has_saved_slips(folder: Path) -> Bool {
  names = io.list_names(slips_folder(folder)) catch io.Error {
    reason: :missing | :not_folder,
    ..,
  } {
    return false
  }

  names.any(name => name.get(0) is some('1'..='9') and name.ends_with(".txt"))
}
