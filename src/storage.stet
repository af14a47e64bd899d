// The folder that holds the book.
import file_changes { Snapshot }
import io
import json
import ./book { Book, Closing, SavedBook }
import ./drawer { are_in_order }
import ./slip_files { has_saved_slips }

// A closing that this program can't have made. `number` is the one on its slips.
pub data BadClosing { number: Int }

// A voucher names a drawer that its day doesn't have.
pub data BadVoucher {}

// There's no book, though a day has been closed in this folder.
pub data Missing {}

// The file holds something that this window neither read nor saved.
pub data Changed {}

pub Changed is Shown {
  fn text(self) -> LogLine { "the records have changed" }
}

// book.json, as one window knows it. The screen copies this for every key, so the bytes are shared.
pub type BookFile {
  pub readonly folder: Path,
  // What this window last read or saved.
  seen: Frozen<List<u8>>? = none,
  // A save that failed may still have put this in the file.
  attempted: Frozen<List<u8>>? = none,
}

pub fn BookFile.new(take folder: Path) -> BookFile { BookFile { folder } }

fn BookFile.path(self) -> Path { "{@folder}/book.json" }

// A folder that has never had a book gives a new one.
pub fn BookFile.load(edit self) -> Book {
  saved = io.read(@path()) catch io.Error { reason: :missing, .. } {
    if has_saved_slips(@folder) { fail Missing {} }
    return Book.new()
  }

  book = decode(saved)
  @seen = Frozen.of(saved)
  book
}

pub fn encode(book: Book) -> Text { json.encode(book.to_saved()) }

fn decode(saved: [u8]) -> Book {
  book = Book.from_saved(json.decode_saved<SavedBook>(saved))
  if book.days().find_where(closing => not is_usable(closing)) is some(at) {
    fail BadClosing { number: at + 1 }
  }

  if not book.vouchers_fit() { fail BadVoucher {} }
  book
}

// A closing can't be reopened without a drawer, or with its drawers out of order. Its slips can
// list only whole rolls of coins and finished vouchers.
fn is_usable(closing: Closing) -> Bool {
  plan = closing.plan
  not plan.settlement.tills.is_empty()
    and are_in_order(plan.settlement.numbers())
    and plan.ordered.all(order => plan.rolls.can_supply(order))
    and closing.vouchers.all(voucher => voucher.is_finished())
}

// Whether these are bytes that this window read, or wrote itself.
spec fn BookFile.knows(self, contents: [u8]) -> Bool {
  (@seen is some(own) and own[..] == contents) or (@attempted is some(own) and own[..] == contents)
}

pub fn BookFile.save(edit self, book: Book) {
  claim never uses files except [files.read, Snapshot.replace_if_unchanged]
  claim before Snapshot.replace_if_unchanged(found, _, _, _) {
    if found.bytes is some(replaced) { (old self).knows(replaced) }
  }

  found = file_changes.snapshot(@path())
  @recognize_attempt(found)
  @check_unchanged(found)

  contents = Frozen.of(encode(book).into_bytes())
  @attempted = contents
  found.replace_if_unchanged(@path(), contents)
  (@seen, @attempted) = (contents, none)
}

// Makes sure that the book is still on record, though nothing in it has changed.
pub fn BookFile.confirm(edit self, book: Book) {
  found = file_changes.snapshot(@path())
  @recognize_attempt(found)
  @check_unchanged(found)
  if found.bytes is none and @seen is not none { @save(book) }
}

// If a save that failed has reached the file after all, that's now what this window last saved.
fn BookFile.recognize_attempt(edit self, found: Snapshot) {
  if @attempted is some(own) and found.bytes is some(contents) and own[..] == contents {
    @seen = own
  }
}

// Fails unless the file is missing, or as this window last read or saved it.
fn BookFile.check_unchanged(self, found: Snapshot) {
  contents = found.bytes else return
  if not (@seen is some(own) and own[..] == contents) { fail Changed {} }
}
