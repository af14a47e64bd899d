// The folder that holds the book.
import io
import json
import ./book { Book }

// A folder that has no book yet gives a new one.
pub fn load(folder: Path) -> Book {
  saved = io.read("{folder}/book.json") catch io.Error { reason: :missing, .. } {
    return Book.new()
  }

  json.decode_saved<Book>(saved)
}

pub fn save(folder: Path, book: Book) { io.save("{folder}/book.json", json.encode(book)) }
