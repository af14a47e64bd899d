// The folder that holds the book.
import io
import json
import ./book { Book }
import ./plan { Plan }

// A closing that this program can't have made. `number` is the one on its slips.
pub data BadClosing { number: Int }

// A folder that has no book yet gives a new one.
pub fn load(folder: Path) -> Book {
  saved = io.read("{folder}/book.json") catch io.Error { reason: :missing, .. } {
    return Book.new()
  }

  book = json.decode_saved<Book>(saved)
  days = book.closings + book.reopened
  if days.find_where(closing => not is_usable(closing.plan)) is some(at) {
    fail BadClosing { number: at + 1 }
  }

  book
}

// A closing can't be reopened without a drawer, and its slips can list only whole rolls of coins.
fn is_usable(plan: Plan) -> Bool {
  not plan.settlement.tills.is_empty() and plan.ordered.all(order => plan.rolls.can_supply(order))
}

pub fn save(folder: Path, book: Book) { io.save("{folder}/book.json", json.encode(book)) }
