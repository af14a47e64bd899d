// The folder that holds the book.
import io
import json
import ./book { Book, Closing }
import ./drawer { are_in_order }

// A closing that this program can't have made. `number` is the one on its slips.
pub data BadClosing { number: Int }

// A voucher names a drawer that its day doesn't have.
pub data BadVoucher {}

// A folder that has no book yet gives a new one.
pub fn load(folder: Path) -> Book {
  saved = io.read("{folder}/book.json") catch io.Error { reason: :missing, .. } {
    return Book.new()
  }

  book = json.decode_saved<Book>(saved)
  if book.days().find_where(closing => not is_usable(closing)) is some(at) {
    fail BadClosing { number: at + 1 }
  }

  if not book.vouchers_fit() { fail BadVoucher {} }
  book
}

// A closing can't be reopened without a drawer, or with its drawers out of order. Its slips can
// list only whole rolls of coins and finished vouchers.
fn is_usable(closing: Closing) -> Bool {
  plan = closing.plan
  not plan.settlement.tills.is_empty()
    and are_in_order(plan.settlement.numbers())
    and plan.ordered.all(order => plan.rolls.can_supply(order))
    and closing.vouchers.all(voucher => voucher.is_finished())
}

pub fn save(folder: Path, book: Book) { io.save("{folder}/book.json", json.encode(book)) }
