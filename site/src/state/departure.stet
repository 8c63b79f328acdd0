// Asks how many nights a guest stays, and saves the answer.
import ../rules/books { Books }
import ../rules/calendar { BadNights, Stay }
import ./ledger
import ./questions

// `position` is the stay's in these books, and may be someone else's in any others.
pub data Question { books: Books, position: Size }

pub var question: Question? = none

live withdrawal =
  questions.withdrawal(@question is not none, "the nights weren't saved", on.close: cancel())

pub fn Question.stay(self) -> Stay { @books.calendar.stays[@position] }

pub fn ask(position: Size) { @question = Question { books: ledger.books, position } }

// If it fails, the question stays open.
pub fn save(nights: Int, message: Str) fails BadNights {
  asked = copy (@question else return)
  if asked.books != ledger.books { return }
  if asked.books.calendar.with_nights(asked.position, nights) != asked.books.calendar {
    ledger.make(:set_nights(asked.position, nights), message)
  }

  cancel()
}

pub fn cancel() { @question = none }
