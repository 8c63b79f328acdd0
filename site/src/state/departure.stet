// Asks how many nights a guest stays, and saves the answer.
import widgets/toasts
import ../rules/books { Books }
import ../rules/calendar { BadNights, Stay }
import ./ledger

// `position` is the stay's in these books, and may be someone else's in any others.
pub data Question { books: Books, position: Size }

pub var question: Question? = none

pub fn Question.stay(self) -> Stay { @books.calendar.stays[@position] }

// Another tab or a toast's Undo can change the year, and the question was about the old one.
task withdraw_question {
  restart on ledger.books

  if @question is none { return }
  cancel()
  toasts.show("The year has just changed, so the nights weren't saved.", kind: :warning)
}

pub fn ask(position: Size) { @question = Question { books: ledger.books, position } }

// If it fails, the question stays open.
pub fn save(nights: Int, message: Str) fails BadNights {
  asked = copy (@question else return)
  if asked.books != ledger.books { return }
  if asked.books.calendar.with_nights(asked.position, nights) != asked.books.calendar {
    ledger.make(:set_nights(asked.position, nights), message)
  }

  cancel()
}

pub fn cancel() { @question = none }
