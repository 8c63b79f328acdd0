// Puts another year in place of the one on show, and asks first if that would lose anything.
import ../rules/books { Books }
import ../rules/years
import ./focus
import ./ledger
import ./planner
import ./questions
import ./selection

// Whether `incoming` may take the place of `outgoing`, and what to say if it does.
pub data Question { outgoing: Books, incoming: Books, message: Text }

pub var question: Question? = none

live withdrawal =
  questions.withdrawal(@question is not none, "nothing was replaced", on.close: cancel())

// Returns false if it has to ask. The untouched first year can always be had again, so it just
// goes.
pub fn offer(incoming: Books, message: Str) -> Bool {
  if not years.is_untouched_first(ledger.books) {
    @question = Question { outgoing: ledger.books, incoming, message }
    return false
  }

  replace_year(incoming, message)
  true
}

pub fn accept() {
  asked = take_question() else return
  if asked.outgoing == ledger.books { replace_year(asked.incoming, asked.message) }
}

// Closes the question for a yes. The claim in app.stet about replacing a year is made of this call.
fn take_question() -> Question? { @question.take() }

pub fn cancel() { @question = none }

fn replace_year(books: Books, message: Str) {
  selection.clear()

  // `follow_year` isn't enough here, since opening even the same file again resets the choices.
  if ledger.replace_books(years.put_in_place(ledger.books, books), message) { planner.reset() }
  focus.clear_filter()
  focus.show_worst_month()
}

// Another tab, Undo and Redo can bring in another year without `replace_year`, and a plan's choices
// were made for the old one.
task follow_year {
  restart on years.identity(ledger.books)

  planner.reset()
}
