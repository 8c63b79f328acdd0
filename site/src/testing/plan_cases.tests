// What the tests of plans share, where they need no page.
import ../rules/books { Books }
import ../rules/calendar { Calendar }
import ../rules/choices { Choices }
import ../rules/plan_check { best_plan }
import ../rules/survey { Survey }
import ./sketch { asks }

// Returns the money won, the money left stranded as the headline counts it, and the moves.
pub fn figures(books: Books, choices: Choices) -> (Int, Int, Int) {
  plan = best_plan(books, choices) else panic("it isn't too crowded")
  after = plan.applied_to(books) else panic("it keeps the rules")
  losses = Survey.of(after.calendar, after.minimums).losses()
  (plan.won(books), losses.sum(loss => loss.euros()), plan.moves.size)
}

// An empty house with 1,000 inquiries, which are too many to search.
pub fn crowded_summer() -> Books {
  refused = List.filled_by(1000, n => asks("Guest {n}", 0, 4 + n / 50, first: 151 + n % 50))

  Books { calendar: Calendar(), refused }
}
