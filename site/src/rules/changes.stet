// The ways in which a person can change the books. The page lists a change's moves, previews it and
// saves it from the same value, so those can't disagree.
import ./books { Books }
import ./calendar { Move, keeps_guests, makes_moves, moves_only_departure }
import ./dates { Season }
import ./house { Minimum }
import ./plan_rules { Plan }
import ./shuffle_search { Shuffle }

// `position` is the inquiry's, among those that were refused.
pub type Change =
  | admit(position: Size, shuffle: Shuffle)
  | swap(moves: List<Move>)
  | follow(plan: Plan)
  | set_minimum(season: Season, nights: Minimum)
  | set_nights(stay: Size, nights: Int)

pub fn Change.moves(self) -> List<Move> {
  match self {
    :admit(_, shuffle) => shuffle.moves
    :swap(moves) => moves
    :follow(plan) => plan.moves
    :set_minimum(_, _) | :set_nights(_, _) => []
  }
}

// Returns none if the change doesn't work on these books.
pub fn Change.applied_to(self, books: Books) -> Books? {
  claim if self is :admit(position, shuffle) { result == books.admitting(position, shuffle) }
  claim if self is :swap(moves) { result == books.shuffled(moves) }
  claim if self is :follow(plan) { result == plan.applied_to(books) }
  claim if self is :set_minimum(season, nights) {
    result is some(after)
      and after == Books { ..books, minimums: after.minimums }
      and every other: Season {
        after.minimums.during(other)
          == if other == season { nights } else { books.minimums.during(other) }
      }
  }

  claim if self is :set_nights(stay, nights) and result is some(after) {
    after == Books { ..books, calendar: after.calendar }
      and moves_only_departure(books.calendar, stay, after.calendar)
      and after.calendar.stays[stay].span.size() == nights
  }

  // Whatever the other change, no guest is dropped or wronged, and only those who are listed move.
  claim if self is not :set_nights(_, _) and result is some(after) {
    keeps_guests(books.calendar, after.calendar)
      and makes_moves(books.calendar, @moves(), after.calendar)
  }

  claim if result is some(after) { after.edition == books.edition }

  match self {
    :admit(position, shuffle) => books.admitting(position, shuffle)
    :swap(moves) => books.shuffled(moves)
    :follow(plan) => plan.applied_to(books)
    :set_minimum(season, nights) => {
      var after = copy books
      after.minimums.set(season, nights)
      after
    }
    :set_nights(stay, nights) => {
      if stay >= books.calendar.stays.size { return none }
      calendar = books.calendar.with_nights(stay, nights) catch _ { return none }
      Books { ..books, calendar }
    }
  }
}
