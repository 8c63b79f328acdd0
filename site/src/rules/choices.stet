// What a plan may touch, and what makes one plan better than another.
import time
import ./dates { Span, day_of }

// `period` has the days on which those who may be moved or booked arrive. `left_out` has the
// positions of the unticked inquiries, among those that were refused.
pub data Choices {
  period: Span = Span { first: 0, end: dates.nights_in_year },
  closes_gaps: Bool = true,
  left_out: List<Size> = [],
}

// `won` and `stranded` are in euros.
pub data Score { won: Int = 0, stranded: Int = 0, moves: Int = 0 }

pub type BadPeriod = missing | outside_year | backward

// Both days are included.
pub fn period_between(from: time.Date?, to: time.Date?) -> Span fails BadPeriod {
  claim if succeeds {
    from is some(first)
      and to is some(last)
      and every day: Int { result.has(day) == (day_of(first) <= day <= day_of(last)) }
  }

  first = day_of(from else fail BadPeriod.missing)
  last = day_of(to else fail BadPeriod.missing)
  if not [first, last].all(day => 0 <= day < dates.nights_in_year) { fail BadPeriod.outside_year }
  if first > last { fail BadPeriod.backward }
  Span { first, end: last + 1 }
}

pub fn Score.plus(self, other: Score) -> Score {
  Score { won: @won + other.won, stranded: @stranded + other.stranded, moves: @moves + other.moves }
}

pub fn Score.beats(self, other: Score, closes_gaps: Bool) -> Bool {
  claim result
    == if closes_gaps {
      (other.won, @stranded, @moves) < (@won, other.stranded, other.moves)
    } else {
      (other.won, @moves, @stranded) < (@won, other.moves, other.stranded)
    }

  if @won != other.won { return @won > other.won }
  if @moves == other.moves or (closes_gaps and @stranded != other.stranded) {
    @stranded < other.stranded
  } else {
    @moves < other.moves
  }
}
