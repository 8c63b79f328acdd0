// All that the page knows about a year. Everything that it shows is worked out from this.
import json { Json }
import ./calendar { Calendar, Move, is_fair, makes_moves }
import ./house { Minimums }
import ./inquiries { Inquiry, Verdict }
import ./shuffle_search { Shuffle }

pub data Books {
  calendar: Calendar,
  refused: List<Inquiry>,
  minimums: Minimums = Minimums {},
  // This tells one year from another, as years.stet explains.
  edition: Int = 0,
}

pub Books is Json

// A refused inquiry, with its position among them and what could have been done about it.
pub data Refusal { position: Size, inquiry: Inquiry, verdict: Verdict }

// Each inquiry is judged by itself, so two that fit may both be counting on the same nights.
pub fn Books.refusals(self) -> List<Refusal> {
  claim result.size == @refused.size
  claim every i, refusal in result {
    refusal.position == i
      and refusal.inquiry == @refused[i]
      and refusal.verdict == inquiries.judge(@calendar, @minimums, @refused[i])
  }

  List.filled_by(@refused.size, position => {
    inquiry = @refused[position]
    Refusal { position, inquiry, verdict: inquiries.judge(@calendar, @minimums, inquiry) }
  })
}

// Carries out a shuffle for the refused inquiry at this position. It returns none if the shuffle
// doesn't work on these books.
pub fn Books.admitting(self, position: Size, shuffle: Shuffle) -> Books? {
  claim if result is some(after) {
    position < @refused.size
      and inquiries.admit(@calendar, @refused[position], shuffle) == after.calendar
      and after.refused == @refused[..position] + @refused[position + 1..]
      and after.minimums == @minimums
  }

  claim if @refused.get(position) is some(inquiry) {
    (result is none) == (inquiries.admit(@calendar, inquiry, shuffle) is none)
  }

  calendar = try inquiries.admit(@calendar, try @refused.get(position), shuffle)
  var refused = copy @refused
  _ = refused.remove(position)
  Books { ..self, calendar, refused }
}

pub fn Books.shuffled(self, moves: [Move]) -> Books? {
  claim (result is none) == (@calendar.shuffled(moves) is none)
  claim if result is some(after) {
    is_fair(@calendar, after.calendar)
      and makes_moves(@calendar, moves, after.calendar)
      and after.refused == @refused
      and after.minimums == @minimums
  }

  Books { ..self, calendar: try @calendar.shuffled(moves) }
}
