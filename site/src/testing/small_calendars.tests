// Makes up small, busy calendars for the tests that compare the rules with slow models.
import random { Rng }
import ../rules/calendar { Calendar, Closure, Stay }
import ../rules/dates { Span, nights_in_year }
import ../rules/house { Minimums, Room, Source }

// Every stay lies in `window`. The nights on either side of it may be closed or empty.
pub data SmallCalendar { calendar: Calendar, minimums: Minimums, window: Span }

const window_nights = 16

// A window lies at one end of the year, across a change of season, or in the middle of a season.
const window_starts = [0, 51, 100, 143, 190, 235, 280, 326, nights_in_year - window_nights]

pub fn small_calendar(edit rng: Rng) -> SmallCalendar {
  first = window_starts[rng.below(window_starts.size)]
  window = Span { first, end: first + window_nights }
  var calendar = Calendar()
  for room in Room.all {
    if rng.chance(0.7) { close(edit calendar, room, 0, window.first) }
    if rng.chance(0.7) { close(edit calendar, room, window.end, nights_in_year) }
    if rng.chance(0.08) { close(edit calendar, room, window.first, window.end) }
  }

  share_chosen = [0.0, 0.3, 0.8][rng.below(3)]
  share_closed = [0.0, 0.1, 0.6][rng.below(3)]
  for i in 0..25 + rng.below(30) {
    room = Room.all[rng.below(Room.all.size)]
    span = span_within(edit rng, window, 1 + rng.below(4))
    if rng.chance(share_closed) {
      close(edit calendar, room, span.first, span.end)
    } else {
      source = Source.all[rng.below(Source.all.size)]
      chose_room = rng.chance(share_chosen)
      _ = calendar.book(Stay { guest: "{i}", room, span, source, chose_room })
    }
  }

  minimums = Minimums {
    winter: 1 + rng.below(7),
    spring: 1 + rng.below(7),
    summer: 1 + rng.below(7),
    autumn: 1 + rng.below(7),
  }

  SmallCalendar { calendar, minimums, window }
}

pub fn span_within(edit rng: Rng, window: Span, nights: Int) -> Span {
  first = window.first + rng.below(window.size() - nights + 1)
  Span { first, end: first + nights }
}

// Goes by the month, and not by the rules' own table of seasons.
pub fn minimum_for(minimums: Minimums, arrival: Int) -> Int {
  match dates.date_of(arrival).month {
    3..=5 => minimums.spring
    6..=8 => minimums.summer
    9..=11 => minimums.autumn
    else => minimums.winter
  }
}

fn close(edit calendar: Calendar, room: Room, first: Int, end: Int) {
  span = Span.starting(first, end - first) else return
  _ = calendar.close(Closure { reason: "Leak", room, span })
}
