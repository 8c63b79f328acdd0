// Sorts every room-night into sold, closed, stranded or open for sale, and finds the gaps.
import ./calendar { Calendar }
import ./dates { Night, Span, nights_in_year }
import ./house { Minimums, Room }

pub table State | label: Str {
  sold          | "sold"
  closed        | "closed"
  stranded      | "stranded"
  open          | "open for sale"
}

spec fn is_sold(calendar: Calendar, room: Room, night: Int) -> Bool {
  any stay in calendar.stays { stay.room == room and stay.span.has(night) }
}

spec fn is_closed(calendar: Calendar, room: Room, night: Int) -> Bool {
  any closure in calendar.closures { closure.room == room and closure.span.has(night) }
}

spec fn is_empty(calendar: Calendar, room: Room, night: Int) -> Bool {
  not is_sold(calendar, room, night) and not is_closed(calendar, room, night)
}

// Whether a stay that's long enough could begin on this night. Nothing is known of the years on
// either side, so a stay may come in from the last one, or run on into the next.
spec fn can_begin(calendar: Calendar, minimums: Minimums, room: Room, arrival: Night) -> Bool {
  arrival == 0
    or every night in arrival..arrival + minimums.on(arrival) { is_empty(calendar, room, night) }
}

spec fn could_be_sold(calendar: Calendar, minimums: Minimums, room: Room, night: Night) -> Bool {
  any arrival in 0..night + 1 {
    can_begin(calendar, minimums, room, arrival)
      and every between in arrival..night + 1 { is_empty(calendar, room, between) }
  }
}

spec fn is_stranded(calendar: Calendar, minimums: Minimums, room: Room, night: Int) -> Bool {
  0 <= night < nights_in_year
    and is_empty(calendar, room, night)
    and not could_be_sold(calendar, minimums, room, night)
}

pub spec fn stranded_in_room(calendar: Calendar, minimums: Minimums, room: Room) -> Int {
  opaque

  range_list(0, nights_in_year).count(night => is_stranded(calendar, minimums, room, night))
}

// Returns the state of each of a room's nights.
pub fn states_of(calendar: Calendar, minimums: Minimums, room: Room) -> List<State> {
  claim result.size == nights_in_year
  claim every night, state in result { (state == :sold) == is_sold(calendar, room, night) }
  claim every night, state in result { (state == :closed) == is_closed(calendar, room, night) }
  claim every night, state in result {
    (state == :open) == could_be_sold(calendar, minimums, room, night)
  }

  // No night is written off that a guest could have booked.
  claim every span: Span {
    if calendar.is_free(room, span) and span.size() >= minimums.on(span.first) {
      every night in span.first..span.end { result[night] == :open }
    }
  }

  taken = taken_nights(calendar, room)
  var states = List<State>()
  for night in 0..nights_in_year {
    // A stay that could take in the night before could also be made one night longer.
    is_open = night == 0 or states[night - 1] == :open or has_room(taken, night, minimums.on(night))
    states.push(taken[night] else if is_open { :open } else { :stranded })
  }

  states
}

pub fn count_stranded(calendar: Calendar, minimums: Minimums, room: Room) -> Int {
  claim result == stranded_in_room(calendar, minimums, room)

  states = states_of(calendar, minimums, room)
  prove every end in 0..=nights_in_year {
    states[..end].count(state => state == State.stranded)
      == range_list(0, end).count(night => is_stranded(calendar, minimums, room, night))
  }

  states.count(state => state == State.stranded)
}

// What's stranded in a room doesn't depend on who's in the other rooms.
pub proof fn other_rooms_are_ignored(a: Calendar, b: Calendar, minimums: Minimums, room: Room) {
  require a.closures == b.closures and a.stays.size == b.stays.size
  require every i, stay in a.stays {
    stay == b.stays[i] or (stay.room != room and b.stays[i].room != room)
  }

  claim stranded_in_room(a, minimums, room) == stranded_in_room(b, minimums, room)

  prove every night: Int { is_empty(a, room, night) == is_empty(b, room, night) }
  prove every night: Night {
    could_be_sold(a, minimums, room, night) == could_be_sold(b, minimums, room, night)
  }
}

fn has_room(taken: [State?], arrival: Night, nights: house.Minimum) -> Bool {
  taken[arrival..min(arrival + nights, taken.size)].all(state => state is none)
}

// Has none for each night on which the room is empty.
fn taken_nights(calendar: Calendar, room: Room) -> List<State?> {
  claim result.size == nights_in_year
  claim every night, state in result {
    (state == some(:sold)) == is_sold(calendar, room, night)
      and (state == some(:closed)) == is_closed(calendar, room, night)
      and (state is none) == is_empty(calendar, room, night)
  }

  var taken = List<State?>.filled(nights_in_year, none)
  for stay in calendar.stays {
    if stay.room == room { taken[stay.span.first..stay.span.end].fill(some(:sold)) }
  }

  for closure in calendar.closures {
    if closure.room == room {
      taken[closure.span.first..closure.span.end].fill(some(:closed))
    }
  }

  taken
}

// Returns the runs of stranded nights, in order.
pub fn gaps_in(states: [State]) -> List<Span> {
  require states.size == nights_in_year
  claim every night, state in states { (state == :stranded) == result.any(gap => gap.has(night)) }
  claim every i in 1..result.size { result[i - 1].end < result[i].first }
  claim every night, state in states {
    result.count(gap => gap.has(night)) == Int(state == :stranded)
  }

  var gaps = List<Span>()
  for night, state in states {
    if state != :stranded { continue }
    if gaps.last() is some(last) and last.end == night {
      gaps[gaps.size - 1] = Span { first: last.first, end: night + 1 }
    } else {
      gaps.push(Span { first: night, end: night + 1 })
    }
  }

  gaps
}
