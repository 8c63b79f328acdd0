// Decides whether a refused inquiry could have been taken, and how.
import ./calendar { Calendar, Stay, is_fair, makes_moves }
import ./dates { Span }
import ./house { Minimum, Minimums, Room, RoomType, Source }
import ./shuffle_search { Shuffle }

pub data Inquiry { guest: Text, room_type: RoomType, span: Span, source: Source }

pub type Verdict =
  | fits(Shuffle)
  | too_short(Minimum)
  | full(nights: List<Int>)
  | held_by(stays: List<Size>)
  | cut_by_closures

// The kinds of verdict, with those that could have been bookings first.
pub table Outcome | label: Str {
  shuffle         | "Shuffle fits"
  free            | "Room free"
  blocked         | "Blocked"
  short           | "Too short"
  full            | "Full"
}

pub fn Verdict.outcome(self) -> Outcome {
  match self {
    :fits(shuffle) => if shuffle.moves.is_empty() { :free } else { :shuffle }
    :held_by(_) | :cut_by_closures => :blocked
    :too_short(_) => :short
    :full(_) => :full
  }
}

// The list price of the whole stay, in euros.
pub fn Inquiry.worth(self) -> Int { house.price_of_span(@room_type, @span) }

spec fn is_full_on(calendar: Calendar, room_type: RoomType, night: Int) -> Bool {
  every room: Room {
    room.room_type != room_type or not calendar.is_vacant(room, night)
  }
}

// The wanted nights on which every room of the type is sold or closed.
spec fn nights_without_room(calendar: Calendar, inquiry: Inquiry) -> [Int] {
  range_list(inquiry.span.first, inquiry.span.end)
    .filter(night => is_full_on(calendar, inquiry.room_type, night))
}

// Whether a shuffle's moves are fair to the guests, and leave the right kind of room free.
pub spec fn makes_space(calendar: Calendar, inquiry: Inquiry, shuffle: Shuffle) -> Bool {
  calendar.shuffled(shuffle.moves) is some(after)
    and is_fair(calendar, after)
    and after.is_free(shuffle.room, inquiry.span)
    and shuffle.room.room_type == inquiry.room_type
}

pub fn judge(calendar: Calendar, minimums: Minimums, inquiry: Inquiry) -> Verdict {
  claim if result is :fits(shuffle) { makes_space(calendar, inquiry, shuffle) }
  claim (result is :too_short(_)) == (inquiry.span.size() < minimums.on(inquiry.span.first))
  claim if result is :too_short(needed) { needed == minimums.on(inquiry.span.first) }

  // "Full" lists every night that had no room of the type, and no others.
  claim if result is :full(nights) {
    not nights.is_empty() and nights == nights_without_room(calendar, inquiry)
  }

  claim result is :too_short(_) | :full(_) or nights_without_room(calendar, inquiry).is_empty()

  // Nobody is turned away for want of space, or moved, while a room is free for the whole stay.
  claim every room: Room {
    if room.room_type == inquiry.room_type and calendar.is_free(room, inquiry.span) {
      result is :too_short(_) or result.outcome() == :free
    }
  }

  // Only guests who chose their rooms are named, and if they gave those up there would be space.
  claim if result is :held_by(stays) {
    not stays.is_empty()
      and (every stay in stays { calendar.stays.get(stay)?.chose_room == true })
      and any shuffle: Shuffle { makes_space(calendar.releasing(stays), inquiry, shuffle) }
  }

  minimum = minimums.on(inquiry.span.first)
  if inquiry.span.size() < minimum { return :too_short(minimum) }
  free = inquiry.room_type.rooms().first_where(room => calendar.is_free(room, inquiry.span))
  if free is some(room) { return :fits(Shuffle { room, moves: [] }) }
  full = full_nights(calendar, inquiry)
  if not full.is_empty() { return :full(full) }

  shuffle = shuffle_search.cheapest_shuffle(calendar, inquiry.room_type, inquiry.span)
    else return :cut_by_closures
  holders = shuffle.moves.map(move => move.stay).filter(stay => calendar.stays[stay].chose_room)
  if holders.is_empty() {
    check_shuffle(calendar, inquiry, shuffle)
    :fits(shuffle)
  } else {
    check_shuffle(calendar.releasing(holders), inquiry, shuffle)
    :held_by(holders)
  }
}

// The search isn't proved, so none of its answers is passed on without this.
fn check_shuffle(calendar: Calendar, inquiry: Inquiry, shuffle: Shuffle) {
  claim makes_space(calendar, inquiry, shuffle)

  if admit(calendar, inquiry, shuffle) is none { panic("the search's shuffle breaks a rule") }
}

// Returns the calendar with the shuffle carried out and the inquirer booked in, or none if that
// would break a rule.
pub fn admit(calendar: Calendar, inquiry: Inquiry, shuffle: Shuffle) -> Calendar? {
  claim if result is some(booked) {
    calendar.shuffled(shuffle.moves) is some(after)
      and is_fair(calendar, after)
      and makes_moves(calendar, shuffle.moves, after)
      and booked.stays == after.stays + [stay_for(inquiry, shuffle)]
      and booked.closures == calendar.closures
  }

  claim (result is not none) == makes_space(calendar, inquiry, shuffle)

  if shuffle.room.room_type != inquiry.room_type { return none }
  var after = try calendar.shuffled(shuffle.moves)
  if after.book(stay_for(inquiry, shuffle)) { after } else { none }
}

fn stay_for(inquiry: Inquiry, shuffle: Shuffle) -> Stay {
  claim result.guest == inquiry.guest and result.source == inquiry.source
  claim result.span == inquiry.span and result.room == shuffle.room and not result.chose_room

  Stay { guest: inquiry.guest, room: shuffle.room, span: inquiry.span, source: inquiry.source }
}

fn full_nights(calendar: Calendar, inquiry: Inquiry) -> List<Int> {
  claim result == nights_without_room(calendar, inquiry)

  var full = List<Int>()
  for night in inquiry.span.first..inquiry.span.end {
    empty = calendar.empty_rooms(inquiry.room_type, night)

    // The prover needs a room to be named before it sees that the night isn't full.
    prove empty.is_empty() or empty.has(empty[0])
    prove empty.is_empty() == is_full_on(calendar, inquiry.room_type, night)
    if empty.is_empty() { full.push(night) }
  }

  full
}
