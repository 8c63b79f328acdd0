// Decides whether a refused inquiry could have been taken, and how.
import ./calendar { Calendar, Stay, is_fair, makes_moves }
import ./dates { Span }
import ./house { Minimum, Minimums, Room, RoomType, Source }
import ./search { Plan }

pub data Inquiry { guest: Text, room_type: RoomType, span: Span, source: Source }

pub type Verdict =
  | fits(Plan)
  | too_short(Minimum)
  | full(nights: List<Int>)
  | held_by(stays: List<Size>)
  | cut_by_closures

// The kinds of verdict, with those that could have been bookings first.
pub table Outcome | label: Str {
  shuffle         | "Shuffle fits"
  free            | "Room free"
  pinned          | "Blocked"
  short           | "Too short"
  full            | "Full"
}

pub fn Verdict.outcome(self) -> Outcome {
  match self {
    :fits(plan) => if plan.moves.is_empty() { :free } else { :shuffle }
    :held_by(_) | :cut_by_closures => :pinned
    :too_short(_) => :short
    :full(_) => :full
  }
}

// The list price of the whole stay, in euros.
pub fn Inquiry.worth(self) -> Int { house.price_of_span(@room_type, @span) }

spec fn is_full_on(calendar: Calendar, room_type: RoomType, night: Int) -> Bool {
  every room: Room {
    room.room_type != room_type or not calendar.is_vacant(room, night)
  }
}

// The wanted nights on which every room of the type is sold or closed.
spec fn nights_without_room(calendar: Calendar, inquiry: Inquiry) -> [Int] {
  range_list(inquiry.span.first, inquiry.span.end)
    .filter(night => is_full_on(calendar, inquiry.room_type, night))
}

// Whether a plan's moves are fair to the guests, and leave the right kind of room free.
pub spec fn makes_space(calendar: Calendar, inquiry: Inquiry, plan: Plan) -> Bool {
  calendar.shuffled(plan.moves) is some(after)
    and is_fair(calendar, after)
    and after.is_free(plan.room, inquiry.span)
    and plan.room.room_type == inquiry.room_type
}

pub fn judge(calendar: Calendar, minimums: Minimums, inquiry: Inquiry) -> Verdict {
  claim if result is :fits(plan) { makes_space(calendar, inquiry, plan) }
  claim (result is :too_short(_)) == (inquiry.span.size() < minimums.on(inquiry.span.first))
  claim if result is :too_short(needed) { needed == minimums.on(inquiry.span.first) }

  // "Full" lists every night that had no room of the type, and no others.
  claim if result is :full(nights) {
    not nights.is_empty() and nights == nights_without_room(calendar, inquiry)
  }

  claim result is :too_short(_) | :full(_) or nights_without_room(calendar, inquiry).is_empty()

  // Nobody is turned away for want of space, or moved, while a room is free for the whole stay.
  claim every room: Room {
    if room.room_type == inquiry.room_type and calendar.is_free(room, inquiry.span) {
      result is :too_short(_) or result.outcome() == :free
    }
  }

  // Only guests who chose their rooms are named, and if they gave those up there would be space.
  claim if result is :held_by(stays) {
    not stays.is_empty()
      and (every stay in stays { calendar.stays.get(stay)?.chose_room == true })
      and any plan: Plan { makes_space(calendar.releasing(stays), inquiry, plan) }
  }

  minimum = minimums.on(inquiry.span.first)
  if inquiry.span.size() < minimum { return :too_short(minimum) }
  free = inquiry.room_type.rooms().first_where(room => calendar.is_free(room, inquiry.span))
  if free is some(room) { return :fits(Plan { room, moves: [] }) }
  full = full_nights(calendar, inquiry)
  if not full.is_empty() { return :full(full) }

  plan =
    search.cheapest_plan(calendar, inquiry.room_type, inquiry.span) else return :cut_by_closures
  holders = plan.moves.map(move => move.stay).filter(stay => calendar.stays[stay].chose_room)
  if holders.is_empty() {
    check_plan(calendar, inquiry, plan)
    :fits(plan)
  } else {
    check_plan(calendar.releasing(holders), inquiry, plan)
    :held_by(holders)
  }
}

// The search isn't proved, so none of its answers is passed on without this.
fn check_plan(calendar: Calendar, inquiry: Inquiry, plan: Plan) {
  claim makes_space(calendar, inquiry, plan)

  if admit(calendar, inquiry, plan) is none { panic("the search's plan breaks a rule") }
}

// Returns the calendar with the plan carried out and the inquirer booked in, or none if that would
// break a rule.
pub fn admit(calendar: Calendar, inquiry: Inquiry, plan: Plan) -> Calendar? {
  claim if result is some(booked) {
    calendar.shuffled(plan.moves) is some(after)
      and is_fair(calendar, after)
      and makes_moves(calendar, plan.moves, after)
      and booked.stays == after.stays + [stay_for(inquiry, plan)]
      and booked.closures == calendar.closures
  }

  claim (result is not none) == makes_space(calendar, inquiry, plan)

  if plan.room.room_type != inquiry.room_type { return none }
  var after = try calendar.shuffled(plan.moves)
  if after.book(stay_for(inquiry, plan)) { after } else { none }
}

fn stay_for(inquiry: Inquiry, plan: Plan) -> Stay {
  claim result.guest == inquiry.guest and result.source == inquiry.source
  claim result.span == inquiry.span and result.room == plan.room and not result.chose_room

  Stay { guest: inquiry.guest, room: plan.room, span: inquiry.span, source: inquiry.source }
}

fn full_nights(calendar: Calendar, inquiry: Inquiry) -> List<Int> {
  claim result == nights_without_room(calendar, inquiry)

  var full = List<Int>()
  for night in inquiry.span.first..inquiry.span.end {
    empty = calendar.empty_rooms(inquiry.room_type, night)

    // The prover needs a room to be named before it sees that the night isn't full.
    prove empty.is_empty() or empty.has(empty[0])
    prove empty.is_empty() == is_full_on(calendar, inquiry.room_type, night)
    if empty.is_empty() { full.push(night) }
  }

  full
}
