// Decides whether a refused inquiry could have been taken, and how.
import ./calendar { Calendar, Stay, is_fair, makes_moves }
import ./dates { Span }
import ./house { Minimum, Minimums, Room, RoomType, Source }
import ./search { Plan }

pub data Inquiry { guest: Text, room_type: RoomType, span: Span, source: Source }

pub type Verdict =
  | fits(Plan)
  | too_short(Minimum)
  | full(nights: List<Int>)
  | held_by(stays: List<Size>)
  | cut_by_closures

// The kinds of verdict, with those that could have been bookings first.
pub table Outcome | label: Str {
  shuffle         | "Shuffle fits"
  free            | "Room free"
  pinned          | "Blocked"
  short           | "Too short"
  full            | "Full"
}

pub fn Verdict.outcome(self) -> Outcome {
  match self {
    :fits(plan) => if plan.moves.is_empty() { :free } else { :shuffle }
    :held_by(_) | :cut_by_closures => :pinned
    :too_short(_) => :short
    :full(_) => :full
  }
}

// The list price of the whole stay, in euros.
pub fn Inquiry.worth(self) -> Int { house.price_of_span(@room_type, @span) }

spec fn is_full_on(calendar: Calendar, inquiry: Inquiry, night: Int) -> Bool {
  inquiry.span.has(night) and every room: Room {
    room.room_type != inquiry.room_type
      or not calendar.is_free(room, Span { first: night, end: night + 1 })
  }
}

// Whether a plan's moves are fair to the guests, and leave the right kind of room free.
pub spec fn makes_space(calendar: Calendar, inquiry: Inquiry, plan: Plan) -> Bool {
  calendar.shuffled(plan.moves) is some(after)
    and is_fair(calendar, after)
    and after.is_free(plan.room, inquiry.span)
    and plan.room.room_type == inquiry.room_type
}

pub fn judge(calendar: Calendar, minimums: Minimums, inquiry: Inquiry) -> Verdict {
  claim if result is :fits(plan) { makes_space(calendar, inquiry, plan) }
  claim (result is :too_short(_)) == (inquiry.span.size() < minimums.on(inquiry.span.first))

  // Nobody is told that the house was full on a night when a room of their type was free.
  claim if result is :full(nights) {
    not nights.is_empty() and every night in nights { is_full_on(calendar, inquiry, night) }
  }

  minimum = minimums.on(inquiry.span.first)
  if inquiry.span.size() < minimum { return :too_short(minimum) }
  full = full_nights(calendar, inquiry)
  if not full.is_empty() { return :full(full) }

  plan =
    search.cheapest_plan(calendar, inquiry.room_type, inquiry.span) else return :cut_by_closures
  holders = plan.moves.map(move => move.stay).filter(stay => calendar.stays[stay].chose_room)
  if not holders.is_empty() { return :held_by(holders) }
  if admit(calendar, inquiry, plan) is none { panic("the search's plan breaks a rule") }
  :fits(plan)
}

// Returns the calendar with the plan carried out and the inquirer booked in, or none if that would
// break a rule.
pub fn admit(calendar: Calendar, inquiry: Inquiry, plan: Plan) -> Calendar? {
  claim if result is some(booked) {
    calendar.shuffled(plan.moves) is some(after)
      and is_fair(calendar, after)
      and makes_moves(calendar, plan.moves, after)
      and booked.stays == after.stays + [stay_for(inquiry, plan)]
      and booked.closures == calendar.closures
  }

  claim (result is not none) == makes_space(calendar, inquiry, plan)

  if plan.room.room_type != inquiry.room_type { return none }
  var after = try calendar.shuffled(plan.moves)
  if after.book(stay_for(inquiry, plan)) { after } else { none }
}

fn stay_for(inquiry: Inquiry, plan: Plan) -> Stay {
  claim result.guest == inquiry.guest and result.source == inquiry.source
  claim result.span == inquiry.span and result.room == plan.room and not result.chose_room

  Stay { guest: inquiry.guest, room: plan.room, span: inquiry.span, source: inquiry.source }
}

// The wanted nights on which every room of the type is sold or closed.
fn full_nights(calendar: Calendar, inquiry: Inquiry) -> List<Int> {
  var full = List<Int>()
  for night in inquiry.span.first..inquiry.span.end {
    if calendar.empty_rooms(inquiry.room_type, night).is_empty() { full.push(night) }
  }

  full
}
