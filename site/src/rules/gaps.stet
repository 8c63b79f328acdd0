// Gives each gap its one cause.
import ./calendar { Calendar }
import ./dates { Span }
import ./house { Minimums, Room, Source }
import ./swaps { Swap }

pub table Cause | label: Str         | short: Str   | meaning: Str {
  minimum       | "Minimum stays"    | "Minimum"    | "Too short for the minimum, and no simple swap closes the gap."
  source        | "Booking sources"  | "Source"     | "An agency or tour booking left a single night beside it."
  assignment    | "Room assignments" | "Assignment" | "A swap between equivalent rooms would have closed the gap."
}

pub data Gap {
  room: Room,
  span: Span,
  // This is the later booked of the stays on either side. There's none between two closures.
  left_by: Size?,
  source: Source?,
  swap: Swap?,
  // Where the minimum falls, a gap of one night may be followed by empty nights that are open.
  is_lone_night: Bool,
}

pub fn Gap.examine(calendar: Calendar, minimums: Minimums, room: Room, span: Span) -> Gap {
  claim result.room == room and result.span == span
  claim result.swap == swaps.closing_swap(calendar, minimums, room, span)

  // A source is only blamed for a lone empty night, and for a booking of its own in that room.
  claim if result.cause() == :source {
    result.left_by is some(i)
      and calendar.stays.get(i) is some(stay)
      and stay.room == room
      and stay.source.is_outside
      and span.size() == 1
      and not calendar.is_vacant(room, span.first + 1)
  }

  left_by = swaps.neighbors(calendar, room, span).max()
  source = left_by.map(stay => calendar.stays[stay].source)
  swap = swaps.closing_swap(calendar, minimums, room, span)
  is_lone_night = span.size() == 1
    and Span.starting(span.end, 1) is some(next)
    and not calendar.is_free(room, next)
  Gap { room, span, left_by, source, swap, is_lone_night }
}

// A swap comes first, since it costs nothing. Two empty nights or more could have been sold under a
// gentler minimum, whoever left them. A single night is blamed on its source only if the house had
// no say in that booking's dates.
pub fn Gap.cause(self) -> Cause {
  claim (result == :assignment) == (@swap is not none)

  if @swap is not none { return :assignment }
  is_outside = @source?.is_outside else false
  if @is_lone_night and is_outside { :source } else { :minimum }
}

pub spec fn Gap.covers(self, room: Room, night: Int) -> Bool { @room == room and @span.has(night) }

// The list price of the gap's nights, in euros.
pub fn Gap.worth(self) -> Int { house.price_of_span(@room.room_type, @span) }

// No two of a calendar's gaps have the same id.
pub fn Gap.id(self) -> Text { "{@room.name} {@span.first}" }
