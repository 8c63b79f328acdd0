// What a plan is, and the rules for carrying one out. It books several refused inquiries and moves
// any number of guests, all at once.
import ./books { Books }
import ./calendar { Move, Stay, keeps_guests, makes_moves }
import ./house { Room }
import ./inquiries { Inquiry }

// `position` is the inquiry's, among those that were refused.
pub data Booking { position: Size, room: Room }

// The bookings are in order of arrival, and then in the inquiries' own order.
pub data Plan { moves: List<Move> = [], bookings: List<Booking> = [] }

pub fn Plan.is_empty(self) -> Bool { @moves.is_empty() and @bookings.is_empty() }

pub fn Plan.takes(self, position: Int) -> Bool {
  @bookings.any(booking => booking.position == position)
}

// The list price of the inquiries that it books, in euros.
pub fn Plan.won(self, books: Books) -> Int {
  @bookings.sum(booking => books.refused[booking.position].worth())
}

// Whether a stay is all that was asked for, and long enough.
spec fn grants(books: Books, booking: Booking, stay: Stay) -> Bool {
  books.refused.get(booking.position) is some(Inquiry { guest, room_type, span, source })
    and stay == Stay { guest, room: booking.room, span, source, chose_room: false }
    and booking.room.room_type == room_type
    and span.size() >= books.minimums.on(span.first)
}

// Whether `after` has the plan's moves and bookings, and differs from `before` in nothing else.
pub spec fn Plan.leads(self, before: Books, after: Books) -> Bool {
  known = before.calendar.stays.size
  keeps_guests(before.calendar, after.calendar)
    and makes_moves(before.calendar, @moves, after.calendar)
    and after.calendar.stays.size == known + @bookings.size
    and (every i, booking in @bookings { grants(before, booking, after.calendar.stays[known + i]) })
    and after.refused
      == range_list(0, before.refused.size).filter(i => not @takes(i)).map(i => before.refused[i])
    and after.minimums == before.minimums
}

// Returns none if the plan breaks a rule on these books, so the search doesn't have to be trusted.
pub fn Plan.applied_to(self, books: Books) -> Books? {
  claim if result is some(after) { @leads(books, after) }

  // Nobody is booked twice, and the newcomers are in order of arrival and then in their old order.
  claim if result is not none {
    every later, b in @bookings {
      every a in @bookings[..later] { is_before(books.refused, a, b) }
    }
  }

  var calendar = try books.calendar.shuffled(@moves)
  for done, booking in @bookings {
    Inquiry { guest, room_type, span, source } = try books.refused.get(booking.position)
    if booking.room.room_type != room_type { return none }
    if span.size() < books.minimums.on(span.first) { return none }
    if not @bookings[..done].all(it => is_before(books.refused, it, booking)) { return none }
    if not calendar.book(Stay { guest, room: booking.room, span, source }) { return none }
  }

  var refused = List<Inquiry>()
  for position, inquiry in books.refused {
    if not @takes(position) { refused.push(inquiry) }
  }

  Books { ..books, calendar, refused }
}

fn is_before(refused: [Inquiry], a: Booking, b: Booking) -> Bool {
  (refused[a.position].span.first, a.position) < (refused[b.position].span.first, b.position)
}
