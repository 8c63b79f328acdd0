// Who has which room on which nights. A Calendar can only be changed by the functions here, so its
// claims hold for every calendar on the page.
import json { Json }
import ./dates { Night, Span }
import ./house { Room, RoomType, Source }

// A stay has one room for all of its nights, so there's no way to write down a split one.
pub data Stay { guest: Text, room: Room, span: Span, source: Source, chose_room: Bool = false }

pub data Closure { reason: Text, room: Room, span: Span }

// `stay` is a position in the calendar's stays.
pub data Move { stay: Size, to: Room }

// `taken` has the first night on which the stay's room isn't free for it.
pub type BadNights = not_a_count | past_year | taken(night: Night)

// The stays are in the order in which they were booked.
pub type Calendar { pub readonly stays: List<Stay>, pub readonly closures: List<Closure> }
  // allow(slow-guard): a year has only 3,285 room-nights to fill, and usually about 500 stays.
  claim is_never_double_booked(@stays)
  // allow(slow-guard): the closures share those same room-nights.
  claim every stay in @stays { not is_closed(@closures, stay.room, stay.span) }
  // allow(slow-guard): there are usually about 20 closures.
  claim is_never_closed_twice(@closures)

pub Calendar is Json

spec fn is_never_double_booked(stays: [Stay]) -> Bool {
  every i, a in stays {
    every j, b in stays { i == j or a.room != b.room or not a.span.overlaps(b.span) }
  }
}

// The search gives each closure its room, so two at once would leave it no arrangement at all.
spec fn is_never_closed_twice(closures: [Closure]) -> Bool {
  every i, a in closures {
    every j, b in closures { i == j or a.room != b.room or not a.span.overlaps(b.span) }
  }
}

fn is_closed(closures: [Closure], room: Room, span: Span) -> Bool {
  closures.any(closure => closure.room == room and closure.span.overlaps(span))
}

fn is_sold(stays: [Stay], room: Room, span: Span) -> Bool {
  stays.any(stay => stay.room == room and stay.span.overlaps(span))
}

pub fn Calendar.new() -> Calendar { Calendar { stays: [], closures: [] } }

// Whether nobody sleeps in a room on this night, and it isn't closed.
pub spec fn Calendar.is_vacant(self, room: Room, night: Int) -> Bool {
  (every stay in @stays { stay.room != room or not stay.span.has(night) })
    and (every closure in @closures { closure.room != room or not closure.span.has(night) })
}

pub fn Calendar.is_free(self, room: Room, span: Span) -> Bool {
  claim result == every night in span.first..span.end { @is_vacant(room, night) }

  not is_sold(@stays, room, span) and not is_closed(@closures, room, span)
}

// Returns the rooms of one type that are free on this night.
pub fn Calendar.empty_rooms(self, room_type: RoomType, night: Night) -> List<Room> {
  claim every room: Room {
    result.has(room) == (room.room_type == room_type and @is_vacant(room, night))
  }

  room_type.rooms().filter(room => @is_free(room, Span { first: night, end: night + 1 }))
}

// Returns false if the room isn't free.
pub fn Calendar.book(edit self, stay: Stay) -> Bool {
  claim result == old @is_free(stay.room, stay.span)
  claim @stays == if result { old @stays + [stay] } else { old @stays }
  claim @closures == old @closures

  if not @is_free(stay.room, stay.span) { return false }
  @stays.push(stay)
  true
}

// Returns false if the room isn't free.
pub fn Calendar.close(edit self, closure: Closure) -> Bool {
  claim result == old @is_free(closure.room, closure.span)
  claim @closures == if result { old @closures + [closure] } else { old @closures }
  claim @stays == old @stays

  if not @is_free(closure.room, closure.span) { return false }
  @closures.push(closure)
  true
}

// Whether `after` differs from `before` in nothing but the day on which this stay ends.
pub spec fn moves_only_departure(before: Calendar, position: Size, after: Calendar) -> Bool {
  after.closures == before.closures
    and after.stays.size == before.stays.size
    and every i, stay in before.stays {
      after.stays[i] == Stay { ..stay, span: after.stays[i].span }
        and after.stays[i].span.first == stay.span.first
        and (i == position or after.stays[i].span.end == stay.span.end)
    }
}

// Gives a stay this many nights, from the same arrival.
pub fn Calendar.with_nights(self, position: Size, nights: Int) -> Calendar fails BadNights {
  require position < @stays.size

  claim if succeeds {
    moves_only_departure(self, position, result) and result.stays[position].span.size() == nights
  }

  // Neither a minimum nor a chosen room stands in the way, so a guest can always leave early.
  claim succeeds
    == (1 <= nights <= dates.nights_in_year - @stays[position].span.first
      and every night in @stays[position].span.end..@stays[position].span.first + nights {
        @is_vacant(@stays[position].room, night)
      })

  stay = @stays[position]
  if nights < 1 { fail BadNights.not_a_count }
  span = Span.starting(stay.span.first, nights) else fail BadNights.past_year
  for night in stay.span.end..span.end {
    if not @is_free(stay.room, Span { first: night, end: night + 1 }) {
      fail BadNights.taken(night)
    }
  }

  var stays = copy @stays
  stays[position].span = span
  Calendar { stays, closures: @closures }
}

// Returns the calendar as it would be if these guests hadn't chosen their rooms.
pub fn Calendar.releasing(self, guests: [Size]) -> Calendar {
  claim result.closures == @closures and result.stays.size == @stays.size
  claim every i, stay in @stays {
    result.stays[i] == Stay { ..stay, chose_room: stay.chose_room and not guests.has(i) }
  }

  var stays = copy @stays
  for i in 0..stays.size {
    if guests.has(i) { stays[i].chose_room = false }
  }

  Calendar { stays, closures: @closures }
}

// What a shuffle promises the guests. Each keeps their whole stay, in one room of the type that
// they booked, and a guest who chose a room keeps that very room.
pub spec fn is_fair(before: Calendar, after: Calendar) -> Bool {
  after.stays.size == before.stays.size and keeps_guests(before, after)
}

// The same promise, for a change that may also book someone new.
pub spec fn keeps_guests(before: Calendar, after: Calendar) -> Bool {
  after.closures == before.closures
    and after.stays.size >= before.stays.size
    and every i, stay in before.stays { is_treated_fairly(stay, after.stays[i]) }
}

spec fn is_treated_fairly(before: Stay, after: Stay) -> Bool {
  after == Stay { ..before, room: after.room }
    and after.room.room_type == before.room.room_type
    and (not before.chose_room or after.room == before.room)
}

// The moves that are listed are made, and no others.
pub spec fn makes_moves(before: Calendar, moves: [Move], after: Calendar) -> Bool {
  (every move in moves { after.stays.get(move.stay)?.room == move.to })
    and every i, stay in before.stays {
      after.stays.get(i) == stay or moves.any(move => move.stay == i)
    }
}

// Makes all of the moves at once. It returns none if that would break a rule, so the searches that
// propose moves don't have to be trusted.
pub fn Calendar.shuffled(self, moves: [Move]) -> Calendar? {
  claim if result is some(after) { is_fair(self, after) and makes_moves(self, moves, after) }

  // A shuffle that keeps the rules is never refused.
  claim every after: Calendar {
    if is_fair(self, after) and makes_moves(self, moves, after) {
      result is not none or any move in moves { @stays[move.stay].chose_room }
    }
  }

  var stays = copy @stays
  for done, move in moves {
    invariant every i, stay in stays {
      stay == Stay { ..@stays[i], room: stay.room }
        and if moves[..done].any(it => it.stay == i) {
          moves.any(it => it.stay == i and it.to == stay.room)
        } else {
          stay.room == @stays[i].room
        }
    }

    stay = try @stays.get(move.stay)
    if stay.chose_room or move.to.room_type != stay.room.room_type { return none }
    stays[move.stay].room = move.to
  }

  if not moves.all(move => has_landed(stays, @closures, move)) { return none }
  Calendar { stays, closures: @closures }
}

// Whether a guest is in the room that they were moved to, and has it to themselves.
fn has_landed(stays: [Stay], closures: [Closure], move: Move) -> Bool {
  moved = stays.get(move.stay) else return false
  moved.room == move.to
    and not is_closed(closures, moved.room, moved.span)
    and not is_sold(stays[..move.stay], moved.room, moved.span)
    and not is_sold(stays[move.stay + 1..], moved.room, moved.span)
}
