// Who has which room on which nights. A Calendar can only be changed by the functions here, so its
// claims hold for every calendar on the page.
import json { Json }
import ./dates { Night, Span }
import ./house { Room, RoomType, Source }

// A stay has one room for all of its nights, so there's no way to write down a split one.
pub data Stay { guest: Text, room: Room, span: Span, source: Source, chose_room: Bool = false }

pub data Closure { reason: Text, room: Room, span: Span }

// `stay` is a position in the calendar's stays.
pub data Move { stay: Size, to: Room }

// The stays are in the order in which they were booked.
pub type Calendar { pub readonly stays: List<Stay>, pub readonly closures: List<Closure> }
  // allow(slow-guard): a year has only 3,285 room-nights to fill, and usually about 500 stays.
  claim is_never_double_booked(@stays)
  // allow(slow-guard): the closures share those same room-nights.
  claim every stay in @stays { not is_closed(@closures, stay.room, stay.span) }

pub Calendar is Json

spec fn is_never_double_booked(stays: [Stay]) -> Bool {
  every i, a in stays {
    every j, b in stays { i == j or a.room != b.room or not a.span.overlaps(b.span) }
  }
}

fn is_closed(closures: [Closure], room: Room, span: Span) -> Bool {
  closures.any(closure => closure.room == room and closure.span.overlaps(span))
}

fn is_sold(stays: [Stay], room: Room, span: Span) -> Bool {
  stays.any(stay => stay.room == room and stay.span.overlaps(span))
}

pub fn Calendar.new() -> Calendar { Calendar { stays: [], closures: [] } }

pub fn Calendar.is_free(self, room: Room, span: Span) -> Bool {
  not is_sold(@stays, room, span) and not is_closed(@closures, room, span)
}

// Returns the rooms of one type that are free on this night.
pub fn Calendar.empty_rooms(self, room_type: RoomType, night: Night) -> List<Room> {
  room_type.rooms().filter(room => @is_free(room, Span { first: night, end: night + 1 }))
}

// Returns false if the room isn't free.
pub fn Calendar.book(edit self, stay: Stay) -> Bool {
  claim result == old @is_free(stay.room, stay.span)
  claim @stays == if result { old @stays + [stay] } else { old @stays }
  claim @closures == old @closures

  if not @is_free(stay.room, stay.span) { return false }
  @stays.push(stay)
  true
}

// Returns false if the room isn't free.
pub fn Calendar.close(edit self, closure: Closure) -> Bool {
  claim result == old @is_free(closure.room, closure.span)
  claim @closures == if result { old @closures + [closure] } else { old @closures }
  claim @stays == old @stays

  if not @is_free(closure.room, closure.span) { return false }
  @closures.push(closure)
  true
}

// What a shuffle promises the guests. Each keeps their whole stay, in one room of the type that
// they booked, and a guest who chose a room keeps that very room.
pub spec fn is_fair(before: Calendar, after: Calendar) -> Bool {
  after.closures == before.closures
    and after.stays.size == before.stays.size
    and every i, stay in before.stays { is_treated_fairly(stay, after.stays[i]) }
}

spec fn is_treated_fairly(before: Stay, after: Stay) -> Bool {
  after == Stay { ..before, room: after.room }
    and after.room.room_type == before.room.room_type
    and (not before.chose_room or after.room == before.room)
}

// Makes all of the moves at once. It returns none if that would break a rule, so the searches that
// propose moves don't have to be trusted.
pub fn Calendar.shuffled(self, moves: [Move]) -> Calendar? {
  claim if result is some(after) { is_fair(self, after) }

  // The moves that are listed are made, and no others.
  claim if result is some(after) {
    (every move in moves { after.stays.get(move.stay)?.room == move.to })
      and (every i, stay in @stays { after.stays[i] == stay or moves.any(move => move.stay == i) })
  }

  var stays = copy @stays
  for move in moves {
    stay = try @stays.get(move.stay)
    if stay.chose_room or move.to.room_type != stay.room.room_type { return none }
    stays[move.stay].room = move.to
  }

  if not moves.all(move => has_landed(stays, @closures, move)) { return none }
  Calendar { stays, closures: @closures }
}

// Whether a guest is in the room that they were moved to, and has it to themselves.
fn has_landed(stays: [Stay], closures: [Closure], move: Move) -> Bool {
  moved = stays.get(move.stay) else return false
  moved.room == move.to
    and not is_closed(closures, moved.room, moved.span)
    and not is_sold(stays[..move.stay], moved.room, moved.span)
    and not is_sold(stays[move.stay + 1..], moved.room, moved.span)
}
