// Looks for a swap between two equivalent rooms that would have closed a gap.
import ./calendar { Calendar, Move, is_fair, makes_moves }
import ./dates { Span }
import ./house { Minimums, Room }
import ./nights { states_of, stranded_in_room }

// A gap isn't called avoidable if closing it would have taken more moves than this.
pub const most_moves = 6

// `nights_freed` is how many fewer nights are stranded in the whole house.
pub data Swap { moves: List<Move>, nights_freed: Int }

// Each of the moves is between a gap's room and `other`.
data Candidate { other: Room, moves: List<Move> }

spec fn stranded_in_house(calendar: Calendar, minimums: Minimums) -> Int {
  Room.all.sum(room => stranded_in_room(calendar, minimums, room))
}

// Whether each move is from one of these two rooms to the other.
spec fn is_between(calendar: Calendar, moves: [Move], one: Room, other: Room) -> Bool {
  every move in moves {
    calendar.stays.get(move.stay) is some(stay)
      and ((stay.room == one and move.to == other) or (stay.room == other and move.to == one))
  }
}

// Returns the smallest swap that closes the gap, and doesn't just strand its nights somewhere else.
pub fn closing_swap(calendar: Calendar, minimums: Minimums, room: Room, gap: Span) -> Swap? {
  claim if result is some(swap) {
    calendar.shuffled(swap.moves) is some(after)
      and is_fair(calendar, after)
      and not states_of(after, minimums, room)[gap.first..gap.end].has(:stranded)
  }

  // These are the README's own numbers: at most six moves, and at least the gap's length freed.
  claim if result is some(swap) {
    1 <= swap.moves.size <= 6 and swap.nights_freed >= gap.size()
  }

  claim if result is some(swap) and calendar.shuffled(swap.moves) is some(after) {
    swap.nights_freed == stranded_in_house(calendar, minimums) - stranded_in_house(after, minimums)
  }

  for candidate in candidates(calendar, room, gap) {
    Candidate { other, moves } = candidate
    after = calendar.shuffled(moves) else continue
    if states_of(after, minimums, room)[gap.first..gap.end].has(:stranded) { continue }
    rooms = [room, other]
    nights_freed = stranded_in(calendar, minimums, rooms) - stranded_in(after, minimums, rooms)
    proof only_two_rooms_change(calendar, after, minimums, moves, room, other)
    if nights_freed >= gap.size() { return Swap { moves, nights_freed } }
  }

  none
}

// The stays that touch a gap on either side, in the order in which they were booked. A gap's last
// nights may be open for sale if the minimum falls partway through, and those are looked past.
pub fn neighbors(calendar: Calendar, room: Room, gap: Span) -> List<Size> {
  claim every i in result { calendar.stays.get(i)?.room == room }

  var found = List<Size>()
  for i, stay in calendar.stays {
    if stay.room != room { continue }
    between = Span.starting(gap.first, stay.span.first - gap.first)
    is_next =
      between is some(span) and span.size() < house.longest_minimum and calendar.is_free(room, span)
    if stay.span.end == gap.first or is_next { found.push(i) }
  }

  found
}

// Each candidate begins by moving one of the gap's neighbors away, or a guest from an equivalent
// room into it. The smallest come first.
fn candidates(calendar: Calendar, room: Room, gap: Span) -> List<Candidate> {
  claim every it in result {
    1 <= it.moves.size <= most_moves
      and it.other != room
      and is_between(calendar, it.moves, room, it.other)
  }

  others = room.room_type.rooms().filter(other => other != room)
  var found = List<Candidate>()
  for stay in neighbors(calendar, room, gap) {
    for other in others {
      moves = knock_on_moves(calendar, stay, other) else continue
      found.push(Candidate { other, moves })
    }
  }

  // A guest who'd need more than the empty nights is already part of a neighbor's swap.
  for i, stay in calendar.stays {
    if stay.span.overlaps(gap) and others.has(stay.room) and calendar.is_free(room, stay.span) {
      moves = knock_on_moves(calendar, i, room) else continue
      found.push(Candidate { other: stay.room, moves })
    }
  }

  found.sorted_by(it => it.moves.size)
}

// Moves one guest. Whoever is in their way goes to the room that they left, and so on.
fn knock_on_moves(calendar: Calendar, first: Size, to: Room) -> List<Move>? {
  require first < calendar.stays.size
  claim if result is some(moves) {
    1 <= moves.size <= most_moves and is_between(calendar, moves, calendar.stays[first].room, to)
  }

  var moves: List<Move> = [Move { stay: first, to }]
  var done = 0
  while done < moves.size {
    move = copy moves[done]
    mover = calendar.stays[move.stay]
    if mover.chose_room or moves.size > most_moves { return none }
    for i, stay in calendar.stays {
      is_in_the_way = stay.room == move.to and stay.span.overlaps(mover.span)
      if is_in_the_way and not moves.any(it => it.stay == i) {
        moves.push(Move { stay: i, to: mover.room })
      }
    }

    done += 1
  }

  moves
}

fn stranded_in(calendar: Calendar, minimums: Minimums, rooms: [Room]) -> Int {
  claim result == rooms.sum(room => stranded_in_room(calendar, minimums, room))

  rooms.sum(room => nights.count_stranded(calendar, minimums, room))
}

// What a swap frees in its two rooms is what it frees in the whole house.
proof fn only_two_rooms_change(
  before: Calendar,
  after: Calendar,
  minimums: Minimums,
  moves: [Move],
  one: Room,
  other: Room,
) {
  require is_fair(before, after) and makes_moves(before, moves, after)
  require one != other and is_between(before, moves, one, other)
  claim stranded_in_house(before, minimums) - stranded_in_house(after, minimums)
    == stranded_in_room(before, minimums, one)
      + stranded_in_room(before, minimums, other)
      - stranded_in_room(after, minimums, one)
      - stranded_in_room(after, minimums, other)

  prove every room: Room {
    if room != one and room != other {
      stranded_in_room(before, minimums, room) == stranded_in_room(after, minimums, room)
    }
  } by {
    nights.other_rooms_are_ignored(before, after, minimums, room)
  }
}
