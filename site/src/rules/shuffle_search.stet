// Looks for the least disturbing way to fit one more stay among equivalent rooms.
//
// It hands out rooms in order of arrival. All that matters about the choices so far is when each
// room next comes free, so of the attempts that agree on that it keeps only the cheapest. With four
// rooms that leaves at most 24, and yet no arrangement is missed.
import ./calendar { Calendar, Move }
import ./dates { Span }
import ./house { Room, RoomType }

// Makes space for one inquiry. The newcomer gets `room`, once the moves have been made.
pub data Shuffle { room: Room, moves: List<Move> }

type Occupant = guest(stay: Size) | closure(Room) | newcomer

data Block { span: Span, occupant: Occupant }

// `previous` is a position among the attempts for the block before, and `room` is this block's.
data Attempt { free_from: List<Int>, cost: Int, previous: Size, room: Room }

// Returns the shuffle that moves the fewest guests. It moves guests who chose their rooms only if
// there's no other way, and then as few as it can. That only serves to say who's in the way.
pub fn cheapest_shuffle(calendar: Calendar, room_type: RoomType, wanted: Span) -> Shuffle? {
  rooms = room_type.rooms()
  blocks = chained_to_newcomer(blocks_of(calendar, room_type, wanted))
  start = Attempt { free_from: List.filled(rooms.size, 0), cost: 0, previous: 0, room: rooms[0] }
  var rounds: List<List<Attempt>> = [[start]]
  for i, block in blocks {
    next_arrival = blocks.get(i + 1)?.span.first else dates.nights_in_year
    attempts = place(calendar, rooms, block, next_arrival, rounds[i])
    if attempts.is_empty() { return none }
    rounds.push(attempts)
  }

  trace_back(calendar, blocks, rounds)
}

// Returns everything that needs a room of this type, in order of arrival.
fn blocks_of(calendar: Calendar, room_type: RoomType, wanted: Span) -> List<Block> {
  var blocks: List<Block> = [Block { span: wanted, occupant: :newcomer }]
  for i, stay in calendar.stays {
    if stay.room.room_type != room_type { continue }
    blocks.push(Block { span: stay.span, occupant: :guest(i) })
  }

  for closure in calendar.closures {
    if closure.room.room_type != room_type { continue }
    blocks.push(Block { span: closure.span, occupant: :closure(closure.room) })
  }

  blocks.sort_by(block => block.span.first)
  blocks
}

// A day on which all of the rooms change hands cuts off whatever lies beyond it.
fn chained_to_newcomer(blocks: [Block]) -> List<Block> {
  var chain = List<Block>()
  var reach = 0
  for block in blocks {
    if block.span.first >= reach {
      if chain.any(it => it.occupant is :newcomer) { break }
      chain.clear()
    }

    chain.push(block)
    reach = max(reach, block.span.end)
  }

  chain
}

// Extends each attempt in every way that this block allows.
fn place(
  calendar: Calendar,
  rooms: [Room],
  block: Block,
  next_arrival: Int,
  attempts: [Attempt],
) -> List<Attempt> {
  var cheapest = Map<List<Int>, Attempt>()
  for previous, attempt in attempts {
    for i, room in rooms {
      if attempt.free_from[i] > block.span.first { continue }
      cost = attempt.cost + (cost_of(calendar, block.occupant, room) else continue)
      var free_from = copy attempt.free_from
      free_from[i] = block.span.end
      for edit day in free_from { day = max(day, next_arrival) }

      if cheapest.get(free_from) is some(rival) and rival.cost <= cost { continue }
      cheapest[free_from] = Attempt { free_from, cost, previous, room }
    }
  }

  cheapest.values()
}

// Moving one guest who chose their room costs more than moving everybody else.
fn cost_of(calendar: Calendar, occupant: Occupant, room: Room) -> Int? {
  match occupant {
    :newcomer => 0
    :closure(closed) => if room == closed { 0 } else { none }
    :guest(stay) if calendar.stays[stay].room == room => 0
    :guest(stay) => if calendar.stays[stay].chose_room { calendar.stays.size } else { 1 }
  }
}

// After the last block every room is free, so the last round has just one attempt.
fn trace_back(calendar: Calendar, blocks: [Block], rounds: [List<Attempt>]) -> Shuffle {
  var moves = List<Move>()
  var room: Room? = none
  var at = 0
  for i, block in reverse blocks {
    attempt = rounds[i + 1][at]
    at = attempt.previous
    match block.occupant {
      :newcomer => room = attempt.room
      :guest(stay) if calendar.stays[stay].room != attempt.room => {
        moves.push(Move { stay, to: attempt.room })
      }
      else => {}
    }
  }

  Shuffle { room: room else panic("the newcomer is one of the blocks"), moves: moves.reversed() }
}
