// The findings for a whole calendar: the state of every room-night, and every gap with its cause.
import ./calendar { Calendar }
import ./dates { Night }
import ./gaps { Cause, Gap }
import ./house { Minimums, Room, Source }
import ./nights { State }

// `states` has a row for each room, in the house's order.
pub data Survey { states: List<List<State>>, gaps: List<Gap> }

// One stranded room-night, with the cause and the source of its gap.
pub data Loss { room: Room, night: Night, cause: Cause, source: Source? }

pub data Census { sold: Int = 0, closed: Int = 0, stranded: Int = 0, open: Int = 0 }

pub fn Survey.of(calendar: Calendar, minimums: Minimums) -> Survey {
  claim every room: Room {
    result.states[Int(room)] == nights.states_of(calendar, minimums, room)
  }

  states = Room.all.map(room => nights.states_of(calendar, minimums, room))
  var gaps = List<Gap>()
  for i, room in Room.all {
    for span in nights.gaps_in(states[i]) { gaps.push(Gap.examine(calendar, minimums, room, span)) }
  }

  Survey { states, gaps }
}

pub fn losses_in(gap: Gap) -> List<Loss> {
  List.filled_by(gap.span.size(), i => {
    Loss { room: gap.room, night: gap.span.first + i, cause: gap.cause(), source: gap.source }
  })
}

pub fn Loss.euros(self) -> Int { house.price(@room.room_type, @night) }

pub fn Survey.census(self, rooms: [Room], chosen: [Night]) -> Census {
  // Each room-night is counted, and only once.
  claim result.total() == rooms.size * chosen.size

  var census = Census {}
  for row, room in rooms {
    invariant census.total() == row * chosen.size

    for column, night in chosen {
      invariant census.total() == row * chosen.size + column

      census.add(@states[Int(room)][night])
    }
  }

  census
}

pub fn Census.total(self) -> Int { @sold + @closed + @stranded + @open }

pub fn Census.count(self, state: State) -> Int {
  match state {
    :sold => @sold
    :closed => @closed
    :stranded => @stranded
    :open => @open
  }
}

fn Census.add(edit self, state: State) {
  claim every other: State {
    @count(other) == old @count(other) + if other == state { 1 } else { 0 }
  }

  match state {
    :sold => @sold += 1
    :closed => @closed += 1
    :stranded => @stranded += 1
    :open => @open += 1
  }
}
