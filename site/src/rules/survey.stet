// The findings for a whole calendar: the state of every room-night, and every gap with its cause.
import ./calendar { Calendar }
import ./dates { Night, nights_in_year }
import ./gaps { Cause, Gap }
import ./house { Minimums, Room, Source }
import ./nights { State }

// `states` has a row for each room, in the house's order.
pub type Survey { pub readonly states: List<List<State>>, pub readonly gaps: List<Gap> }
  claim @states.size == Room.all.size and every row in @states { row.size == nights_in_year }
  // Each stranded room-night is in just one gap, and no other night is in any.
  claim every room: Room {
    every night, state in @states[Int(room)] {
      @gaps.count(gap => gap.covers(room, night)) == Int(state == :stranded)
    }
  }

// One stranded room-night, with the cause and the source of its gap.
pub data Loss { room: Room, night: Night, cause: Cause, source: Source? }

pub data Census { sold: Int = 0, closed: Int = 0, stranded: Int = 0, open: Int = 0 }

// Whether a gap is a whole run of its room's stranded nights, and was examined on this calendar.
spec fn is_found(calendar: Calendar, minimums: Minimums, states: [List<State>], gap: Gap) -> Bool {
  nights.gaps_in(states[Int(gap.room)]).has(gap.span)
    and gap == Gap.examine(calendar, minimums, gap.room, gap.span)
}

pub fn Survey.of(calendar: Calendar, minimums: Minimums) -> Survey {
  claim every room: Room {
    result.states[Int(room)] == nights.states_of(calendar, minimums, room)
  }

  claim every gap in result.gaps { is_found(calendar, minimums, result.states, gap) }

  states = Room.all.map(room => nights.states_of(calendar, minimums, room))
  var gaps = List<Gap>()
  for i, room in Room.all {
    invariant every gap in gaps { is_found(calendar, minimums, states, gap) }
    invariant every other: Room {
      every night, state in states[Int(other)] {
        gaps.count(gap => gap.covers(other, night)) == Int(Int(other) < i and state == :stranded)
      }
    }

    spec before = gaps
    spans = nights.gaps_in(states[i])
    for done, span in spans {
      invariant every other: Room {
        every night in 0..nights_in_year {
          gaps.count(gap => gap.covers(other, night))
            == before.count(gap => gap.covers(other, night))
              + if other == room { spans[..done].count(it => it.has(night)) } else { 0 }
        }
      }

      gaps.push(Gap.examine(calendar, minimums, room, span))
    }
  }

  Survey { states, gaps }
}

spec fn Loss.is_at(self, room: Room, night: Int) -> Bool { @room == room and @night == night }

spec fn is_part_of(loss: Loss, gap: Gap) -> Bool {
  gap.covers(loss.room, loss.night) and loss.cause == gap.cause() and loss.source == gap.source
}

// Returns every stranded room-night, once. The headline and the charts are summed from these.
pub fn Survey.losses(self) -> List<Loss> {
  claim every room: Room {
    every night, state in @states[Int(room)] {
      result.count(loss => loss.is_at(room, night)) == Int(state == :stranded)
    }
  }

  claim every loss in result {
    any gap in @gaps { is_part_of(loss, gap) }
  }

  // The headline agrees with the list of gaps.
  claim result.sum(loss => loss.euros()) == @gaps.sum(gap => gap.worth())

  var losses = List<Loss>()
  for done, gap in @gaps {
    invariant every room: Room {
      every night in 0..nights_in_year {
        losses.count(loss => loss.is_at(room, night))
          == @gaps[..done].count(it => it.covers(room, night))
      }
    }

    losses.append(losses_in(gap))
  }

  losses
}

pub fn losses_in(gap: Gap) -> List<Loss> {
  claim every room: Room {
    every night in 0..nights_in_year {
      result.count(loss => loss.is_at(room, night)) == Int(gap.covers(room, night))
    }
  }

  claim every loss in result { is_part_of(loss, gap) }
  claim result.sum(loss => loss.euros()) == gap.worth()

  var losses = List<Loss>()
  for night in gap.span.first..gap.span.end {
    losses.push(Loss { room: gap.room, night, cause: gap.cause(), source: gap.source })
  }

  losses
}

pub fn Loss.euros(self) -> Int { house.price(@room.room_type, @night) }

spec fn Survey.nights_in(self, state: State, room: Room, chosen: [Night]) -> Int {
  chosen.count(night => @states[Int(room)][night] == state)
}

pub fn Survey.census(self, rooms: [Room], chosen: [Night]) -> Census {
  // Each room-night is counted, only once, and under its own state.
  claim result.total() == rooms.size * chosen.size
  claim every state: State {
    result.count(state) == rooms.sum(room => @nights_in(state, room, chosen))
  }

  var census = Census {}
  for row, room in rooms {
    invariant census.total() == row * chosen.size
    invariant every state: State {
      census.count(state) == rooms[..row].sum(it => @nights_in(state, it, chosen))
    }

    for column, night in chosen {
      invariant census.total() == row * chosen.size + column
      invariant every state: State {
        census.count(state)
          == rooms[..row].sum(it => @nights_in(state, it, chosen))
            + @nights_in(state, room, chosen[..column])
      }

      census.add(@states[Int(room)][night])
    }
  }

  census
}

pub fn Census.total(self) -> Int { @sold + @closed + @stranded + @open }

pub fn Census.count(self, state: State) -> Int {
  match state {
    :sold => @sold
    :closed => @closed
    :stranded => @stranded
    :open => @open
  }
}

fn Census.add(edit self, state: State) {
  claim every other: State {
    @count(other) == old @count(other) + if other == state { 1 } else { 0 }
  }

  match state {
    :sold => @sold += 1
    :closed => @closed += 1
    :stranded => @stranded += 1
    :open => @open += 1
  }
}
