import random
import ./calendar { Stay }
import ./dates { Span }
import ./made_up
import ../testing/sketch { sketch }
import ../testing/small_calendars { SmallCalendar, minimum_for, small_calendar }

test "a census counts only the rooms and the nights that it's given" {
  survey = Survey.of(sketch(["aa.bb#..c", "ddd......", "eeeeeeeee"]), Minimums {})
  census = survey.census([:fern, :clover], [10, 11, 12, 13, 14, 15, 16])
  expect census == Census { sold: 7, closed: 1, stranded: 1, open: 5 }
}

test "each stranded night of a made-up year is one loss" {
  books = made_up.year(1)
  survey = Survey.of(books.calendar, books.minimums)
  losses = survey.losses()
  for i, room in Room.all {
    for night, state in survey.states[i] {
      count = losses.count(loss => loss.room == room and loss.night == night)
      expect count == if state == :stranded { 1 } else { 0 }
    }
  }
}

test "each loss has its own night's price, and its gap's cause and source" {
  // The first gap is Friday, February 27. The second is Sunday, March 1, and the night after it.
  losses = Survey.of(sketch(["AA.XX", "", "", "", "BBBB..CCC"], first: 55), Minimums {}).losses()
  expect losses == [
    Loss { room: :fern, night: 57, cause: :source, source: :agency },
    Loss { room: :tern, night: 59, cause: :minimum, source: :phone },
    Loss { room: :tern, night: 60, cause: :minimum, source: :phone },
  ]
  expect losses.map(loss => loss.euros()) == [95, 130, 130]
}

// What follows is a slow model of the README's "Stranded nights and their causes", which shares no
// code with the rules.

type Cell = empty | closed | guest(Size)
type Grid = List<List<Cell>>

// Returns none if two things would share a room.
fn grid_of(calendar: Calendar, stays: [Stay]) -> Grid? {
  var grid = List.filled(Room.all.size, List.filled(nights_in_year, Cell.empty))
  for it in calendar.closures { grid[Int(it.room)][it.span.first..it.span.end].fill(:closed) }

  for i, stay in stays {
    for night in stay.span.first..stay.span.end {
      if grid[Int(stay.room)][night] != :empty { return none }
      grid[Int(stay.room)][night] = :guest(i)
    }
  }

  grid
}

// Each gap comes with the end of its run of empty nights, which may be later than its own.
fn gaps_of(row: [Cell], minimums: Minimums) -> List<(Span, Int)> {
  var found = List<(Span, Int)>()
  for first in 1..row.size {
    if row[first] != :empty or row[first - 1] == :empty { continue }
    end = first + (row[first..].find_where(cell => cell != :empty) else break)
    var arrival = first
    while arrival < end and arrival + minimum_for(minimums, arrival) > end { arrival += 1 }

    if arrival > first { found.push((Span { first, end: arrival }, end)) }
  }

  found
}

fn stranded_in(grid: Grid, minimums: Minimums) -> Int {
  grid.sum(row => gaps_of(row, minimums).sum(((gap, _)) => gap.end - gap.first))
}

// Has a guest trade rooms, along with everyone in the two rooms who's tied to them by overlaps.
fn traded(stays: [Stay], guest: Size, other: Room) -> List<Stay> {
  rooms = [stays[guest].room, other]
  var (first, end) = (Int(stays[guest].span.first), stays[guest].span.end)
  loop {
    nights_before = end - first
    for it in stays {
      if rooms.has(it.room) and it.span.first < end and first < it.span.end {
        first = min(first, it.span.first)
        end = max(end, it.span.end)
      }
    }

    if end - first == nights_before { break }
  }

  stays.map(it => {
    is_tied = rooms.has(it.room) and first <= it.span.first < end
    Stay {
      ..it,
      room: if not is_tied { it.room } else if it.room == other { rooms[0] } else { other },
    }
  })
}

// Returns the number of moves, and of nights freed, for each swap that would close the gap. It
// tries every guest within a week of it, since no minimum reaches further.
fn swaps_for(case: SmallCalendar, grid: Grid, room: Room, gap: Span) -> List<(Int, Int)> {
  stays = case.calendar.stays
  var found = List<(Int, Int)>()
  for guest, stay in stays {
    if stay.span.end < gap.first - 7 or stay.span.first > gap.end + 7 { continue }
    for other in Room.all.filter(it => it.room_type == stay.room.room_type and it != stay.room) {
      if stay.room != room and other != room { continue }
      after = traded(stays, guest, other)
      var moved = List<Stay>()
      for i, it in after {
        if it != stays[i] { moved.push(it) }
      }

      if moved.size > 6 or moved.any(it => it.chose_room) { continue }
      next = grid_of(case.calendar, after) else continue
      left = gaps_of(next[Int(room)], case.minimums)
      if left.any(((it, _)) => it.first < gap.end and gap.first < it.end) { continue }
      freed = stranded_in(grid, case.minimums) - stranded_in(next, case.minimums)
      if freed >= gap.end - gap.first { found.push((moved.size, freed)) }
    }
  }

  found
}

// Checks all of a calendar's gaps, and returns them.
fn compare(case: SmallCalendar) -> List<Gap> {
  stays = case.calendar.stays
  grid = grid_of(case.calendar, stays) else panic("no calendar is double-booked")
  survey = Survey.of(case.calendar, case.minimums)
  expect Set.of(survey.gaps.map(gap => gap.id())).size == survey.gaps.size
  for i, room in Room.all {
    expected = gaps_of(grid[i], case.minimums)
    found = survey.gaps.filter(gap => gap.room == room)
    expect found.map(gap => gap.span) == expected.map(it => it.0)
    for j, gap in found {
      sides = [grid[i][gap.span.first - 1], grid[i][expected[j].1]]
      beside = sides.filter_map(cell => if cell is :guest(stay) { some(stay) } else { none })
      source = beside.max().map(stay => stays[stay].source)
      expect gap.left_by == beside.max() and gap.source == source

      swaps = swaps_for(case, grid, room, gap.span)
      expect gap.swap?.moves.size == swaps.map(it => it.0).min()
      if gap.swap is some(swap) { expect swaps.has((swap.moves.size, swap.nights_freed)) }

      is_blamed = expected[j].1 == gap.span.first + 1 and source is some(:agency | :tour)
      expect gap.cause()
        == if not swaps.is_empty() { :assignment } else if is_blamed { :source } else { :minimum }
    }
  }

  survey.gaps
}

test "the gaps of small, busy calendars, and their causes, agree with the model" {
  set_time_limit(120s)
  var rng = random.new(1)
  var gaps = List<Gap>()
  for _ in 0..500 { gaps.append(compare(small_calendar(edit rng))) }

  // The calendars have to show every cause in every type of room, and some long swaps.
  for room_type in house.RoomType.all {
    for cause in Cause.all {
      expect gaps.count(gap => gap.room.room_type == room_type and gap.cause() == cause) >= 10
    }
  }

  expect gaps.count(gap => (gap.swap?.moves.size else 0) >= 4) >= 10
}

test "so do those of a made-up year" {
  set_time_limit(120s)
  minimums = each(Minimums {}, Minimums { winter: 7, spring: 2, summer: 6, autumn: 3 })
  window = Span { first: 0, end: nights_in_year }
  expect compare(SmallCalendar { calendar: made_up.first_year().calendar, minimums, window }).size
    > 50
}
