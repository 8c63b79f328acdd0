import random
import ./calendar { Closure, Move }
import ./house { Room }
import ./sketch { picture, sketch }

// The nights are counted from the left edge of a sketch.
fn asking(from: Int, to: Int) -> Inquiry {
  span = Span { first: 10 + from, end: 10 + to }
  Inquiry { guest: "n", room_type: :garden, span, source: :phone }
}

fn verdict(rows: [Str], from: Int, to: Int) -> Verdict {
  judge(sketch(rows), Minimums {}, asking(from, to))
}

fn outcome(rows: [Str], from: Int, to: Int) -> List<Text> {
  :fits(plan) = verdict(rows, from, to) else return []
  after = admit(sketch(rows), asking(from, to), plan) else return []
  picture(after, rows.size, rows[0].size)
}

test "nobody is moved if a room is free already" {
  expect verdict(["aa..", "...."], 0, 4) == :fits(Plan { room: :clover, moves: [] })
}

test "the guest who didn't choose a room is the one to move" {
  expect outcome(["AA..", "..bb"], 0, 4) == ["AAbb", "nnnn"]
  expect outcome(["aa..", "..BB"], 0, 4) == ["nnnn", "aaBB"]
}

test "a move can set off others, beyond the nights that were asked for" {
  expect outcome(["AA...ccc.", "...bbb.dd"], 0, 4) == ["AA.bbb.dd", "nnnn.ccc."]
}

test "each kind of refusal is told apart" {
  expect verdict(["...."], 0, 1) == :too_short(2)
  expect verdict(["aa..", ".b#.", "####", "####", "...."], 0, 4) == :full([11])
  expect verdict(["AA...c", "...BB."], 0, 6) is :held_by([_])
  expect verdict(["##..", "..##"], 0, 4) == :cut_by_closures
}

test "every guest who would have to give up a chosen room is named, and nobody else" {
  // Either A and B move to Clover, or C, D and E all move to Fern.
  expect verdict(["AABB......", "....CCDDEE"], 0, 10) == :held_by([0, 1])

  // Here b has to move as well, but never chose Fern.
  expect verdict(["AAbbCC......", "......DDEEFF"], 0, 12) == :held_by([0, 2])
}

test "every full night is listed, up to the first and the last" {
  expect verdict(["aa.bb", "#cc.#"], 0, 5) == :full([10, 11, 14])
}

// A crowded fortnight in the garden rooms, with some chosen rooms and some closures.
fn crowded(seed: Int) -> Calendar {
  var rng = random.new(seed)
  var calendar = sketch(List.filled(3 + rng.below(2), ".............."))
  for _ in 0..14 {
    room = Room.all[rng.below(4)]
    first = 10 + rng.below(12)
    span = Span { first, end: first + 1 + rng.below(4) }
    stay = Stay { guest: "a", room, span, source: :phone, chose_room: rng.chance(0.3) }
    if rng.chance(0.1) {
      _ = calendar.close(Closure { reason: "Leak", room, span })
    } else {
      _ = calendar.book(stay)
    }
  }

  calendar
}

// The slow and obvious way: tries every room for each guest in turn, and returns the fewest moves.
fn fewest_moves(placed: Calendar, waiting: [Stay], wanted: Span) -> Int? {
  rooms = RoomType.garden.rooms()
  if not rooms.any(room => placed.is_free(room, wanted)) { return none }
  stay = waiting.first() else return 0
  var counts = List<Int>()
  for room in rooms {
    var next = copy placed
    if stay.chose_room and room != stay.room { continue }
    if not next.book(Stay { ..stay, room }) { continue }
    rest = fewest_moves(next, waiting[1..], wanted) else continue
    counts.push(rest + if room == stay.room { 0 } else { 1 })
  }

  counts.min()
}

test "the search finds space whenever there is any, and moves as few guests as can be" {
  set_time_limit(120s)
  var (shuffles, refusals) = (0, 0)
  for seed in 0..1000 {
    calendar = crowded(seed)
    inquiry = asking(seed % 7, seed % 7 + 4 + seed % 3)
    var bare = Calendar()
    for closure in calendar.closures { expect bare.close(closure) }

    expected = fewest_moves(bare, calendar.stays, inquiry.span)
    match judge(calendar, Minimums {}, inquiry) {
      :fits(plan) => {
        expect expected == some(plan.moves.size)
        if plan.moves.size > 1 { shuffles += 1 }
      }
      other => {
        expect expected is none
        if other is :held_by(_) { refusals += 1 }
      }
    }
  }

  // The calendars have to be hard enough to show something.
  expect shuffles >= 10 and refusals >= 10
}
