// Compares verdicts with a slow model, which tries every arrangement and shares no code with them.
import random
import ./calendar { Stay }
import ./inquiries { Inquiry, Verdict, judge }
import ./made_up
import ../testing/sketch { sketch }
import ../testing/small_calendars { SmallCalendar, minimum_for, small_calendar, span_within }

data Use { room: Room, span: Span }

// The guests who'd give up a chosen room, and then all who'd move. Fewer is better, in that order.
type Upheaval = (Int, Int)

fn is_taken(uses: [Use], room: Room, first: Int, end: Int) -> Bool {
  uses.any(it => it.room == room and it.span.first < end and first < it.span.end)
}

fn rooms_for(inquiry: Inquiry) -> List<Room> {
  Room.all.filter(room => room.room_type == inquiry.room_type)
}

fn closed_rooms(calendar: Calendar) -> List<Use> {
  calendar.closures.map(it => Use { room: it.room, span: it.span })
}

fn full_nights(calendar: Calendar, inquiry: Inquiry) -> List<Int> {
  uses = closed_rooms(calendar) + calendar.stays.map(it => Use { room: it.room, span: it.span })
  List
    .filled_by(inquiry.span.size(), i => inquiry.span.first + i)
    .filter(night => rooms_for(inquiry).all(room => is_taken(uses, room, night, night + 1)))
}

// Tries every room for each guest in turn, and keeps the least upheaval in `best`.
fn arrange(edit uses: List<Use>, waiting: [Stay], so_far: Upheaval, edit best: Upheaval?) {
  if best is some(known) and known <= so_far { return }
  stay = waiting.first() else {
    best = so_far
    return
  }

  others = Room.all.filter(room => room.room_type == stay.room.room_type and room != stay.room)
  for room in [stay.room] + others {
    if is_taken(uses, room, stay.span.first, stay.span.end) { continue }
    moved = if room == stay.room { 0 } else { 1 }
    wronged = if stay.chose_room { moved } else { 0 }
    uses.push(Use { room, span: stay.span })
    arrange(edit uses, waiting[1..], (so_far.0 + wronged, so_far.1 + moved), edit best)
    _ = uses.pop()
  }
}

// Returns none if there's no space, whoever moves.
fn least_upheaval(calendar: Calendar, stays: [Stay], inquiry: Inquiry) -> Upheaval? {
  waiting =
    stays.filter(it => it.room.room_type == inquiry.room_type).sorted_by(it => it.span.first)
  var best: Upheaval? = none
  for room in rooms_for(inquiry) {
    var uses = closed_rooms(calendar)
    if is_taken(uses, room, inquiry.span.first, inquiry.span.end) { continue }
    uses.push(Use { room, span: inquiry.span })
    arrange(edit uses, waiting, (0, 0), edit best)
  }

  best
}

// Checks the verdict, and returns the kind of case that this was.
fn compare(case: SmallCalendar, inquiry: Inquiry) -> Str {
  SmallCalendar { calendar, minimums, .. } = case
  verdict = judge(calendar, minimums, inquiry)
  minimum = minimum_for(minimums, inquiry.span.first)
  if inquiry.span.size() < minimum {
    expect verdict == :too_short(minimum)
    return "too short"
  }

  full = full_nights(calendar, inquiry)
  if not full.is_empty() {
    expect verdict == :full(full)
    return "full"
  }

  (wronged, moved) = least_upheaval(calendar, calendar.stays, inquiry) else {
    expect verdict == :cut_by_closures
    return "closures"
  }

  if wronged == 0 {
    expect verdict is :fits(shuffle) and shuffle.moves.size == moved
    return ["free", "one move", "several moves"][min(moved, 2)]
  }

  // As few guests are named as could be, and they're enough.
  :held_by(named) = verdict else panic("{wronged} guests are in the way")
  var stays = copy calendar.stays
  for stay in named { stays[stay].chose_room = false }

  expect named.size == wronged and least_upheaval(calendar, stays, inquiry)?.0 == 0
  if wronged == 1 { "one holder" } else { "several holders" }
}

test "every verdict is the one that trying every arrangement gives" {
  set_time_limit(120s)
  room_type = each(RoomType.garden, :sea, :loft)
  var tally = Map<Text, Int>()
  var rng = random.new(Int(room_type))
  for _ in 0..3000 {
    case = small_calendar(edit rng)
    for _ in 0..4 {
      span = span_within(edit rng, case.window, 2 + rng.below(12))
      kind = compare(case, Inquiry { guest: "n", room_type, span, source: :phone })
      tally.get_or_insert(kind, 0) += 1
    }
  }

  // The calendars have to be hard enough to show each of the eight kinds of case.
  expect tally.size == 8 and tally.all((_, count) => count >= 10)
}

// A whole year has too many arrangements to try. But if nobody chose a room and none is closed,
// handing out rooms in order of arrival always works, so only a full night can be in the way.
test "in a year with no chosen rooms or closures, a week fits unless a night is full" {
  books = made_up.year(each(1..=3))
  var calendar = Calendar()
  for stay in books.calendar.stays { expect calendar.book(Stay { ..stay, chose_room: false }) }

  var longest = 0
  for room_type in RoomType.all {
    for first in 0..=dates.nights_in_year - 7 {
      week = Span { first, end: first + 7 }
      inquiry = Inquiry { guest: "n", room_type, span: week, source: :phone }
      verdict = judge(calendar, books.minimums, inquiry)
      expect (verdict is :fits(_)) == full_nights(calendar, inquiry).is_empty()
      if verdict is :fits(shuffle) { longest = max(longest, shuffle.moves.size) }
    }
  }

  expect longest >= 3
}

test "a shuffle can run through most of the year" {
  // No day has both rooms change hands, so moving one guest moves everyone after them.
  rows = ["Z.." + "aabb".repeat(80) + ".", "..cc" + "ddcc".repeat(80)]
  span = Span { first: 10, end: 13 }
  inquiry = Inquiry { guest: "n", room_type: :garden, span, source: :phone }
  expect judge(sketch(rows), house.Minimums {}, inquiry) is :fits(shuffle)
    and shuffle.moves.size == 321
}
