// Compares plans with a slow model, which tries every plan and shares no code with the search.
import random { Rng }
import ./calendar { Calendar }
import ./inquiries { Inquiry }
import ./plan_check { best_plan }
import ../testing/plan_cases { figures }
import ../testing/small_calendars { minimum_for, small_calendar, span_within }

// Someone who may be given any room of a type. An inquirer has no room yet, and may go without.
data Person { span: Span, room: Room? }

// `taken` has each night of each room, in the house's order.
data Model { minimums: Minimums, window: Span, rooms: List<Room>, taken: List<List<Bool>> }

// The money won, the money stranded and the guests moved.
type Outcome = (Int, Int, Int)

fn rank(outcome: Outcome, closes_gaps: Bool) -> (Int, Int, Int) {
  (won, stranded, moves) = outcome
  if closes_gaps { (-won, stranded, moves) } else { (-won, moves, stranded) }
}

fn Model.mark(edit self, room: Room, span: Span, is_taken: Bool) {
  @taken[Int(room)][span.first..span.end].fill(is_taken)
}

fn Model.is_free(self, room: Room, first: Int, end: Int) -> Bool {
  not @taken[Int(room)][first..min(end, nights_in_year)].has(true)
}

// Whether some stay that meets its minimum, or comes in from last year, could take in this night.
fn Model.could_sell(self, room: Room, night: Int) -> Bool {
  for arrival in reverse 0..=night {
    if @taken[Int(room)][arrival] { return false }
    if @is_free(room, arrival, arrival + minimum_for(@minimums, arrival)) { return true }
  }

  true
}

// No night outside the window can be stranded, since those are closed or reach the year's ends.
fn Model.stranded(self) -> Int {
  var euros = 0
  for room in @rooms {
    for night in @window.first..@window.end {
      if @taken[Int(room)][night] or @could_sell(room, night) { continue }
      euros += house.price(room.room_type, night)
    }
  }

  euros
}

// Adds the outcome of every way of giving these people rooms.
fn Model.try_all(edit self, people: [Person], won: Int, moves: Int, edit found: List<Outcome>) {
  Person { span, room } = people.first() else return found.push((won, @stranded(), moves))
  if room is none { @try_all(people[1..], won, moves, edit found) }
  for other in copy @rooms {
    if not @is_free(other, span.first, span.end) { continue }
    worth = if room is none { house.price_of_span(other.room_type, span) } else { 0 }
    moved = if room is none or room == other { 0 } else { 1 }
    @mark(other, span, true)
    @try_all(people[1..], won + worth, moves + moved, edit found)
    @mark(other, span, false)
  }
}

// The outcomes of all the allowed plans for one type of room.
fn outcomes(books: Books, choices: Choices, window: Span, room_type: RoomType) -> List<Outcome> {
  rooms = Room.all.filter(room => room.room_type == room_type)
  taken = List.filled(Room.all.size, List.filled(nights_in_year, false))
  var model = Model { minimums: books.minimums, window, rooms, taken }
  var people = List<Person>()
  for closure in books.calendar.closures { model.mark(closure.room, closure.span, true) }

  (from, to) = (choices.period.first, choices.period.end - 1)
  for stay in books.calendar.stays.filter(it => rooms.has(it.room)) {
    if from <= stay.span.first <= to and not stay.chose_room {
      people.push(Person { span: stay.span, room: stay.room })
    } else {
      model.mark(stay.room, stay.span, true)
    }
  }

  for position, it in books.refused {
    if it.room_type != room_type or choices.left_out.has(position) { continue }
    if from <= it.span.first <= to
        and it.span.size() >= minimum_for(books.minimums, it.span.first) {
      people.push(Person { span: it.span, room: none })
    }
  }

  var found = List<Outcome>()
  model.try_all(people, 0, 0, edit found)
  found
}

// Lets no more than five guests of each type move, so that all of the plans can be tried.
fn thinned(edit rng: Rng, calendar: Calendar) -> Calendar {
  var thin = Calendar()
  for closure in calendar.closures { expect thin.close(closure) }

  for stay in calendar.stays {
    movable = thin.stays.count(it => it.room.room_type == stay.room.room_type and not it.chose_room)
    if movable >= 5 and rng.chance(0.5) { continue }
    expect thin.book(Stay { ..stay, chose_room: stay.chose_room or movable >= 5 })
  }

  thin
}

test "no allowed plan is better than the one that's found" {
  set_time_limit(120s)
  var rng = random.new(each(0..4))
  var tally = Map<Text, Int>()
  for _ in 0..500 {
    case = small_calendar(edit rng)
    refused = List.filled_by(rng.below(12), i => {
      span = span_within(edit rng, case.window, 1 + rng.below(8))
      Inquiry { guest: "n{i}", room_type: RoomType.all[rng.below(3)], span, source: :phone }
    })

    books = Books { calendar: thinned(edit rng, case.calendar), refused, minimums: case.minimums }
    period = span_within(edit rng, case.window, min(1 + rng.below(24), case.window.size()))
    left_out = List.filled_by(refused.size, i => Size(i)).filter(_ => rng.chance(0.15))
    all = RoomType.all.map(it => outcomes(books, Choices { period, left_out }, case.window, it))
    plans = [true, false].map(closes_gaps => {
      // The types share no rooms, so the best plan for the house is the best for each of them.
      best = all.filter_map(found => found.min_by(it => rank(it, closes_gaps)))
      expected = (best.sum(it => it.0), best.sum(it => it.1), best.sum(it => it.2))
      choices = Choices { period, closes_gaps, left_out }
      expect figures(books, choices) == expected
      best_plan(books, choices) else panic("it isn't too crowded")
    })

    tally.get_or_insert("the box matters", 0) += Int(plans[0] != plans[1])
    tally.get_or_insert("nothing helps", 0) += Int(plans[0].is_empty())
    tally.get_or_insert("several bookings", 0) += Int(plans[0].bookings.size >= 3)
    tally.get_or_insert("several moves", 0) += Int(plans[0].moves.size >= 3)
    tally.get_or_insert("a move for a booking", 0) += Int(not plans[1].moves.is_empty())
  }

  // The calendars have to be hard enough to show each kind of case.
  expect tally.all((_, count) => count >= 10)
}
