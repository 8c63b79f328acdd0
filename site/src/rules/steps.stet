// Moves and bookings as they're listed, drawn and downloaded.
import csv
import ./books { Books, Refusal }
import ./calendar { Move, Stay }
import ./changes { Change }
import ./dates { Span }
import ./house { Room }
import ./inquiries { Inquiry }
import ./plan_rules { Booking, Plan }

pub type Action = move(stay: Size, from: Room) | book(position: Size)

pub data Step { action: Action, guest: Text, span: Span, to: Room }

fn step_for_move(books: Books, move: Move) -> Step {
  stay = books.calendar.stays[move.stay]
  Step { action: :move(move.stay, stay.room), guest: stay.guest, span: stay.span, to: move.to }
}

fn step_for_booking(books: Books, booking: Booking) -> Step {
  inquiry = books.refused[booking.position]
  Step {
    action: :book(booking.position),
    guest: inquiry.guest,
    span: inquiry.span,
    to: booking.room,
  }
}

// Returns a change's steps in the order in which they're numbered. An inquiry's booking comes after
// the moves that make space for it.
pub fn steps_in(change: Change, books: Books) -> List<Step> {
  if change is :follow(plan) { return steps_of(plan, books) }
  var steps = change.moves().map(it => step_for_move(books, it))
  if change is :admit(position, shuffle) {
    steps.push(step_for_booking(books, Booking { position, room: shuffle.room }))
  }

  steps
}

// Returns a plan's steps in order of arrival. On one day the moves come first, since they make the
// space.
pub fn steps_of(plan: Plan, books: Books) -> List<Step> {
  claim result.size == plan.moves.size + plan.bookings.size
  claim every move in plan.moves {
    books.calendar.stays.get(move.stay) is some(Stay { guest, room, span, .. })
      and result.has(Step { action: :move(move.stay, room), guest, span, to: move.to })
  }

  claim every booking in plan.bookings {
    books.refused.get(booking.position) is some(Inquiry { guest, span, .. })
      and result.has(Step { action: :book(booking.position), guest, span, to: booking.room })
  }

  claim every i in 1..result.size { result[i - 1].span.first <= result[i].span.first }

  moves = plan.moves.map(it => step_for_move(books, it))
  bookings = plan.bookings.map(it => step_for_booking(books, it))
  (moves + bookings).sorted_by(step => step.span.first)
}

// Returns the inquiries that arrive in the period and would fit alone, but aren't in the plan.
pub fn passed_over(plan: Plan, period: Span, refusals: [Refusal]) -> List<Refusal> {
  claim every it: Refusal {
    result.has(it)
      == (refusals.has(it)
        and period.first <= it.inquiry.span.first < period.end
        and it.verdict is :fits(_)
        and not plan.bookings.any(booking => booking.position == it.position))
  }

  refusals
    .filter(it => period.has(it.inquiry.span.first) and it.verdict is :fits(_))
    .filter(it => not plan.takes(it.position))
    .sorted_by(it => it.inquiry.span.first)
}

pub fn write(steps: [Step]) -> Text {
  var out = csv.Writer.for_people(',')
  out.write_row(["action", "name", "arrival", "nights", "from", "to"])
  for step in steps {
    (action, from) = if step.action is :move(_, room) { ("move", room.name) } else { ("book", "") }
    arrival = "{dates.date_of(step.span.first)}"
    out.write_row([action, step.guest, arrival, "{step.span.size()}", from, step.to.name])
  }

  out.take_text()
}
