// Runs the search for a plan, and checks its answer. The page gets its plans only from here.
import ./books { Books }
import ./choices { Choices, Score }
import ./house { Room }
import ./plan_search
import ./plan_rules { Plan }
import ./nights

// This counts work and not time, so that the same year and choices always get the same answer.
pub const most_attempts = 2_000_000

// Returns none if the period is too crowded to search.
pub fn best_plan(books: Books, choices: Choices, limit: Int = most_attempts) -> Plan? {
  claim if result is some(plan) {
    plan.applied_to(books) is some(after)
      and plan.leads(books, after)
      and keeps_to(choices, books, plan)
      and is_no_worse(choices, books, plan, after)
  }

  // Whoever arrives outside the period, or chose their room, is left just as they were, and no such
  // arrival is added.
  claim if result is some(plan) and plan.applied_to(books) is some(after) {
    every i, stay in after.calendar.stays {
      (choices.period.has(stay.span.first) and not stay.chose_room)
        or books.calendar.stays.get(i) == stay
    }
  }

  plan = plan_search.search(books, choices, limit) catch _ { return none }

  // The search isn't proved, so none of its answers is passed on without this.
  after = plan.applied_to(books) else panic("the search's plan breaks a rule")
  if not keeps_to(choices, books, plan) { panic("the search's plan goes beyond the choices") }
  if not is_no_worse(choices, books, plan, after) { panic("the search's plan does harm") }
  plan
}

// Whether each guest is moved only once and to another room, and all that's done is in the period.
fn keeps_to(choices: Choices, books: Books, plan: Plan) -> Bool {
  plan.moves.all(move => {
    stay = books.calendar.stays[move.stay]
    choices.period.has(stay.span.first)
      and move.to != stay.room
      and plan.moves.count(it => it.stay == move.stay) == 1
  })
    and plan.bookings.all(booking => {
      choices.period.has(books.refused[booking.position].span.first)
        and not choices.left_out.has(booking.position)
    })
}

// Whether a plan is at least as good as doing nothing.
fn is_no_worse(choices: Choices, books: Books, plan: Plan, after: Books) -> Bool {
  // Guests are only disturbed to win a booking or, if that was asked for, to strand less.
  claim if result and plan.bookings.is_empty() and not plan.moves.is_empty() {
    choices.closes_gaps and stranded_euros(after) < stranded_euros(books)
  }

  score = Score { won: plan.won(books), stranded: stranded_euros(after), moves: plan.moves.size }
  not Score { stranded: stranded_euros(books) }.beats(score, choices.closes_gaps)
}

fn stranded_euros(books: Books) -> Int {
  Room.all.sum(room => {
    gaps = nights.gaps_in(nights.states_of(books.calendar, books.minimums, room))
    gaps.sum(gap => house.price_of_span(room.room_type, gap))
  })
}
