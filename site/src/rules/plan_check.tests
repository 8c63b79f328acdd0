import random
import ./calendar { Calendar, Stay }
import ./dates { Span }
import ./house { Minimums, RoomType }
import ./made_up
import ./ticks { Ticks }
import ../testing/plan_cases { figures }
import ../testing/sketch { asks, sketch }

test "the first year's plans have the owner's figures" {
  books = made_up.first_year()
  july = Span { first: 181, end: 212 }
  expect figures(books, Choices {}) == (7445, 15245, 115)
  expect figures(books, Choices { closes_gaps: false }) == (7445, 27935, 22)
  expect figures(books, Choices { period: july, closes_gaps: false }) == (1190, 27925, 5)
  expect figures(books, Choices { period: july }) == (1190, 27070, 8)
}

test "a made-up year is far from too crowded, and its plan leaves nothing for a second one" {
  set_time_limit(120s)
  minimums = each(Minimums {}, Minimums { winter: 1, spring: 7, summer: 1, autumn: 7 })
  books = Books { ..made_up.year(each(1..=12)), minimums }
  plan = best_plan(books, Choices {}, limit: most_attempts / 20) else panic("it's too crowded")
  after = plan.applied_to(books) else panic("it keeps the rules")
  expect not plan.is_empty() and best_plan(after, Choices {}) == Plan {}
}

test "an empty year's plan changes nothing" {
  expect best_plan(Books { calendar: Calendar(), refused: [] }, Choices {}) == Plan {}
}

test "leaving out one of two inquiries that are alike leaves the other in" {
  twin = asks("n", 0, 2)
  books = Books { calendar: sketch(["..", ".."]), refused: [twin, twin] }
  unticked = each(0..=2)
  var ticks = Ticks()
  for _ in 0..unticked { ticks.set(twin, false, books.refused) }

  plan = best_plan(books, Choices { left_out: ticks.left_out(books.refused) })
  expect plan?.bookings.size == 2 - unticked
}

test "a search that reaches its limit gives no plan at all" {
  books = made_up.first_year()
  whole = best_plan(books, Choices {})
  answers = List.filled_by(12, i => best_plan(books, Choices {}, limit: 2.pow(i + 5)))
  expect answers[0] is none and answers[11] is not none
  expect answers.all(it => it is none or it == whole)
}

test "five days are never too crowded, even with 1,000 inquiries of every length" {
  set_time_limit(120s)
  refused = List.filled_by(1000, n => asks("{n}", 0, 1 + n / 5, first: 100 + n % 5))

  books = Books { calendar: Calendar(), refused, minimums: Minimums { spring: 1 } }
  expect best_plan(books, Choices { period: Span { first: 100, end: 105 } }) is not none
}

test "those who arrive far from a crowd add little work, and don't change what it wins" {
  set_time_limit(120s)
  var rng = random.new(each(0..20))
  room_type = RoomType.all[rng.below(2)]
  (start, days) = (100 + rng.below(100), 1 + rng.below(6))
  refused = List.filled_by(15 + rng.below(10), _ => {
    arrival = start + rng.below(days)
    asks("G", 0, 7 + rng.below(25), room_type: room_type, first: arrival)
  })

  minimums = Minimums { spring: 1 + rng.below(7), summer: 1 + rng.below(7) }
  var books = Books { calendar: Calendar(), refused, minimums }
  choices = Choices { closes_gaps: rng.chance(0.5) }
  var (won, stranded, _) = figures(books, choices)
  var enough = 1
  while best_plan(books, choices, limit: enough) is none { enough *= 2 }

  // The crowd has left 37 days after its start. Each of these is at least a week from anyone else.
  for away in [-60, -20, 44 + rng.below(10), 80, 120] {
    if rng.chance(0.3) { continue }
    asked = asks("G", 0, 7, room_type: room_type, first: start + away)
    if rng.chance(0.5) {
      books.refused.push(asked)
      won += asked.worth()
    } else {
      room = room_type.rooms()[rng.below(3)]
      expect books.calendar.book(Stay { guest: "Zed", room, span: asked.span, source: :phone })
    }
  }

  // After its last arrival, a crowd can leave four rooms in no more than 9^4 ways that matter.
  expect best_plan(books, choices, limit: enough + 7000) is not none
  expect figures(books, choices) == (won, stranded, 0)
}

test "the README's examples of the limit are true" {
  set_time_limit(120s)
  july = List.filled_by(80, n => asks("G", 0, 4 + n % 11, first: 181 + n % 31))

  // The weeklong ones arrive as the others leave, so that each day of departure matters.
  june = List.filled_by(24, n => asks("G", 0, 8 + n, first: 151))
    + List.filled_by(4, n => asks("G", 0, 7, first: 182 - 7 * n))
  (refused, summer, has_plan) =
    each((july[..70], 4, true), (july[..], 4, false), (june[..26], 7, true), (june[..], 7, false))
  books = Books { calendar: Calendar(), refused, minimums: Minimums { summer } }
  expect (best_plan(books, Choices {}) is not none) == has_plan
}

test "the limit is enough for any 26 guests and inquiries" {
  // After n of them, an attempt says which of those n last took each of up to four rooms.
  var attempts = 0
  for n in 0..26 {
    attempts += 1 + 4 * n + 6 * n * (n - 1) + 4 * n * (n - 1) * (n - 2)
    attempts += n * (n - 1) * (n - 2) * (n - 3)
  }

  expect attempts <= most_attempts
}
