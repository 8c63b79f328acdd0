import ./shuffle_search { Shuffle }
import ../testing/sketch { asks, sketch }

test "the download has each step in order of arrival, with a day's moves before its bookings" {
  books = Books {
    calendar: sketch(["..bb.aa", "......."]),
    refused: [asks("Ng, Jo", 2, 5), asks("=Di", 0, 2)],
  }

  plan = Plan {
    moves: [Move { stay: 0, to: :clover }, Move { stay: 1, to: :clover }],
    bookings: [Booking { position: 1, room: :clover }, Booking { position: 0, room: :fern }],
  }

  expect csv.rows(write(steps_of(plan, books)), ',').map(cells => cells.join("|")) == [
    "action|name|arrival|nights|from|to",
    "book|'=Di|2026-01-11|2||clover",
    "move|b|2026-01-13|2|fern|clover",
    "book|Ng, Jo|2026-01-13|3||fern",
    "move|a|2026-01-16|2|fern|clover",
  ]
}

test "a shuffle's steps keep the order of its moves, with the booking last" {
  books = Books { calendar: sketch(["..bb.aa", "......."]), refused: [asks("n", 0, 7)] }
  moves: List<Move> = [Move { stay: 0, to: :clover }, Move { stay: 1, to: :clover }]
  steps = steps_in(:admit(0, Shuffle { room: :fern, moves }), books)
  expect steps.map(it => "{it.guest} {it.to.name}") == ["a clover", "b clover", "n fern"]
  expect steps_in(:swap(moves), books) == steps[..2]
}

test "only an inquiry that arrives in the period and fits alone is passed over" {
  refused = [
    asks("last day", 3, 5),
    asks("booked", 1, 4),
    asks("first day", 1, 3),
    asks("early", 0, 2),
    asks("late", 4, 6),
    asks("short", 2, 3),
    asks("full", 3, 7),
  ]

  books = Books { calendar: sketch(["......A"]), refused }
  plan = Plan { bookings: [Booking { position: 1, room: :fern }] }
  found = passed_over(plan, Span { first: 11, end: 14 }, books.refusals())
  expect found.map(it => it.inquiry.guest) == ["first day", "last day"]
}
