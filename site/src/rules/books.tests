import ./dates { Span }
import ./sketch { picture, sketch }

test "an inquiry that's admitted leaves the refused list, and can't be admitted twice" {
  ask = Inquiry {
    guest: "n",
    room_type: :garden,
    span: Span { first: 10, end: 14 },
    source: :phone,
  }

  other = Inquiry { ..ask, guest: "o" }
  books = Books { calendar: sketch(["AA..", "..bb"]), refused: [other, ask] }
  plan = Plan { room: :clover, moves: [Move { stay: 1, to: :fern }] }
  after = books.admitting(1, plan) else panic("the plan works")
  expect picture(after.calendar, 2, 4) == ["AAbb", "nnnn"] and after.refused == [other]
  expect after.admitting(0, plan) is none and after.admitting(1, plan) is none
}
