import ./sketch { picture, sketch }

test "a room that's sold or closed can't be booked or closed again" {
  var calendar = sketch(["aa..#"])
  stay = Stay { guest: "b", room: :fern, span: Span { first: 12, end: 14 }, source: :phone }
  expect not calendar.book(Stay { ..stay, span: Span { first: 11, end: 13 } })
  expect not calendar.book(Stay { ..stay, span: Span { first: 13, end: 15 } })
  expect calendar.book(stay)
  expect not calendar.close(Closure { reason: "Leak", room: :fern, span: stay.span })
  expect picture(calendar, 1, 5) == ["aabb#"]
}

test "two guests can trade rooms, though neither could move alone" {
  calendar = sketch(["aaa.", ".bbb"])
  (a, b) = (Move { stay: 0, to: :clover }, Move { stay: 1, to: :fern })
  expect calendar.shuffled([a]) is none and calendar.shuffled([b]) is none
  expect calendar.shuffled([a, b]).map(after => picture(after, 2, 4)) == some([".bbb", "aaa."])
}

test "a shuffle that breaks a rule is refused" {
  calendar = sketch(["aaBB", "....", ".#..", "....", "...."])
  expect calendar.shuffled([Move { stay: 0, to: :clover }]) is not none

  // Heather is closed, Tern is another type of room, B chose Fern, and there's no third guest.
  expect calendar.shuffled([Move { stay: 0, to: :heather }]) is none
  expect calendar.shuffled([Move { stay: 0, to: :tern }]) is none
  expect calendar.shuffled([Move { stay: 1, to: :clover }]) is none
  expect calendar.shuffled([Move { stay: 2, to: :clover }]) is none
  expect calendar.shuffled([Move { stay: 0, to: :clover }, Move { stay: 0, to: :thyme }]) is none
}

test "a saved calendar isn't read if anything in a room overlaps" {
  saved = json.encode(sketch(["aa#b#"]))
  expect json.try_decode<Calendar>(saved) == sketch(["aa#b#"])

  // These put b on top of a, b on top of a closure, and one closure on top of another.
  (was, clash) = each(
    (`"first":13,"end":14`, `"first":11,"end":12`),
    (`"first":13,"end":14`, `"first":12,"end":14`),
    (`"first":14,"end":15`, `"first":14,"end":16`),
  )
  expect saved.contains(was) and json.try_decode<Calendar>(saved.replace(was, clash)) is none
}
