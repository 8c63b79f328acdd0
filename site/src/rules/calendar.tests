import random
import ./books { Books }
import ./sheet
import ../testing/sketch { picture, sketch }
import ../testing/small_calendars { small_calendar }

test "a room that's sold or closed can't be booked or closed again" {
  var calendar = sketch(["aa..#"])
  stay = Stay { guest: "b", room: :fern, span: Span { first: 12, end: 14 }, source: :phone }
  expect not calendar.book(Stay { ..stay, span: Span { first: 11, end: 13 } })
  expect not calendar.book(Stay { ..stay, span: Span { first: 13, end: 15 } })
  expect calendar.book(stay)
  expect not calendar.close(Closure { reason: "Leak", room: :fern, span: stay.span })
  expect picture(calendar, 1, 5) == ["aabb#"]
}

test "two guests can trade rooms, though neither could move alone" {
  calendar = sketch(["aaa.", ".bbb"])
  (a, b) = (Move { stay: 0, to: :clover }, Move { stay: 1, to: :fern })
  expect calendar.shuffled([a]) is none and calendar.shuffled([b]) is none
  expect calendar.shuffled([a, b]).map(after => picture(after, 2, 4)) == some([".bbb", "aaa."])
}

test "a shuffle that breaks a rule is refused" {
  calendar = sketch(["aaBB", "....", ".#..", "....", "...."])
  expect calendar.shuffled([Move { stay: 0, to: :clover }]) is not none

  // Heather is closed, Tern is another type of room, B chose Fern, and there's no third guest.
  expect calendar.shuffled([Move { stay: 0, to: :heather }]) is none
  expect calendar.shuffled([Move { stay: 0, to: :tern }]) is none
  expect calendar.shuffled([Move { stay: 1, to: :clover }]) is none
  expect calendar.shuffled([Move { stay: 2, to: :clover }]) is none
  expect calendar.shuffled([Move { stay: 0, to: :clover }, Move { stay: 0, to: :thyme }]) is none
}

test "a saved calendar isn't read if anything in a room overlaps" {
  saved = json.encode(sketch(["aa#b#"]))
  expect json.try_decode<Calendar>(saved) == sketch(["aa#b#"])

  // These put b on top of a, b on top of a closure, and one closure on top of another.
  (was, clash) = each(
    (`"first":13,"end":14`, `"first":11,"end":12`),
    (`"first":13,"end":14`, `"first":12,"end":14`),
    (`"first":14,"end":15`, `"first":14,"end":16`),
  )
  expect saved.contains(was) and json.try_decode<Calendar>(saved.replace(was, clash)) is none
}

test "a stay can shrink to one night, or grow up to the next stay or closure" {
  calendar = sketch(["AAA..b..#."])
  expect picture(calendar.with_nights(0, 1), 1, 10) == ["A....b..#."]
  expect picture(calendar.with_nights(0, 5), 1, 10) == ["AAAAAb..#."]
  expect picture(calendar.with_nights(1, 3), 1, 10) == ["AAA..bbb#."]
  expect calendar.with_nights(0, 3) == calendar
  expect calendar.with_nights(0, 6) fails BadNights.taken(15)
  expect calendar.with_nights(1, 4) fails BadNights.taken(18)

  // The last of these nights is empty, but b is in between.
  expect calendar.with_nights(0, 7) fails BadNights.taken(15)
}

test "a stay has at least one night, and none after 31 December" {
  calendar = sketch(["aa."], first: 362)
  expect calendar.with_nights(0, 3).stays[0].span == Span { first: 362, end: 365 }
  expect calendar.with_nights(0, each(0, -1)) fails BadNights.not_a_count
  expect calendar.with_nights(0, each(4, Int.max_value())) fails BadNights.past_year
}

test "changing a stay's nights is just like changing them in the file, on 2,000 calendars" {
  var rng = random.new(17)
  var shorter = 0, longer = 0, refused = 0
  for _ in 0..2000 {
    made = small_calendar(edit rng)
    if made.calendar.stays.is_empty() { continue }
    books = Books { calendar: made.calendar, refused: [], minimums: made.minimums }
    (position, nights) = (rng.below(books.calendar.stays.size), rng.below(9) - 1)

    var rows = sheet.write(books).lines().map(row => row.split(',').list().map(it => Text(it)))
    rows[1 + position][4] = "{nights}"
    file = rows.map(row => row.join(",")).join("\n")

    after = books.calendar.with_nights(position, nights) catch _ {
      expect sheet.read(file, books.minimums) fails sheet.BadRow { .. }
      refused += 1
      continue
    }

    expect sheet.read(file, books.minimums) == Books { ..books, calendar: after }
    was = books.calendar.stays[position].span.size()
    if nights < was { shorter += 1 }
    if nights > was { longer += 1 }
  }

  expect shorter > 100 and longer > 100 and refused > 100
}
