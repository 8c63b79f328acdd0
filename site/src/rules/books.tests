import ./calendar { Stay }
import ./dates { Span }
import ../testing/sketch { asks, picture, sketch }

test "an inquiry that's admitted leaves the refused list, and can't be admitted twice" {
  (ask, other) = (asks("n", 0, 4), asks("o", 0, 4))
  books = Books { calendar: sketch(["AA..", "..bb"]), refused: [other, ask] }
  shuffle = Shuffle { room: :clover, moves: [Move { stay: 1, to: :fern }] }
  after = books.admitting(1, shuffle) else panic("the shuffle works")
  expect picture(after.calendar, 2, 4) == ["AAbb", "nnnn"] and after.refused == [other]
  expect after.admitting(0, shuffle) is none and after.admitting(1, shuffle) is none
}

// Under the usual minimums both of these inquiries are long enough, but here only the second is.
fn strict_books() -> Books {
  (long, short) = (asks("n", 0, 4, source: :tour), asks("o", 0, 3, source: :tour))
  minimums = Minimums { winter: 4, spring: 1, summer: 7, autumn: 5 }
  Books { calendar: sketch(["AA..", "..bb"]), refused: [short, long], minimums }
}

test "each refusal is judged in its place, under the minimums in the books" {
  books = strict_books()
  shuffle = Shuffle { room: :clover, moves: [Move { stay: 1, to: :fern }] }
  expect books.refusals() == [
    Refusal { position: 0, inquiry: books.refused[0], verdict: :too_short(4) },
    Refusal { position: 1, inquiry: books.refused[1], verdict: :fits(shuffle) },
  ]
}

test "admitting an inquiry books it as it was asked for, and keeps the minimums" {
  books = strict_books()
  shuffle = Shuffle { room: :clover, moves: [Move { stay: 1, to: :fern }] }
  after = books.admitting(1, shuffle) else panic("the shuffle works")
  expect after.calendar.stays.last()
    == Stay { guest: "n", room: :clover, span: Span { first: 10, end: 14 }, source: :tour }
  expect after.minimums == books.minimums
}

test "a shuffle makes its moves, and keeps the refusals and the minimums" {
  books = strict_books()
  after = books.shuffled([Move { stay: 1, to: :fern }]) else panic("Fern is free")
  expect picture(after.calendar, 2, 4) == ["AAbb", "...."]
  expect after.refused == books.refused and after.minimums == books.minimums
}
