import ./calendar { Move }
import ./changes { Change }
import ./house { Minimums }
import ./shuffle_search { Shuffle }
import ../testing/sketch { asks, sketch }

fn year_of(rows: [Str], asked_to: Int = 6) -> Books {
  Books { calendar: sketch(rows), refused: [asks("n", 4, asked_to)] }
}

test "no change that the page offers makes it another year" {
  books = year_of(["aa....", "......"])
  change = each<Change>(
    :admit(0, Shuffle { room: :fern, moves: [] }),
    :swap([Move { stay: 0, to: :clover }]),
    :set_minimum(:winter, 5),
    :set_nights(0, 3),
  )

  after = change.applied_to(books) else panic("it keeps the rules")
  expect after != books and identity(after) == identity(books)
}

test "a file is another year if its guests or their nights differ, and not otherwise" {
  books = year_of(["aa....", "......"])
  (file, is_another) = each(
    (year_of(["bb....", "......"]), true),
    (year_of(["aaa...", "......"]), true),
    (year_of(["aa....", "......"], asked_to: 5), true),
    (year_of(["......", "aa...."]), false),
    (year_of(["aa....", "##...."]), false),
    (Books { ..books, minimums: Minimums { winter: 5 } }, false),
  )

  expect (identity(put_in_place(books, file)) != identity(books)) == is_another
}

test "the first year is untouched when it comes back, but not with another minimum" {
  back = put_in_place(year_of(["aa...."]), made_up.first_year())
  expect is_untouched_first(back)
  expect not is_untouched_first(Books { ..back, minimums: Minimums { winter: 5 } })
}
