// These go through whole sheets, since that's where the dates meet each other.
import random
import ./house { Minimums }
import ./sheet
import ../testing/files { header }

const unreal = "its arrival has to be a real date in 2026, such as 2026-07-31"

fn row_for(cell: Str) -> Text { "refused,Ng,sea,{cell},1,phone,\n" }

// Gives the dates that these rows are taken for, or else the error.
fn outcome_of(rows: Str) -> Text {
  books = sheet.read(header + rows, Minimums {}) catch e { return "{e.row}: {e.reason}" }
  books.refused.map(it => "{dates.date_of(it.span.first)}").join(" ")
}

fn outcome(cells: [Text]) -> Text { outcome_of(cells.map(cell => row_for(cell)).join("")) }

test "every day of the year is read in every form, once a later row settles the order" {
  mark = each("/", ".", "-")
  year = each("2026", "26")
  width = each(1, 2)
  is_day_first = each(true, false)
  days = List.filled_by(dates.nights_in_year, night => dates.date_of(night))
  cells = days.map(it => {
    (day, month) = (Int(it.day).zero_pad(width), Int(it.month).zero_pad(width))
    (if is_day_first { [day, month, year] } else { [month, day, year] }).join(mark)
  })

  expect outcome(cells) == days.map(it => "{it}").join(" ")
}

test "dates that nothing settles are refused at the first that differs, with both readings" {
  expect outcome(["7/7/2026", "2026-07-16", "7/10/2026", "1/2/26"])
    == "4: its arrival could be 10 July or 7 October, so write it in the form 2026-07-31"
  expect outcome(["7/7/2026", "2026-07-16"]) == "2026-07-07 2026-07-16"
}

test "a date in the other order is refused, along with the row that settled it" {
  expect outcome(["7/10/2026", "7/16/2026", "7/17/2026", "20/7/2026"])
    == "5: its arrival isn't a real date with the month first, the order that row 3 settled"
  expect outcome(["20/7/2026", "7/16/2026"])
    == "3: its arrival isn't a real date with the day first, the order that row 2 settled"
}

test "what isn't a real date in 2026 is refused, and settles nothing" {
  bad = each(
    "31/6/2026",
    "2/29/26",
    "13/13/26",
    "0/7/26",
    "7/16/25",
    "7/16/2027",
    "7/16/026",
    "7/16",
    "7/16/26/1",
    "7//26",
    "+7/16/26",
    "007/16/26",
    "7 16 26",
    "7/16/26 0:00",
    "2026/07/16",
    "2026-7-16",
    "2026-16-07",
    "26-07-16",
    "16 July 2026",
    "",
  )

  expect outcome([bad, "2026-07-25"]) == "2: {unreal}"
  expect outcome(["10/7/26", bad, "20/7/26"]) == "3: {unreal}"
  expect outcome(["10/7/26", bad]).starts_with("2: its arrival could be")
}

test "a stay or a closure settles the order too, but a minimum's ignored cell doesn't" {
  settling = each("stay,Ito,fern,16/7/26,1,phone,\n", "closed,Leak,fern,16/7/26,1,,\n")
  expect outcome_of(row_for("10/7/26") + settling) == "2026-07-10"
  ignored = "Minimum,summer,,7/16/26,4,,\n"
  expect outcome_of(ignored + row_for("10/7/26") + settling) == "2026-07-10"
  expect outcome_of(ignored + row_for("10/7/26")).starts_with("3: its arrival could be")
}

test "a row that can't be read gets the blame, and not the dates that it might have settled" {
  broken = "refused,Ng,sea,16/7/26\n"
  expect outcome_of(row_for("10/7/26") + broken + row_for("17/7/26")).starts_with("3: ")

  // Otherwise the first bad row is the one that's named.
  expect outcome_of(row_for("soon") + broken) == "2: {unreal}"
  expect outcome_of(row_for("16/7/26") + row_for("soon") + broken) == "3: {unreal}"
}

const month_lengths = [31, 28, 31, 30, 31, 30, 31, 31, 30, 31, 30, 31]

fn is_real(month: Int, day: Int) -> Bool {
  1 <= month <= 12 and 1 <= day <= month_lengths[month - 1]
}

fn standard(month: Int, day: Int) -> Text { "2026-{month.zero_pad(2)}-{day.zero_pad(2)}" }

// A date's two numbers as they're written. A standard one is written as 2026-first-second.
data Written { first: Int, second: Int, is_standard: Bool }

// The slow model, from the owner's words. It gives the dates, or just the number of the bad row.
fn modeled(column: [Written]) -> Text {
  var is_month_first: Bool? = none
  for Written { first, second, is_standard } in reverse column {
    if not is_standard and is_real(first, second) != is_real(second, first) {
      is_month_first = is_real(first, second)
    }
  }

  var taken = List<Text>()
  for i, Written { first, second, is_standard } in column {
    if not is_standard and is_month_first is none and first != second { return "{i + 2}" }
    (month, day) = if is_standard or is_month_first == true {
      (first, second)
    } else {
      (second, first)
    }

    if not is_real(month, day) { return "{i + 2}" }
    taken.push(standard(month, day))
  }

  taken.join(" ")
}

test "any mix of dates is taken or refused as the slow model says" {
  numbers = [1, 2, 2, 6, 7, 7, 12, 12, 13, 29, 31]
  var rng = random.new(1)
  for _ in 0..3000 {
    column = List.filled_by(rng.below(5), _ => Written {
      first: numbers[rng.below(numbers.size)],
      second: numbers[rng.below(numbers.size)],
      is_standard: rng.chance(0.2),
    })

    cells = column.map(it => {
      if it.is_standard { standard(it.first, it.second) } else { "{it.first}/{it.second}/26" }
    })

    expect outcome(cells).cut(':').0 == modeled(column)
  }
}
