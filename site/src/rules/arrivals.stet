// Reads a sheet's dates of arrival. A spreadsheet may save them with the day or the month first,
// and only the sheet's own dates can say which.
import time { Date }
import ./dates

pub table Order | leading: Str {
  day_first     | "day"
  month_first   | "month"
}

// What a row's date means in each order, or none where it isn't a real date in that order.
pub data Arrival { row: Int, day_first: Date?, month_first: Date? }

// A sheet's order, and the row whose date settled it.
pub data Settled { order: Order, row: Int }

pub type Doubt = unreal | against(settled: Settled) | either(month_first: Date, day_first: Date)

// A date such as 2026-07-31 means the same in both orders, so it settles nothing.
pub fn Arrival.read(row: Int, cell: Str) -> Arrival {
  claim result.row == row
  claim if Date.parse(cell) is some(date) {
    result.day_first == date and result.month_first == date
  } else {
    // Neither reading is ever overlooked.
    mirrors(result.day_first, result.month_first) and mirrors(result.month_first, result.day_first)
  }

  if Date.parse(cell) is some(date) { return Arrival { row, day_first: date, month_first: date } }
  (first, second) = leading_numbers(cell)
    else return Arrival { row, day_first: none, month_first: none }
  Arrival {
    row,
    day_first: Date.of(dates.year, second, first),
    month_first: Date.of(dates.year, first, second),
  }
}

spec fn mirrors(one: Date?, other: Date?) -> Bool {
  if one is some(date) { other == Date.of(dates.year, date.day, date.month) } else { true }
}

// Returns the two numbers that come before the year, in a date such as 7/31/2026 or 31.07.26.
fn leading_numbers(cell: Str) -> (Int, Int)? {
  slashed = cell.replace(".", "/").replace("-", "/")
  [first, second, year] = slashed.split('/').list() else return none
  if first.size > 2 or second.size > 2 { return none }
  if year != "{dates.year}" and year != "{dates.year % 100}" { return none }
  (try first.parse_digits(10), try second.parse_digits(10))
}

fn Arrival.reading(self, order: Order) -> Date? {
  match order {
    :day_first => @day_first
    :month_first => @month_first
  }
}

spec fn Arrival.is_real_only(self, order: Order) -> Bool {
  every other: Order { (@reading(other) is not none) == (other == order) }
}

spec fn Arrival.could_settle(self) -> Bool {
  any order: Order { @is_real_only(order) }
}

// The first date that's real in only one order settles it.
pub fn settle(column: [Arrival]) -> Settled? {
  claim (result is none) == every it in column { not it.could_settle() }
  claim if result is some(settled) {
    any i, it in column {
      it.row == settled.row
        and it.is_real_only(settled.order)
        and every above in 0..i { not column[above].could_settle() }
    }
  }

  first = try column.first_where(it => (it.day_first is none) != (it.month_first is none))
  Settled { order: if first.day_first is none { :month_first } else { :day_first }, row: first.row }
}

// `settled` is what the whole sheet's dates settle.
pub fn Arrival.date(self, settled: Settled?) -> Date fails Doubt {
  claim if succeeds and settled is some(it) { @reading(it.order) == result }
  claim if succeeds and settled is none { @day_first == result and @month_first == result }

  if @day_first is none and @month_first is none { fail :unreal }
  if settled is some(it) { return @reading(it.order) else fail :against(it) }
  (some(month_first), some(day_first)) =
    (@month_first, @day_first) else panic("a date that's real in only one order settles it")
  if month_first != day_first { fail :either(month_first, day_first) }
  day_first
}

// Whichever order was meant, if the sheet keeps to it, no date is ever taken for another.
pub proof fn never_guesses(column: [Arrival], meant: Order) {
  require every it in column { it.reading(meant) is not none }
  claim every it in column {
    if it.date(settle(column)) returns date { it.reading(meant) == date }
  }

  // Such a sheet's date is refused only if the sheet would make sense the other way too.
  claim every it in column {
    if it.date(settle(column)) fails {
      it.day_first != it.month_first and every other in column {
        other.day_first is not none and other.month_first is not none
      }
    }
  }
}

pub fn Doubt.reason(self) -> Text {
  match self {
    :unreal => "its arrival has to be a real date in {dates.year}, such as {dates.year}-07-31"
    :against(settled) => "its arrival isn't a real date with the {settled.order.leading} first, the order that row {settled.row} settled"
    :either(one, other) => "its arrival could be {spelled(one)} or {spelled(other)}, so write it in the form {dates.year}-07-31"
  }
}

fn spelled(date: Date) -> Text { "{date.day} {time.month_names[date.month - 1]}" }
