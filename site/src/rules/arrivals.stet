// Reads a sheet's dates of arrival. A spreadsheet may save them with the day or the month first,
// and only the sheet's own dates can say which.
import time { Date }
import ./dates

pub table Order | leading: Str {
  day_first     | "day"
  month_first   | "month"
}

// What a row's date means in each order, or none where it isn't a real date in that order.
pub data Arrival { row: Int, day_first: Date?, month_first: Date? }

// A sheet's order, and the row whose date settled it.
pub data Settled { order: Order, row: Int }

pub type Doubt = unreal | against(settled: Settled) | either(month_first: Date, day_first: Date)

// A date such as 2026-07-31 means the same in both orders, so it settles nothing.
pub fn Arrival.read(row: Int, cell: Str) -> Arrival {
  if Date.parse(cell) is some(date) { return Arrival { row, day_first: date, month_first: date } }
  (first, second) = leading_numbers(cell)
    else return Arrival { row, day_first: none, month_first: none }
  Arrival {
    row,
    day_first: Date.of(dates.year, second, first),
    month_first: Date.of(dates.year, first, second),
  }
}

// Returns the two numbers that come before the year, in a date such as 7/31/2026 or 31.07.26.
fn leading_numbers(cell: Str) -> (Int, Int)? {
  slashed = cell.replace(".", "/").replace("-", "/")
  [first, second, year] = slashed.split('/').list() else return none
  if first.size > 2 or second.size > 2 { return none }
  if year != "{dates.year}" and year != "{dates.year % 100}" { return none }
  (try first.parse_digits(10), try second.parse_digits(10))
}

fn Arrival.reading(self, order: Order) -> Date? {
  match order {
    :day_first => @day_first
    :month_first => @month_first
  }
}

// The first date that's real in only one order settles it.
pub fn settle(column: [Arrival]) -> Settled? {
  first = try column.first_where(it => (it.day_first is none) != (it.month_first is none))
  Settled { order: if first.day_first is none { :month_first } else { :day_first }, row: first.row }
}

// `settled` is what the whole sheet's dates settle.
pub fn Arrival.date(self, settled: Settled?) -> Date fails Doubt {
  if @day_first is none and @month_first is none { fail :unreal }
  if settled is some(it) { return @reading(it.order) else fail :against(it) }
  (some(month_first), some(day_first)) =
    (@month_first, @day_first) else panic("a date that's real in only one order settles it")
  if month_first != day_first { fail :either(month_first, day_first) }
  day_first
}

pub fn Doubt.reason(self) -> Text {
  match self {
    :unreal => "its arrival has to be a real date in {dates.year}, such as {dates.year}-07-31"
    :against(settled) => "its arrival isn't a real date with the {settled.order.leading} first, the order that row {settled.row} settled"
    :either(one, other) => "its arrival could be {spelled(one)} or {spelled(other)}, so write it in the form {dates.year}-07-31"
  }
}

fn spelled(date: Date) -> Text { "{date.day} {time.month_names[date.month - 1]}" }
