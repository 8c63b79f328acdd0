// The page covers one year, and names each night by its place in that year.
import time

pub const year = 2026
pub const nights_in_year = 365

// Night 0 begins on the evening of January 1.
pub type Night = Int where 0 <= it < nights_in_year

// A run of nights. `end` is the day of departure, so one span may begin where another ends.
pub data Span { first: Night, end: Int } where first < end <= nights_in_year

pub table Season | label: Str | months: Str {
  winter         | "Winter"   | "Dec – Feb"
  spring         | "Spring"   | "Mar – May"
  summer         | "Summer"   | "Jun – Aug"
  autumn         | "Autumn"   | "Sep – Nov"
}

pub table Weekday | label: Str  | short: Str {
  monday          | "Monday"    | "Mon"
  tuesday         | "Tuesday"   | "Tue"
  wednesday       | "Wednesday" | "Wed"
  thursday        | "Thursday"  | "Thu"
  friday          | "Friday"    | "Fri"
  saturday        | "Saturday"  | "Sat"
  sunday          | "Sunday"    | "Sun"
}

const new_year = time.Date { year, month: 1, day: 1 }

// Returns none unless there's at least one night, and all of them are in the year.
pub fn Span.starting(first: Int, nights: Int) -> Span? {
  claim (result is none) == (first < 0 or nights < 1 or first + nights > nights_in_year)
  claim if result is some(span) { span.first == first and span.size() == nights }

  if first < 0 or nights < 1 or nights > nights_in_year - first { return none }
  Span { first, end: first + nights }
}

pub fn Span.size(self) -> Int { @end - @first }

pub fn Span.has(self, night: Int) -> Bool { @first <= night < @end }

pub fn Span.overlaps(self, other: Span) -> Bool {
  claim result == (any night in @first..@end { other.has(night) })

  @first < other.end and other.first < @end
}

// Returns the shortest span that covers both.
pub fn Span.joined(self, other: Span) -> Span {
  Span { first: min(@first, other.first), end: max(@end, other.end) }
}

pub table season_of(night: Night) -> Season {
  59..=150  => :spring
  151..=242 => :summer
  243..=333 => :autumn
  else      => :winter
}

// The year begins on a Thursday.
pub fn weekday_of(night: Night) -> Weekday { Weekday.all[(night + 3) % 7] }

// `day` is counted as nights are, and may be the morning after the year's last night.
pub fn date_of(day: Int) -> time.Date { new_year.plus_days(day) else panic("that's no date") }

// This is outside the range of a Night if the date is in another year.
pub fn day_of(date: time.Date) -> Int { time.days_between(new_year, date) }

// Returns the nights of each month.
pub fn months() -> List<Span> {
  List.filled_by(12, i => {
    first = day_of(time.Date { year, month: i + 1, day: 1 })
    Span { first, end: first + time.days_in_month(year, i + 1) }
  })
}
