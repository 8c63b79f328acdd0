// How the page writes money and dates.
import time
import ../rules/dates { Span, date_of }

pub fn euros(amount: Int) -> Text { "€{amount.with_commas()}" }

pub fn nights(count: Int) -> Text { count.with_noun("night", "nights") }

pub fn month(day: Int) -> Str { time.month_names[date_of(day).month - 1] }

pub fn date(day: Int) -> Text { "{date_of(day).day} {month(day)[..3]}" }

// Gives the days of arrival and departure.
pub fn stay_dates(span: Span) -> Text {
  if month(span.first) == month(span.end) and span.size() < 31 {
    "{date_of(span.first).day}–{date(span.end)}"
  } else {
    "{date(span.first)} – {date(span.end)}"
  }
}

pub fn listed(items: [Text]) -> Text {
  if items.size < 2 { return items.join("") }
  "{items[..items.size - 1].join(", ")} and {items[items.size - 1]}"
}

// Returns how much of the whole a part is, from 0 to 100.
pub fn percent(part: Int, whole: Int) -> F64 {
  if whole == 0 { 0.0 } else { F64(part) * 100.0 / F64(whole) }
}

expect stay_dates(Span { first: 2, end: 9 }) == "3–10 Jan"
expect stay_dates(Span { first: 363, end: 365 }) == "30 Dec – 1 Jan"
expect listed(["a", "b", "c"]) == "a, b and c" and listed(["a"]) == "a"
