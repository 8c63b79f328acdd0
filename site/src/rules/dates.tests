test "seasons and weekdays agree with the real calendar" {
  for night in 0..nights_in_year {
    date = date_of(night)
    expect date.year == year and day_of(date) == night
    expect Int(weekday_of(night)) + 1 == date.weekday()
    expect Int(season_of(night)) == date.month % 12 / 3
  }

  expect date_of(nights_in_year).year == year + 1
}

test "a guest can arrive on the day that another leaves" {
  week = Span { first: 10, end: 17 }
  expect not week.overlaps(Span { first: 17, end: 19 })
  expect week.overlaps(Span { first: 16, end: 19 })
}
