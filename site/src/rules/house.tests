test "a price depends on the room, the season and the weekend" {
  expect price(:garden, 0) == 80  // Thursday, January 1
  expect price(:garden, 1) == 95
  expect price(:sea, 59) == 130    // Sunday, March 1
  expect price(:loft, 156) == 205  // Saturday, June 6
}

test "a span is priced night by night, across a change of season" {
  // These are Saturday, May 30, and the two nights after it.
  expect price_of_span(:garden, Span { first: 149, end: 152 }) == 115 + 100 + 130
}

test "the minimum in force is the one for the night of arrival" {
  expect [58, 59, 150, 151, 242, 243].map(night => Minimums {}.on(night)) == [2, 3, 3, 4, 4, 2]
}

test "every night of the year has the price that its date gives it" {
  (room_type, rate) = each((RoomType.garden, 80), (RoomType.sea, 110), (RoomType.loft, 140))
  by_month = [0, 0, 20, 20, 20, 50, 50, 50, 20, 20, 20, 0]
  by_weekday = [0, 0, 0, 0, 15, 15, 0]
  for night in 0..dates.nights_in_year {
    date = dates.date_of(night)
    expect price(room_type, night)
      == rate + by_month[date.month - 1] + by_weekday[date.weekday() - 1]
  }
}
