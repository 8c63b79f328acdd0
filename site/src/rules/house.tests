test "a price depends on the room, the season and the weekend" {
  expect price(:garden, 0) == 80  // Thursday, January 1
  expect price(:garden, 1) == 95
  expect price(:sea, 59) == 130    // Sunday, March 1
  expect price(:loft, 156) == 205  // Saturday, June 6
}

test "a span is priced night by night, across a change of season" {
  // These are Saturday, May 30, and the two nights after it.
  expect price_of_span(:garden, Span { first: 149, end: 152 }) == 115 + 100 + 130
}

test "the minimum in force is the one for the night of arrival" {
  expect [58, 59, 150, 151, 242, 243].map(night => Minimums {}.on(night)) == [2, 3, 3, 4, 4, 2]
}
