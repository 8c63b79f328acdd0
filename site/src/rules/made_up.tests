import ./inquiries { judge }

test "a seed always gives the same year, and another seed gives another" {
  expect year(1) == year(1) and year(1) != year(2)
}

test "every stay meets the minimum, and no inquiry was refused while a room was free" {
  for seed in 1..=5 {
    Books { calendar, refused, minimums, edition: _ } = year(seed)
    expect calendar.stays.size > 400 and refused.size > 40
    expect calendar.stays.all(stay => stay.span.size() >= minimums.on(stay.span.first))
    for inquiry in refused {
      if judge(calendar, minimums, inquiry) is :fits(shuffle) {
        expect not shuffle.moves.is_empty()
      }
    }
  }
}

test "guests who share a name never stay within a month of each other" {
  stays = year(1).calendar.stays
  for i, stay in stays {
    namesakes = stays[..i].filter(other => other.guest == stay.guest)
    expect namesakes.all(other => (other.span.first - stay.span.first).abs() > 31)
  }
}
