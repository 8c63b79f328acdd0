const losses: List<Loss> = [
  // A Thursday in winter, at 80 euros.
  Loss { room: :fern, night: 0, cause: :minimum, source: :phone },
  // A Friday in winter, at 125 euros.
  Loss { room: :tern, night: 1, cause: :source, source: :agency },
  // A Saturday in summer, at 145 euros.
  Loss { room: :thyme, night: 156, cause: :assignment, source: :agency },
]

fn heights(picks: List<Pick>, chart: Chart) -> List<Int> {
  Filter { picks }.bars(chart, losses).map(bar => bar.euros())
}

test "a chart follows the other charts' picks, and not its own" {
  expect heights([], :season) == [205, 0, 145, 0]
  expect heights([:season(:summer)], :season) == [205, 0, 145, 0]
  expect heights([:season(:winter)], :weekday) == [0, 0, 0, 80, 125, 0, 0]
  expect heights([:season(:winter), :source(:agency)], :room_type) == [0, 125, 0]
  expect heights([:weekday(:thursday), :weekday(:saturday)], :cause) == [80, 0, 145]
}

test "in every chart, the bars in view add up to the money in view" (
  filter: Filter,
  some_losses: List<Loss>,
) {
  total = some_losses.filter(loss => filter.shows_loss(loss)).sum(loss => loss.euros())
  for chart in Chart.all {
    in_view = filter.bars(chart, some_losses).filter(bar => filter.allows(bar.pick))
    expect in_view.sum(bar => bar.euros()) == total
    expect in_view.sum(bar => Cause.all.sum(cause => bar.euros_from(cause))) == total
  }
}

test "picks narrow the rooms and the nights" {
  filter = Filter { picks: [:room_type(:loft), :season(:summer), :weekday(:monday)] }
  expect filter.rooms() == [:hayloft, :belfry]
  expect filter.nights().size == 14 and filter.nights()[0] == 151
}
