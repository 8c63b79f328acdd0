import ./made_up
import ./sketch { sketch }

test "a census counts only the rooms and the nights that it's given" {
  survey = Survey.of(sketch(["aa.bb#..c", "ddd......", "eeeeeeeee"]), Minimums {})
  census = survey.census([:fern, :clover], [10, 11, 12, 13, 14, 15, 16])
  expect census == Census { sold: 7, closed: 1, stranded: 1, open: 5 }
}

test "each stranded night of a made-up year is one loss" {
  books = made_up.year(1)
  survey = Survey.of(books.calendar, books.minimums)
  losses = survey.gaps.flat_map(losses_in)
  for i, room in Room.all {
    for night, state in survey.states[i] {
      count = losses.count(loss => loss.room == room and loss.night == night)
      expect count == if state == :stranded { 1 } else { 0 }
    }
  }
}
