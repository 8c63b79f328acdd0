import ./made_up
import ./sketch { sketch }

test "a census counts only the rooms and the nights that it's given" {
  survey = Survey.of(sketch(["aa.bb#..c", "ddd......", "eeeeeeeee"]), Minimums {})
  census = survey.census([:fern, :clover], [10, 11, 12, 13, 14, 15, 16])
  expect census == Census { sold: 7, closed: 1, stranded: 1, open: 5 }
}

test "each stranded night of a made-up year is one loss" {
  books = made_up.year(1)
  survey = Survey.of(books.calendar, books.minimums)
  losses = survey.losses()
  for i, room in Room.all {
    for night, state in survey.states[i] {
      count = losses.count(loss => loss.room == room and loss.night == night)
      expect count == if state == :stranded { 1 } else { 0 }
    }
  }
}

test "each loss has its own night's price, and its gap's cause and source" {
  // The first gap is Friday, February 27. The second is Sunday, March 1, and the night after it.
  losses = Survey.of(sketch(["AA.XX", "", "", "", "BBBB..CCC"], first: 55), Minimums {}).losses()
  expect losses == [
    Loss { room: :fern, night: 57, cause: :source, source: :agency },
    Loss { room: :tern, night: 59, cause: :minimum, source: :phone },
    Loss { room: :tern, night: 60, cause: :minimum, source: :phone },
  ]
  expect losses.map(loss => loss.euros()) == [95, 130, 130]
}
