import ../testing/sketch { sketch }

// Draws Fern's nights, with "!" for one that's stranded and "." for one that's open.
fn judged(row: Str, first: Night = 10, minimums: Minimums = Minimums {}) -> Text {
  states = states_of(sketch([row], first: first), minimums, :fern)
  states[first..first + row.size].map(symbol).join("")
}

table symbol(state: State) -> Str {
  :sold     => "s"
  :closed   => "#"
  :stranded => "!"
  :open     => "."
}

test "a gap is stranded if it's shorter than the minimum, and open if it's just as long" {
  expect judged("aa.bb..cc#.dd") == "ss!ss..ss#!ss"
  expect judged("aa...bb....cc", first: 180) == "ss!!!ss....ss"
}

test "nothing is stranded under a minimum of one night" {
  expect judged("aa.bb", minimums: Minimums { winter: 1 }) == "ss.ss"
}

test "where the minimum changes, each night goes by the arrivals that could reach it" {
  // The gap begins on August 31, under a minimum of four, but its last two nights are in autumn.
  expect judged("aa...bb", first: 240) == "ss!..ss"

  // This one begins on May 31, so a stay of three nights fills it.
  expect judged("aa...bb", first: 148) == "ss...ss"
}

test "empty nights at either end of the year aren't known to be stranded" {
  expect judged(".aa.b", first: 0) == ".ss!s"
  expect judged("a.bb.", first: 360) == "s!ss."
}

test "stranded nights are gathered into gaps" {
  states = states_of(sketch(["a.b...c....d"], first: 180), Minimums {}, :fern)
  expect gaps_in(states) == [Span { first: 181, end: 182 }, Span { first: 183, end: 186 }]
}
