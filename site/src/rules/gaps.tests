import ./calendar { Stay }
import ./nights { gaps_in, states_of }
import ../testing/sketch { picture, sketch }

const july = 190

// Returns Fern's first gap.
fn gap_in(rows: [Str], first: dates.Night = 10) -> Gap {
  calendar = sketch(rows, first: first)
  span = gaps_in(states_of(calendar, Minimums {}, :fern))[0]
  Gap.examine(calendar, Minimums {}, :fern, span)
}

fn swapped(rows: [Str]) -> List<Text> {
  swap = gap_in(rows).swap else return []
  after = sketch(rows).shuffled(swap.moves) else return []
  picture(after, rows.size, rows[0].size)
}

test "a gap that a swap would have closed comes from the room assignment" {
  rows = ["AA.xx..", "BBB...."]
  expect gap_in(rows).cause() == :assignment
  expect swapped(rows) == ["AA.....", "BBBxx.."]
}

test "a gap can be closed by moving a guest into it" {
  expect swapped(["AA.BB", "..c.."]) == ["AAcBB", "....."]
  expect swapped(["##.##", "..c.."]) == ["##c##", "....."]
}

test "two gaps on neighboring nights can be joined into one that sells" {
  rows = ["AA.bbb", "CCC.dd"]
  expect swapped(rows) == ["AA..dd", "CCCbbb"]
  expect gap_in(rows).swap?.nights_freed == 2
}

test "a swap that only moves the gap to another room doesn't count" {
  expect gap_in(["AA.bb..", "CC....."]).cause() == :minimum
}

test "nor does one that leaves part of the gap in another room" {
  expect gap_in(["AAAA..bbbb....", "CCCCC........."], first: july).swap is none
}

test "chosen rooms, closures and other types of room are no way out" {
  expect gap_in(["AA.BB..", "CCC...."]).swap is none
  expect gap_in(["AA.bb..", "CCC##.."]).swap is none
  expect gap_in(["AA.bb..", "", "", "", "CCC...."]).swap is none
}

test "a swap may take six moves, and no more" {
  expect gap_in(["AA.bbccdd..", "EEE.ffgghh."]).swap?.moves.size == 6
  expect gap_in(["AA.bbccddiii", "EEE.ffgghh.."]).swap is none
}

test "a single night is blamed on an outside source only if that booked last" {
  expect gap_in(["aa.xx"]).cause() == :source
  expect gap_in(["xx.aa"]).cause() == :source
  expect gap_in(["aa.bb"]).cause() == :minimum

  var calendar = sketch(["xx..."])
  span = Span { first: 13, end: 15 }
  expect calendar.book(Stay { guest: "late", room: :fern, span, source: :website })
  gap = Gap.examine(calendar, Minimums {}, :fern, Span { first: 12, end: 13 })
  expect gap.cause() == :minimum and gap.source == :website
}

test "a longer gap is blamed on the minimum, whoever left it" {
  gap = gap_in(["aaaa..xxxx"], first: july)
  expect gap.cause() == :minimum and gap.source == :agency
}

test "a gap between closures has no source" {
  gap = gap_in(["#.#"])
  expect gap.cause() == :minimum and gap.source is none
}

test "a gap whose last nights are open still belongs to the booking that follows them" {
  gap = gap_in(["aa...xx"], first: 240)
  expect gap.span.size() == 1 and gap.source == :agency
}

test "a source isn't blamed for a longer run of empty nights, of which only one is stranded" {
  // August 31 needs four nights, and the two after it are enough for September's minimum.
  expect gap_in([each("aa...xx", "xx...aa")], first: 240).cause() == :minimum
}
