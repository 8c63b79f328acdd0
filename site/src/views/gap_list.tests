import test_tabs { css, open_tab }
import ../rules/books { Books }
import ../rules/house { Minimums }
import ../testing/page { money, open_books, select, verdict }
import ../testing/sample { drawn, open_sample }
import ../testing/sketch { sketch }

with test_tabs

test "the gaps are listed dearest first, and follow the filters" {
  tab = open_sample()
  tab.click("Gaps (3)")
  expect tab.texts(css("tbody td")) == [
    "Hayloft 2 nights from 1 Mar", "€320", "Minimum",
    "Tern 1 night from 27 Feb", "€125", "Source",
    "Fern 1 night from 25 Feb", "€80", "Assignment",
  ]
  tab.click("Friday: €125")
  expect tab.texts(css(".row-link b")) == ["Tern"] and tab.is_visible("Gaps (1)")
  tab.click("Summer: €0")
  expect tab.is_visible("No nights are stranded here.")
}

test "a gap says how it came about" {
  tab = open_sample()
  tab.click("Gap in Tern on 27 Feb")
  expect tab.is_visible("1 night stranded in Tern")
  expect verdict(tab).starts_with("X booked through an online agency, on dates")
  tab.click("Gaps (3)")
  select(tab, "Hayloft")
  expect verdict(tab)
    == "It was left when g booked by phone. No simple swap closes it, and it's too short for the 3-night minimum."
  expect drawn(tab, css(".gap.selected")) == "Hayloft 6..8"
  expect not tab.is_visible("Make the swap")
}

test "a gap between closures names no guest" {
  tab = open_books(Books { calendar: sketch(["#.#"]), refused: [] })
  tab.click("Gap in Fern on 12 Jan")
  expect verdict(tab).starts_with("It lies between two closures.")
}

test "an avoidable gap shows its swap, which can be previewed and made" {
  tab = open_sample()
  tab.click("Gap in Fern on 25 Feb")
  expect verdict(tab)
    == "Moving 1 guest would have closed this gap, and left 1 fewer night stranded."
  expect tab.texts(css(".moves li")) == ["1 b Fern → Clover 26–28 Feb"]
    and tab.count(css(".arrow")) == 1
  tab.click("After")
  expect tab.count(css(".gap")) == 2 and tab.is_disabled("Gap in Tern on 27 Feb")
  tab.click("Make the swap")
  expect drawn(tab, css(".stay", text: "b")) == "Clover 3..5"
  expect tab.texts(css(".cause strong")) == ["€320", "€125", "€0"]

  // With b out of the way, the weeklong inquiry needs no shuffle.
  select(tab, "Weeks")
  expect verdict(tab) == "Fern is free, without moving anyone."
}

test "a longer swap says how many guests it moves, and how many nights it frees" {
  tab = open_books(Books { calendar: sketch(["AA.bbccdd..", "EEE.ffgghh."]), refused: [] })
  tab.click("Gap in Fern on 13 Jan")
  expect verdict(tab)
    == "Moving 6 guests would have closed this gap, and left 2 fewer nights stranded."
  expect tab.is_visible("The year's stranded nights: 3 → 1") and tab.count(css(".moves li")) == 6
}

test "a gap that runs into another season is explained by the minimum where it begins" {
  minimums = Minimums { winter: 5, spring: 3 }
  tab = open_books(Books { calendar: sketch(["AA..BB"], first: 56), refused: [], minimums })
  tab.click("Gap in Fern on 28 Feb")
  expect tab.is_visible("2 nights stranded in Fern") and verdict(tab).contains("5-night minimum")
}

test "the minimum isn't called the only cause, since shuffles among three rooms aren't tried" {
  // Moving c to Heather, and then b to Clover, would close the gap.
  tab = open_books(Books { calendar: sketch(["AA.bb..", "cccc...", "....DDD"]), refused: [] })
  expect tab.texts(css(".cause strong")) == ["€80", "€0", "€0"]
  expect tab.texts(css(".cause[data-cause=minimum] .meaning"))
    == ["Too short for the minimum, and no simple swap closes the gap."]
}

test "making the top swap until none is left frees 13,765 euros of the first year's" {
  set_time_limit(300s)
  tab = open_tab("/")
  expect money(tab) == "€28,720"
  tab.click(css(".cause[data-cause=assignment]"))
  expect money(tab) == "€15,980"
  tab.click(css("[role=tab]", showing: "Gaps"))
  while tab.count(css(".row-link")) > 0 {
    tab.click(css(":nth-child(1 of tr:has(.row-link)) .row-link"))
    tab.click("Make the swap")
  }

  tab.click("Clear filters")
  expect money(tab) == "€14,955"
}
