import test_tabs { css }
import ../rules/dates { Span }
import ../rules/inquiries { Inquiry }
import ../testing/page { open_books, select, verdict }
import ../testing/sample { open_case, open_sample, sample_books }

with test_tabs

test "the refused inquiries are listed with their verdicts, and follow the season and the room type" {
  tab = open_sample()
  expect tab.texts(css(".row-link b")) == ["Weeks", "Brief", "Late"]
  expect tab.texts(css("tbody td:not(:first-child)"))
    == ["€650", "Shuffle fits", "€320", "Too short", "€515", "Full"]
  expect tab.texts(css(".row-link > small"))
    == ["7 nights from 25 Feb", "2 nights from 1 Mar", "4 nights from 28 Feb"]
  expect verdict(tab).starts_with("The house refused 3 inquiries, 1 of them for a week or more.")
  expect verdict(tab).contains("made space for 1,")
  tab.click("Winter: €205")
  expect tab.texts(css(".row-link b")) == ["Weeks", "Late"]
  tab.click("Family loft: €0")
  expect tab.is_visible("No inquiries were refused for these rooms and seasons.")
  expect not tab.is_visible("Show the biggest missed booking")
}

test "selecting an inquiry lists the moves that make space for it" {
  tab = open_sample()
  tab.click("Show the biggest missed booking")
  expect tab.is_visible("Weeks wanted 7 nights")
  expect tab.is_visible(
    "Garden double · 25 Feb – 4 Mar · worth €650 · asked on the house's website"
  )
  expect verdict(tab) == "Moving 1 guest frees Fern for the whole stay. No smaller shuffle does."
  expect tab.texts(css(".moves li")) == ["1 b Fern → Clover 26–28 Feb"]
  tab.click("Close details")
  expect tab.is_visible("Could they have stayed?")
}

test "a shuffle of several guests lists every one of them" {
  tab = open_case(["AA...ccc.", "...bbb.dd"], 0, 4)
  expect verdict(tab).starts_with("Moving 3 guests frees Clover")
  expect tab.texts(css(".moves li")) == [
    "1 b Clover → Fern 26 Feb – 1 Mar",
    "2 c Fern → Clover 28 Feb – 3 Mar",
    "3 d Clover → Fern 2–4 Mar",
  ]
}

test "an inquiry that couldn't have been taken says why, and has no moves" {
  tab = open_sample()
  select(tab, "Weeks")
  select(tab, "Brief")
  expect verdict(tab) == "The minimum stay was 3 nights, and no shuffle changes that."
  expect tab.count(css(".moves li")) == 0
  select(tab, "Late")
  expect verdict(tab).contains("sold or closed on 28 Feb and 1 Mar,")
}

test "a guest who chose their room is named, and isn't moved" {
  tab = open_case(["AA...cc", "..BB..."], 0, 5)
  expect verdict(tab).ends_with("a room that they chose. It would have been enough for A to agree.")
  expect tab.count(css(".moves li")) == 0
}

test "all of the guests who would have to give up their rooms are named and marked" {
  tab = open_case(["AAbbCC......", "......DDEEFF"], 0, 12)
  expect verdict(tab)
    .ends_with("a room that they chose. It would have been enough for A and C to agree.")
  expect tab.texts(css(".holding")) == ["A", "C"]
}

test "a guest isn't said to have to give up their room, when another could instead" {
  // A could move to Clover, or B to Fern.
  expect verdict(open_case(["AA..", "..BB"], 0, 4))
    == "A bed was empty every night, but someone would have had to give up a room that they chose. It would have been enough for A to agree."
}

test "closures can be what's in the way" {
  expect verdict(open_case(["##..", "..##"], 0, 4)).contains("closures mean")
}

test "an inquiry that didn't fit shows the empty rooms night by night, and any of another type" {
  tab = open_sample()
  select(tab, "Late")
  expect tab.texts(css(".vacancies small")) == ["28 Feb", "1 Mar", "2 Mar", "3 Mar"]
  expect tab.texts(css(".vacancies b")) == ["full", "full", "1 empty", "1 empty"]
  expect tab.is_visible("They could have been offered another type of room: Fern or Clover.")

  full = open_case(["aaaaaa"], 0, 6)
  expect verdict(full).contains("sold or closed on 6 of those nights,")
  expect full.is_visible("No room of another type was free for the whole stay either.")
}

test "the biggest missed booking is the dearest that a shuffle would have fitted" {
  var books = sample_books()
  weeks = copy books.refused[0]
  books.refused.insert(0, Inquiry { ..weeks, guest: "Less", span: Span { first: 55, end: 59 } })
  books.refused.push(Inquiry { ..weeks, guest: "More", room_type: :loft })
  tab = open_books(books)
  tab.click("Show the biggest missed booking")
  expect tab.is_visible("Weeks wanted 7 nights")
}

test "a night can have several empty rooms, though none is free for the whole stay" {
  tab = open_case(["A...", "B...", "..C."], 0, 4)
  expect tab.texts(css(".vacancies b")) == ["1 empty", "3 empty", "2 empty", "3 empty"]
}

test "inquiries for more than a week count as weeklong, and two that are alike are told apart" {
  var books = sample_books()
  long = Inquiry { ..books.refused[0], guest: "Long", span: Span { first: 200, end: 214 } }
  books.refused.extend([long, long])
  tab = open_books(books)
  expect verdict(tab).starts_with("The house refused 5 inquiries, 3 of them for a week or more.")
  rows = List
    .filled_by(tab.count(css("tbody tr")), i => "tbody tr:nth-child({i + 1})")
    .filter(row => tab.texts(css("{row} .row-link b")) == ["Long"])
  expect rows.size == 2
  for row in rows {
    tab.click(css("{row} .row-link"))
    expect tab.count(css("{row} .row-link[aria-current=true]")) == 1
  }
}
