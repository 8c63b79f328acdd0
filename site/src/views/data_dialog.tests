import json
import test_tabs { BrowserTab, css, open_tab, role, wait }
import ../testing/files { header, pair_file }
import ../testing/page {
  download_year, drop_file, last_download, money, offer_rows, open_rows, select,
}
import ../testing/sample { drawn, open_sample, sample_books }

with test_tabs

test "a file replaces the year, and clears the filters and the selection" {
  tab = open_sample()
  tab.click("Garden double: €80")
  select(tab, "Weeks")
  rows = "stay,Ito,tern,2026-02-23,2,phone,yes\nstay,Ng,tern,2026-02-26,2,tour,yes\n"
  offer_rows(tab, rows)
  tab.click("Replace")
  expect not tab.is_visible(role(:dialog)) and tab.is_visible("Could they have stayed?")
  expect money(tab) == "€110" and drawn(tab, css(".gap[data-cause=source]")) == "Tern 2..3"
  tab.click("Undo")
  expect money(tab) == "€525"
}

test "a bad file changes nothing, and a good one can follow it" {
  tab = open_sample()
  offer_rows(tab, "stay,Ito,attic,2026-02-23,2,phone,no\n")
  expect tab.has_text(css("dialog .alert"), "In row 2, its room has to be one of fern,")
  drop_file(tab, [0xff, 0xfe, 0x00])
  expect tab.has_text(css("dialog .alert"), "isn't UTF-8 text") and money(tab) == "€525"

  // A year with nothing in it is all open for sale.
  drop_file(tab, header.bytes)
  tab.click("Replace")
  expect money(tab) == "€0" and tab.texts(css(".key b")) == ["3,285", "0", "0", "0", "3,285"]
}

test "a downloaded year can be opened again" {
  tab = open_sample()
  tab.click("Data")
  tab.click("Download CSV")
  saved = tab.downloads()[0].body
  tab.click("Make up another year")
  tab.click("Replace")
  expect money(tab) != "€525"
  tab.click("Data")
  tab.add_file("saved.csv", "text/csv", saved)
  tab.type(css("input[type=file]"), "saved.csv")
  tab.click("Replace")
  expect money(tab) == "€525" and tab.texts(css(".row-link b")) == ["Weeks", "Brief", "Late"]
}

test "starting over brings back the first year" {
  tab = open_tab("/")
  at_first = money(tab)
  tab.type("Summer minimum", "2 nights")
  expect money(tab) != at_first
  tab.click("Data")
  tab.click("Start over")
  tab.click("Replace")
  expect money(tab) == at_first
}

test "a file that names no minimums keeps those that are being tried" {
  tab = open_sample()
  tab.type("Winter minimum", "5 nights")
  rows = "stay,Ito,tern,2026-01-03,2,phone,yes\nstay,Ng,tern,2026-01-08,2,tour,yes\n"
  offer_rows(tab, rows)
  tab.click("Replace")

  // The gap runs from Monday to Wednesday.
  expect tab.value("Winter minimum") == "5" and money(tab) == "€330"
}

// This strands 260 euros, on 14 and 15 July.
fn my_rows(ada: Str = "2026-07-10", ben: Str = "2026-07-16") -> Text {
  "stay,Ada,fern,{ada},4,phone,no\nstay,Ben,fern,{ben},4,phone,yes\n"
}

fn is_asking(tab: BrowserTab) -> Bool { tab.is_visible(css("[role=alertdialog]")) }

fn asks_about(tab: BrowserTab, contents: Str) -> Bool {
  tab.has_text(css("[role=alertdialog]"), "Its {contents} would go.")
}

fn minimums(tab: BrowserTab) -> Text {
  ["Winter", "Spring", "Summer", "Autumn"].map(it => tab.value("{it} minimum")).join(" ")
}

// Asks for another year in one of the three ways.
fn ask_by(tab: BrowserTab, way: Str) {
  tab.click("Data")
  if way == "file" { drop_file(tab, header.bytes) } else { tab.click(way) }
}

test "my year outlasts Cancel and a reload, and Undo brings it back after Replace" {
  tab = open_rows(my_rows())
  expect not is_asking(tab) and money(tab) == "€260" and tab.is_visible("Ada")
  ask_by(tab, "Make up another year")
  expect asks_about(tab, "2 stays and 0 refused inquiries")
  tab.click("Cancel")
  expect not is_asking(tab)
  tab.reload()
  expect money(tab) == "€260"
  ask_by(tab, "Start over")
  tab.click("Replace")
  expect money(tab) == "€28,720" and not is_asking(tab)
  tab.click("Undo")
  expect money(tab) == "€260"
}

test "the question names all three things that end Undo" {
  tab = open_sample()
  ask_by(tab, "Start over")
  expect tab.texts(css("#at-stake")) == [
    "Its 9 stays and 3 refused inquiries would go. Undo can bring them back, but not after a reload, a change in another tab, or 100 more changes.",
  ]
}

fn make_changes(tab: BrowserTab, count: Int) {
  for i in 0..count { tab.type("Winter minimum", "{3 + i % 2} nights") }
}

test "Undo brings a replaced year back, except after something that the question names" {
  set_time_limit(600s)
  event = each(
    "a reload",
    "a change in another tab",
    "100 more changes",
    "99 more changes",
    "a look in another tab",
    "an hour",
    "a failed save",
  )

  tab = open_rows(pair_file)
  ask_by(tab, "Start over")
  is_named = tab.has_text(css("#at-stake"), event)
  tab.click("Replace")
  match event {
    "a reload" => tab.reload()
    "a change in another tab" => make_changes(open_tab("/"), 1)
    "100 more changes" => make_changes(tab, 100)
    "99 more changes" => make_changes(tab, 99)
    "a look in another tab" => open_tab("/").click("Stays")
    "an hour" => wait(1h)
    else => {
      tab.set_storage_full(true)
      make_changes(tab, 1)
    }
  }

  for _ in 0..100 {
    if money(tab) == "€380" or tab.is_disabled("Undo the last change") { break }
    tab.click("Undo the last change")
  }

  expect (money(tab) == "€380") == not is_named
  expect not is_named or tab.is_disabled("Undo the last change")
}

test "every way of replacing the year asks, and Escape or Enter then changes nothing" {
  (way, key) = each(("Make up another year", "enter"), ("Start over", "escape"), ("file", "escape"))
  tab = open_sample()
  saved = tab.stored(:local, "books")
  tab.click("Garden double: €80")
  select(tab, "Weeks")
  ask_by(tab, way)
  expect asks_about(tab, "9 stays and 3 refused inquiries") and tab.is_focused("Cancel")
  tab.press(key)
  expect not is_asking(tab) and tab.stored(:local, "books") == saved
  tab.click("Close")
  expect money(tab) == "€80" and tab.is_visible("Weeks wanted 7 nights")
  expect tab.is_disabled("Undo the last change")
}

test "the first year goes without a question, even if it was changed and changed back" {
  way = each("Make up another year", "Start over", "file")
  tab = open_tab("/")
  tab.type("Autumn minimum", "3 nights")
  tab.type("Autumn minimum", "2 nights")
  ask_by(tab, way)
  expect not is_asking(tab) and not tab.is_visible(role(:dialog))
  expect (money(tab) == "€28,720") == (way == "Start over")
}

test "the first year goes without a question after starting over too" {
  tab = open_rows(my_rows())
  ask_by(tab, "Start over")
  tab.click("Replace")
  ask_by(tab, "file")
  expect not is_asking(tab) and money(tab) == "€0"
}

test "downloading first leaves the question open, and the download is a whole backup" {
  tab = open_rows(my_rows())
  tab.type("Summer minimum", "2 nights")
  expect money(tab) == "€0"
  ask_by(tab, "Start over")
  tab.click("Download it first")
  saved = tab.downloads()[0].body
  expect is_asking(tab)
    and last_download(tab)[3..] == [
      "minimum,winter,,,2,,", "minimum,spring,,,3,,", "minimum,summer,,,2,,",
      "minimum,autumn,,,2,,",
    ]
  tab.click("Replace")
  expect minimums(tab) == "2 3 4 2"
  tab.click("Data")
  drop_file(tab, saved)
  expect not is_asking(tab) and minimums(tab) == "2 3 2 2" and money(tab) == "€0"
}

test "a file's minimums come and go with its stays, in one step of Undo" {
  tab = open_tab("/")
  tab.type("Spring minimum", "6 nights")
  before = tab.stored(:local, "books")
  offer_rows(tab, "{my_rows()}minimum,Winter,,,5,,\n")
  expect asks_about(tab, "476 stays and 121 refused inquiries") and minimums(tab) == "2 6 4 2"
  tab.click("Replace")
  expect minimums(tab) == "5 6 4 2" and tab.texts(css(".stay")) == ["Ada", "Ben"]
  tab.click("Undo the last change")
  expect minimums(tab) == "2 6 4 2" and tab.stored(:local, "books") == before
}

test "a bad minimum gets its error, with no question and no change" {
  tab = open_rows(my_rows())
  saved = tab.stored(:local, "books")
  tab.click("Data")
  for (rows, row) in [
    ("minimum,summer,,,8,,\n", 4),
    ("minimum,summer,,,3,,\nminimum,summer,,,3,,\n", 5),
  ] {
    drop_file(tab, (header + my_rows() + rows).bytes)
    expect tab.has_text(css("dialog .alert"), "Nothing was changed. In row {row}, ")
    expect not is_asking(tab)
      and minimums(tab) == "2 3 4 2"
      and tab.stored(:local, "books") == saved
  }
}

test "the question closes when another tab changes the year" {
  first = open_rows(my_rows())
  second = open_tab("/")
  ask_by(first, "Start over")
  expect is_asking(first)
  second.type("Winter minimum", "3 nights")
  expect not is_asking(first)
    and first.is_visible("The year has just changed, so nothing was replaced.")
  for tab in [first, second] {
    expect tab.texts(css(".stay")) == ["Ada", "Ben"] and minimums(tab) == "3 3 4 2"
  }
}

test "the question stays closed if the other tab takes its change back, even while it's hidden" {
  first = open_sample()
  second = open_tab("/")
  ask_by(first, "file")
  first.hide()
  second.type("Winter minimum", "3 nights")
  second.click("Undo the last change")
  first.show()
  expect not is_asking(first) and money(first) == "€525"
}

test "a year that another tab has just saved isn't taken for the untouched first one" {
  tab = open_tab("/")
  theirs = json.encode(sample_books())
  tab.store(:local, "books", theirs, is_heard: false)
  ask_by(tab, "Make up another year")
  expect tab.stored(:local, "books") == theirs and money(tab) == "€525"
}

test "the question closes when a toast's Undo changes the year" {
  tab = open_sample()
  tab.type("Winter minimum", "3 nights")
  ask_by(tab, "Start over")
  expect is_asking(tab)
  tab.click("Undo")
  expect not is_asking(tab) and money(tab) == "€525"
}

test "a file that was canceled can be chosen again" {
  tab = open_sample()
  tab.click("Data")
  tab.add_file("mine.csv", "text/csv", (header + my_rows()).bytes)
  for answer in ["Cancel", "Replace"] {
    tab.type(css("input[type=file]"), "mine.csv")
    tab.click(answer)
  }

  expect money(tab) == "€260"
}

test "a spreadsheet's dates open just the same, and are downloaded in the standard form" {
  (ada, ben) = each(
    ("7/10/2026", "7/16/2026"),
    ("10/07/26", "16/07/26"),
    ("10.7.2026", "16.7.2026"),
    ("2026-07-10", "16-07-2026"),
  )

  tab = open_rows(my_rows(ada: ada, ben: ben))
  expect money(tab) == "€260"
  expect download_year(tab)[1..3] == my_rows().lines().map(it => Text(it))
}

test "a date that could be either is refused, unless it's the same both ways" {
  tab = open_rows(my_rows(ada: "7/10/2026"))
  expect money(tab) == "€28,720"
    and tab.texts(css("dialog .alert")) == [
      "Nothing was changed. In row 2, its arrival could be 10 July or 7 October, so write it in the form 2026-07-31.",
    ]

  drop_file(tab, (header + my_rows(ada: "7/7/2026")).bytes)
  expect money(tab) == "€0"
  expect download_year(tab)[1].contains("Ada,fern,2026-07-07,")
}

test "a date that isn't real is refused at its row, where a phone shows the error" {
  tab = open_sample()
  tab.resize(360, 740)
  tab.click("Data")
  for (ada, ben, row) in [
    ("7/16/2026", "20/7/2026", 3),
    ("31/6/2026", "2026-07-25", 2),
    ("7/16/25", "2026-07-25", 2),
  ] {
    drop_file(tab, (header + my_rows(ada: ada, ben: ben)).bytes)
    expect tab.has_text(css("dialog .alert"), "In row {row}, its arrival")
    error = tab.bounding_box(css("dialog .alert"))
    expect error.y + error.height < 700.0 and not is_asking(tab) and money(tab) == "€525"
  }
}

test "the focus goes back to where the question or the dialog was opened from" {
  tab = open_sample()
  ask_by(tab, "Start over")
  tab.click("Cancel")
  expect tab.is_focused("Start over")
  tab.click("Start over")
  tab.click("Replace")
  expect tab.is_focused("Data")
}

test "a double click, or a click outside the question, doesn't answer it" {
  tab = open_sample()
  tab.click("Data")
  tab.double_click("Start over")
  tab.point_at(css("[role=alertdialog]"), -200.0, 10.0)
  tab.pointer_down()
  tab.pointer_up()
  expect is_asking(tab) and money(tab) == "€525"
}
