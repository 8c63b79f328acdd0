import test_tabs { BrowserTab, css, open_tab, role, wait }
import ../testing/files { pair_file, week_file }
import ../testing/page {
  answer_nights, change_nights, download_year, money, nights_button, open_rows,
}

with test_tabs

fn is_asking(tab: BrowserTab) -> Bool { tab.is_visible(role(:dialog)) }

fn message(tab: BrowserTab) -> Text { tab.texts(css("dialog [role=alert]")).join("") }

fn sold(tab: BrowserTab) -> Text { tab.texts(css(".key b"))[1] }

fn listed(tab: BrowserTab) -> List<Text> { tab.texts(css(".row-link > small")) }

test "another night for Sato closes a gap, as one step of Undo that outlasts a reload" {
  set_time_limit(120s)
  tab = open_tab("/")
  tab.click("Stays")
  tab.type("Find a guest or a room", "sato")
  wait(1s)
  tab.click(nights_button("Sato, Curlew, 7 Jul"))
  expect tab.value("Nights") == "5" and tab.is_visible("Sato has Curlew for 7–12 Jul.")
  answer_nights(tab, "6")
  expect money(tab) == "€28,560" and sold(tab) == "1,824" and not is_asking(tab)
  expect tab.is_visible("stranded at list prices, on 215 nights in 145 gaps too short to sell")
  expect tab.is_visible("Sato now stays 6 nights.")
  tab.click("Undo the last change")
  expect money(tab) == "€28,720" and tab.is_disabled("Undo the last change")
  tab.click("Redo")
  expect money(tab) == "€28,560"
  tab.reload()
  expect money(tab) == "€28,560"
}

test "a longer stay keeps its place in the order of booking, and the gap gets its new cause" {
  tab = open_rows(pair_file, list: "Stays")
  expect tab.texts(css(".cause strong")) == ["€380", "€0", "€0"]
  before = download_year(tab)
  change_nights(tab, "Ada", "5")
  expect money(tab) == "€190" and tab.texts(css(".cause strong")) == ["€0", "€190", "€0"]
  expect tab.is_visible("Online agency: €190")
  after = download_year(tab)
  expect after[1] == "stay,Ada,hayloft,2026-07-10,5,phone,yes" and after[2..] == before[2..]
}

test "a stay may become shorter than its minimum" {
  tab = open_rows(pair_file, list: "Stays")
  change_nights(tab, "Ada", "3")
  expect money(tab) == "€570" and tab.texts(css(".extent span")) == ["3 nights"]
  change_nights(tab, "Ada", "2")
  expect money(tab) == "€0" and sold(tab) == "6"
  tab.click("Undo the last change")
  expect money(tab) == "€570"
}

test "a bad number gets a message, and neither the same number nor a cancel is a step of Undo" {
  tab = open_rows("stay,Gus,fern,2026-12-29,2,phone,no", list: "Stays")
  saved = tab.stored(:local, "books")
  tab.click(nights_button("Gus"))
  for typed in ["", "0", "-1", "2.5", "two", "1e0"] {
    answer_nights(tab, typed)
    expect message(tab) == "Give a whole number of nights, from 1 up."
  }

  answer_nights(tab, "4")
  expect message(tab) == "The last night can't be after 31 December."
  expect tab.stored(:local, "books") == saved
  answer_nights(tab, "3")
  expect sold(tab) == "3"
  change_nights(tab, "Gus", "3")
  expect not is_asking(tab)
  tab.click("Undo the last change")
  expect listed(tab) == ["2 nights from 29 Dec"]

  for way in ["escape", "Cancel", "the same"] {
    tab.click(nights_button("Gus"))
    expect tab.value("Nights") == "2" and message(tab) == ""
    tab.type("Nights", "1")
    match way {
      "escape" => tab.press("escape")
      "Cancel" => tab.click("Cancel")
      else => answer_nights(tab, " 2 ")
    }

    expect not is_asking(tab) and tab.stored(:local, "books") == saved
    expect not tab.is_disabled("Redo")
  }
}

test "a stay can't grow into the next stay or a closure, and is told how much fits" {
  tab = open_rows("{pair_file}\nclosed,Roof,hayloft,2026-07-21,2,,", list: "Stays")
  saved = tab.stored(:local, "books")
  change_nights(tab, "Ben", "6")
  expect message(tab)
    == "Hayloft is sold or closed on 21 Jul, so this stay can have at most 5 nights."
  tab.click("Cancel")
  change_nights(tab, "Ada", "7")
  expect message(tab)
    == "Hayloft is sold or closed on 16 Jul, so this stay can have at most 6 nights."
  expect tab.stored(:local, "books") == saved
  answer_nights(tab, "6")
  expect listed(tab) == ["6 nights from 10 Jul", "4 nights from 16 Jul", "2 nights from 21 Jul"]
}

test "the stay that's changed is the one in the row, whatever the names, order and filters" {
  rows = ["fern,2026-03-02", "tern,2026-09-07", "tern,2026-05-04"]
  tab = open_rows(rows.map(it => "stay,Ito,{it},3,phone,no").join("\n"), list: "Stays")
  tab.click("Sea view: €0")
  change_nights(tab, "Ito, Tern, 4 May", "8")
  expect download_year(tab)[1..4].map(row => Text(row.split(',').list()[4])) == ["3", "3", "8"]
}

test "the question closes when another tab changes the year" {
  first = open_rows(pair_file, list: "Stays")
  second = open_tab("/")
  first.click(nights_button("Ada"))
  first.type("Nights", "5")
  expect is_asking(first)
  second.type("Summer minimum", "2 nights")
  expect not is_asking(first) and listed(first)[0] == "4 nights from 10 Jul"
  expect first.is_visible("The year has just changed, so the nights weren't saved.")
  expect money(first) == "€0" and money(second) == "€0"
}

test "the question closes when a toast's Undo changes the year" {
  tab = open_rows(pair_file, list: "Stays")
  change_nights(tab, "Ada", "3")
  expect not tab.is_visible("The year has just changed, so the nights weren't saved.")
  tab.click(nights_button("Ben"))
  tab.type("Nights", "5")
  tab.click("Undo")
  expect not is_asking(tab) and listed(tab) == ["4 nights from 10 Jul", "4 nights from 16 Jul"]
}

test "nights aren't saved over work that this tab hasn't yet heard of" {
  tab = open_rows(pair_file, list: "Stays")
  tab.click(nights_button("Ada"))
  theirs = (tab.stored(:local, "books") else "").replace(`"summer":4`, `"summer":2`)
  tab.store(:local, "books", theirs, is_heard: false)
  answer_nights(tab, "5")
  expect tab.stored(:local, "books") == theirs and not is_asking(tab)
  expect tab.is_visible("Another tab has just changed the books, so nothing was done here.")
}

test "the keyboard can change the nights, and gets its place in the list back" {
  tab = open_rows(pair_file, list: "Stays")
  tab.press_in(css(".row-link", showing: "Ada"), "tab")
  tab.press("enter")
  expect tab.is_focused("Nights")

  // The old number is selected, so this takes its place.
  tab.press("5")
  tab.press("enter")
  expect listed(tab)[0] == "5 nights from 10 Jul" and tab.is_focused(nights_button("Ada"))
  tab.press("enter")
  tab.press("escape")
  expect not is_asking(tab) and tab.is_focused(nights_button("Ada"))
}

test "a phone has room for the button, the question and its message" {
  tab = open_rows(pair_file, list: "Stays")
  tab.resize(360, 740)
  expect not tab.overflows_horizontally(css("html"))
  expect not tab.overflows_horizontally(css(".list-table"))
  change_nights(tab, "Ada", "7")
  box = tab.bounding_box(role(:dialog))
  expect box.x >= 0.0
    and box.x + box.width <= 360.0
    and box.y >= 0.0
    and box.y + box.height <= 740.0
  answer_nights(tab, "5")
  expect money(tab) == "€190"
}

test "a click outside closes the question, with no message and no change" {
  tab = open_rows(week_file)
  tab.reload()
  tab.click("Stays")
  tab.click(nights_button("Ada"))
  tab.type("Nights", "5")
  tab.point_at(role(:dialog), -100.0, 10.0)
  tab.pointer_down()
  tab.pointer_up()
  expect not is_asking(tab) and tab.count(css(".toast")) == 0
  expect money(tab) == "€410" and tab.is_disabled("Undo the last change")
}
