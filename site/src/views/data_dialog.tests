import test_tabs { BrowserTab, css, open_tab, role }
import ../sample { drawn, open_sample, select }

with test_tabs

const header = "kind,name,room,arrival,nights,source,chose_room\n"

fn money(tab: BrowserTab) -> Text { tab.texts(css(".amount")).join("") }

fn open_file(tab: BrowserTab, contents: [u8]) {
  tab.add_file("year.csv", "text/csv", contents)
  tab.drop_files(css(".drop-zone"), ["year.csv"])
}

test "a file replaces the year, and clears the filters and the selection" {
  tab = open_sample()
  tab.click("Garden double: €80")
  select(tab, "Weeks")
  tab.click("Data")
  rows = "stay,Ito,tern,2026-02-23,2,phone,yes\nstay,Ng,tern,2026-02-26,2,tour,yes\n"
  open_file(tab, (header + rows).bytes)
  expect not tab.is_visible(role(:dialog)) and tab.is_visible("Could they have stayed?")
  expect money(tab) == "€110" and drawn(tab, css(".gap[data-cause=source]")) == "Tern 2..3"
  tab.click("Undo")
  expect money(tab) == "€525"
}

test "a bad file changes nothing, and a good one can follow it" {
  tab = open_sample()
  tab.click("Data")
  open_file(tab, "{header}stay,Ito,attic,2026-02-23,2,phone,no\n".bytes)
  expect tab.has_text(css("dialog .alert"), "In row 2, its room has to be one of fern,")
  open_file(tab, [0xff, 0xfe, 0x00])
  expect tab.has_text(css("dialog .alert"), "isn't UTF-8 text") and money(tab) == "€525"

  // A year with nothing in it is all open for sale.
  open_file(tab, header.bytes)
  expect money(tab) == "€0" and tab.texts(css(".key b")) == ["3,285", "0", "0", "0", "3,285"]
}

test "a downloaded year can be opened again" {
  tab = open_sample()
  tab.click("Data")
  tab.click("Download CSV")
  saved = tab.downloads()[0].body
  tab.click("Make up another year")
  expect money(tab) != "€525"
  tab.click("Data")
  tab.add_file("saved.csv", "text/csv", saved)
  tab.type(css("input[type=file]"), "saved.csv")
  expect money(tab) == "€525" and tab.texts(css(".row-link b")) == ["Weeks", "Brief", "Late"]
}

test "starting over brings back the first year" {
  tab = open_tab("/")
  at_first = money(tab)
  tab.type("Summer minimum", "2 nights")
  expect money(tab) != at_first
  tab.click("Data")
  tab.click("Start over")
  expect money(tab) == at_first
}

test "a file that names no minimums keeps those that are being tried" {
  tab = open_sample()
  tab.type("Winter minimum", "5 nights")
  tab.click("Data")
  rows = "stay,Ito,tern,2026-01-03,2,phone,yes\nstay,Ng,tern,2026-01-08,2,tour,yes\n"
  open_file(tab, (header + rows).bytes)

  // The gap runs from Monday to Wednesday.
  expect tab.value("Winter minimum") == "5" and money(tab) == "€330"
}
