import test_tabs { BrowserTab, css, wait }
import ../sample { drawn, open_case, open_sample, row_at, select }

with test_tabs

// Reads back the rows at which each arrow starts and ends.
fn arrows(tab: BrowserTab) -> List<Text> {
  List.filled_by(tab.count(css(".arrow")), i => {
    shaft = css(".arrow:nth-of-type({i + 1}) .shaft")
    ends = ["y1", "y2"].map(name => tab.attribute(shaft, name)?.to_int() else panic("no {name}"))
    "{row_at(tab, ends[0])} to {row_at(tab, ends[1])}"
  })
}

fn stay(tab: BrowserTab, guest: Str) -> Text { drawn(tab, css(".moving", showing: guest)) }

test "each move is drawn as an arrow, and the preview puts everyone in their new rooms" {
  tab = open_case(["AA...ccc.", "...bbb.dd"], 0, 4)
  expect arrows(tab)
    == ["Clover to Fern", "Fern to Clover", "Clover to Fern", "Garden double to Clover"]
  expect tab.texts(css(".moving")) == ["1 b", "2 c", "3 d"]
  expect drawn(tab, css(".wanted")) == "Garden double 0..4"
  expect stay(tab, "b") == "Clover 3..6"

  // The first arrow starts on b's last night, which is February 28.
  x = tab.attribute(css(".arrow:first-of-type .shaft"), "x1")?.to_int() else 0
  expect x / 28 == 58

  tab.click("After")
  expect drawn(tab, css(".wanted")) == "Clover 0..4"
  expect ["b", "c", "d"].map(guest => stay(tab, guest)) == ["Fern 3..6", "Clover 5..8", "Fern 7..9"]
  expect tab.count(css(".stay")) == 4 and arrows(tab).is_empty()

  tab.click("Before")
  expect stay(tab, "c") == "Fern 5..8"
}

test "a preview recounts the calendar, but doesn't change the books" {
  tab = open_sample()
  select(tab, "Weeks")
  expect tab.is_visible("The year's stranded nights: 4 → 3")
  tab.click("After")
  expect tab.texts(css(".key b")) == ["3,285", "34", "3,229", "3", "19"]
  expect tab.count(css(".gap")) == 2 and tab.texts(css(".amount")) == ["€525"]
  expect tab.count(css(".overview .light")) == 3

  // The preview doesn't carry over to the next selection.
  tab.click("Close details")
  expect tab.count(css(".gap")) == 3
  select(tab, "Weeks")
  expect drawn(tab, css(".wanted")) == "Garden double 2..9"
}

test "the nights that were full are marked, and so are the guests in the way" {
  tab = open_sample()
  select(tab, "Late")
  expect tab.count(css(".full")) == 2 and arrows(tab).is_empty()
  expect drawn(tab, css(".full + .full")) == "Tern 6..7"

  held = open_case(["AA...cc", "..BB..."], 0, 5)
  expect held.texts(css(".holding")) == ["A"] and arrows(held).is_empty()
}

test "filtering out the selected inquiry's rooms ends the selection" {
  tab = open_sample()
  select(tab, "Weeks")
  tab.click("Garden double: €80")
  expect tab.is_visible("Weeks wanted 7 nights")
  tab.click("Sea view: €125")
  tab.click("Remove Garden double")
  expect not tab.is_visible("Weeks wanted 7 nights")
}

test "selecting an inquiry scrolls the calendar to it" {
  tab = open_sample()
  tab.click("Go to October")
  wait(100ms)
  expect not tab.bounding_box(css(".stay", text: "b")).overlaps(tab.bounding_box(css("#tape")))
  select(tab, "Weeks")
  (wanted, tape) = (tab.bounding_box(css(".wanted")), tab.bounding_box(css("#tape")))
  expect tape.x <= wanted.x and wanted.x + wanted.width <= tape.x + tape.width
}
