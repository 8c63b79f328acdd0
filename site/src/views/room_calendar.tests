import test_tabs { BrowserTab, css, wait }
import ../testing/sample { drawn, open_sample }

with test_tabs

fn counts(tab: BrowserTab) -> List<Text> { tab.texts(css(".key b")) }

test "the key counts every room-night once, and follows the filters" {
  tab = open_sample()
  expect counts(tab) == ["3,285", "27", "3,229", "4", "25"]
  tab.click("Sea view: €125")
  expect counts(tab) == ["1,095", "6", "1,081", "1", "7"]
  tab.click("Friday: €125")
  expect counts(tab) == ["156", "0", "154", "1", "1"]
}

test "stays and gaps are drawn in their rooms, on their nights" {
  tab = open_sample()
  expect drawn(tab, css(".stay", text: "b")) == "Fern 3..5"
  expect drawn(tab, css(".stay", text: "g")) == "Hayloft 8..11"
  expect drawn(tab, css(".gap[data-cause=assignment]")) == "Fern 2..3"
  expect drawn(tab, css(".gap[data-cause=source]")) == "Tern 4..5"
  expect drawn(tab, css(".gap[data-cause=minimum]")) == "Hayloft 6..8"
  expect tab.texts(css(".stay:has(svg)")) == ["A", "C", "D", "E", "X"]
  expect tab.texts(css(".months span"))[1..3]
    == ["February minimum stay 2 nights", "March minimum stay 3 nights"]
}

test "the columns are dated, and the overview has each stay and stranded night in its place" {
  tab = open_sample()
  expect tab.texts(css(".day"))[57..61] == ["Fr 27", "Sa 28", "Su 1", "Mo 2"]
  expect tab.count(css(".overview .sold")) == 9 and tab.count(css(".overview .light")) == 4
  expect tab.count(css(".overview .sold[x='53'][y='7'][width='6']")) == 1
  expect tab.count(css(".overview .light[x='57'][y='4'][data-cause=source]")) == 1
}

test "the charts filter the calendar" {
  tab = open_sample()
  tab.click("Family loft: €320")
  expect tab.texts(css(".room-name")) == ["Hayloft", "Belfry"]
  expect tab.texts(css(".stay")) == ["f", "g"]
  expect drawn(tab, css(".gap")) == "Hayloft 6..8"
  tab.click("Monday: €160")
  expect tab.count(css(".day:not(.left-out)")) == 52
  expect tab.count(css(".loss:not(.left-out)")) == 1
  expect tab.attribute(css(".overview .light"), "x") == "60"
  tab.click("Clear filters")
  tab.click("Online agency: €125")
  expect tab.texts(css(".stay:not(.left-out)")) == ["X"]
}

// Returns the night at the left edge of the calendar.
fn scrolled_to(tab: BrowserTab) -> Int {
  hidden = tab.bounding_box(css("#tape")).x - tab.bounding_box(css(".year")).x
  (hidden / 28.0).round().to_int_clamped(0, 365)
}

test "the calendar opens at the worst month, and is moved by a season, a month or the overview" {
  tab = open_sample()
  wait(100ms)
  expect scrolled_to(tab) == 59
  tab.click("Winter: €205")
  expect scrolled_to(tab) == 31
  tab.click("Go to July")
  expect scrolled_to(tab) == 181

  strip = css(".overview svg")
  tab.point_at(strip, 273.0, 2.0)
  expect scrolled_to(tab) == 181
  tab.pointer_down()
  tab.pointer_up()
  tab.point_at(strip, 5.0, 2.0)
  expect 245 < scrolled_to(tab) < 273
}
