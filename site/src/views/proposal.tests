import test_tabs { BrowserTab, css, open_tab, wait }
import ../rules/books { Books }
import ../testing/files { week_file }
import ../testing/page { money, open_books, open_rows, select }
import ../testing/plan_page { search }
import ../testing/sample { drawn, open_case, open_sample, row_at }
import ../testing/sketch { asks, sketch }

with test_tabs

// Reads back the rows at which each arrow starts and ends.
fn arrows(tab: BrowserTab) -> List<Text> {
  List.filled_by(tab.count(css(".arrow")), i => {
    shaft = css(".arrow:nth-of-type({i + 1}) .shaft")
    ends = ["y1", "y2"].map(name => tab.attribute(shaft, name)?.to_int() else panic("no {name}"))
    "{row_at(tab, ends[0])} to {row_at(tab, ends[1])}"
  })
}

fn stay(tab: BrowserTab, guest: Str) -> Text { drawn(tab, css(".moving", showing: guest)) }

test "each move is drawn as an arrow, and the preview puts everyone in their new rooms" {
  tab = open_case(["AA...ccc.", "...bbb.dd"], 0, 4)
  expect arrows(tab)
    == ["Clover to Fern", "Fern to Clover", "Clover to Fern", "Garden double to Clover"]
  expect tab.texts(css(".moving")) == ["1 b", "2 c", "3 d"]
  expect drawn(tab, css(".wanted")) == "Garden double 0..4"
  expect stay(tab, "b") == "Clover 3..6"

  // The first arrow starts on b's last night, which is February 28.
  x = tab.attribute(css(".arrow:first-of-type .shaft"), "x1")?.to_int() else 0
  expect x / 28 == 58

  tab.click("After")
  expect drawn(tab, css(".wanted")) == "Clover 0..4"
  expect ["b", "c", "d"].map(guest => stay(tab, guest)) == ["Fern 3..6", "Clover 5..8", "Fern 7..9"]
  expect tab.count(css(".stay")) == 4 and arrows(tab).is_empty()

  tab.click("Before")
  expect stay(tab, "c") == "Fern 5..8"
}

test "a preview recounts the calendar, but doesn't change the books" {
  tab = open_sample()
  select(tab, "Weeks")
  expect tab.is_visible("The year's stranded nights: 4 → 3")
  tab.click("After")
  expect tab.texts(css(".key b")) == ["3,285", "34", "3,229", "3", "19"]
  expect tab.count(css(".gap")) == 2 and money(tab) == "€525"
  expect tab.count(css(".overview .light")) == 3

  // The preview doesn't carry over to the next selection.
  tab.click("Close details")
  expect tab.count(css(".gap")) == 3
  select(tab, "Weeks")
  expect drawn(tab, css(".wanted")) == "Garden double 2..9"
}

test "the nights that were full are marked, and so are the guests in the way" {
  tab = open_sample()
  select(tab, "Late")
  expect tab.count(css(".full")) == 2 and arrows(tab).is_empty()
  expect drawn(tab, css(".full + .full")) == "Tern 6..7"

  held = open_case(["AA...cc", "..BB..."], 0, 5)
  expect held.texts(css(".holding")) == ["A"] and arrows(held).is_empty()
}

test "filtering out the selected inquiry's rooms ends the selection" {
  tab = open_sample()
  select(tab, "Weeks")
  tab.click("Garden double: €80")
  expect tab.is_visible("Weeks wanted 7 nights")
  tab.click("Sea view: €125")
  tab.click("Remove Garden double")
  expect not tab.is_visible("Weeks wanted 7 nights")
}

test "selecting an inquiry scrolls the calendar to it" {
  tab = open_sample()
  tab.click("Go to October")
  wait(100ms)
  expect not tab.bounding_box(css(".stay", text: "b")).overlaps(tab.bounding_box(css("#tape")))
  select(tab, "Weeks")
  (wanted, tape) = (tab.bounding_box(css(".wanted")), tab.bounding_box(css("#tape")))
  expect tape.x <= wanted.x and wanted.x + wanted.width <= tape.x + tape.width
}

// The only plan that books all three moves b, and leaves the gap in Tern as it is.
fn open_planned() -> BrowserTab {
  calendar = sketch(["A..bb...", ".....CCC", "#.....##", "", "DD.EE"], first: 53)
  refused = [asks("Ng", 1, 8, first: 53), asks("Oz", 0, 3, first: 53), asks("Pi", 1, 6, first: 53)]
  tab = open_books(Books { calendar, refused })
  tab.click("Plan")
  expect search(tab).ends_with("with 3 bookings and 1 move.")
  tab
}

fn bookings(tab: BrowserTab) -> List<Int> {
  ["Oz", "Ng", "Pi"].map(guest => {
    box = tab.bounding_box(css(".wanted", showing: guest))
    (box.y - tab.bounding_box(css(".rows")).y).to_int_clamped(0, 999) / 27
  })
}

test "a plan's bookings wait clear of each other, and its preview has everyone in their rooms" {
  tab = open_planned()
  expect tab.texts(css(".wanted")) == ["1 Oz", "2 Ng", "3 Pi"]
    and tab.texts(css(".moving")) == ["4 b"]
  expect bookings(tab) == [0, 1, 2] and stay(tab, "b") == "Fern 3..5"
  expect arrows(tab) == ["Garden double to Clover", " to Fern", " to Heather", "Fern to Clover"]
  tab.click("After")
  expect ["Oz", "Ng", "Pi"].map(guest => drawn(tab, css(".wanted", showing: guest)))
    == ["Clover 0..3", "Fern 1..8", "Heather 1..6"]
  expect stay(tab, "b") == "Clover 3..5" and arrows(tab).is_empty()
  expect tab.count(css(".gap")) == 1
}

test "selecting an inquiry, a gap or a stay puts the plan's drawing away until it's returned to" {
  set_time_limit(120s)
  tab = open_planned()
  (list, row) = each(("Refused inquiries", "Oz"), ("Gaps", "Tern"), ("Stays", "A · Fern"))
  tab.click(css("[role=tab]", showing: list))
  expect tab.count(css(".arrow")) == 4
  select(tab, row)
  expect tab.count(css(".wanted .step")) == 0 and not tab.is_visible("Keep this plan")
  tab.click("Plan")
  expect tab.count(css(".arrow")) == 4 and tab.is_visible("Keep this plan")
}

test "a plan is drawn in rooms that are filtered out, and a gap there can be selected" {
  tab = open_planned()
  tab.click("Family loft: €0")
  expect tab.count(css(".room-name")) == 9 and tab.count(css(".arrow")) == 4
  tab.click("Gap in Tern on 25 Feb")
  expect tab.count(css(".room-name")) == 5 and tab.count(css(".arrow")) == 0
  expect drawn(tab, css(".gap.selected")) == "Tern 2..3"
  tab.click("Show the plan")
  expect tab.count(css(".room-name")) == 9 and not tab.is_visible("Show the plan")
}

test "picking a step takes the calendar to it, and marks it" {
  tab = open_planned()
  tab.click("After")
  tab.click("Go to October")
  wait(100ms)
  tape = css("#tape")
  expect not tab.bounding_box(css(".moving")).overlaps(tab.bounding_box(tape))
  select(tab, "Fern → Clover")
  expect tab.bounding_box(css(".moving")).overlaps(tab.bounding_box(tape))
  expect tab.texts(css(".picked")) == ["4 b"] and stay(tab, "b") == "Clover 3..5"
}

test "all of the first year's steps are drawn, with their whole numbers" {
  set_time_limit(120s)
  tab = open_tab("/")
  tab.click("Plan")
  _ = search(tab)
  numbers = tab.texts(css(".block .step")).filter_map(text => text.to_int())
  expect numbers.sorted() == List.filled_by(126, i => i + 1) and tab.count(css(".arrow")) == 126
  expect not tab.overflows_horizontally(css(".block .step", text: "126"))
}

test "Escape puts a plan's drawing away, but leaves its list" {
  tab = open_rows(week_file, list: "Plan")
  expect search(tab) == "The best plan wins €1,360, with 1 booking and 1 move."
  both: List<Text> = ["Family loft to Hayloft", "Hayloft to Belfry"]
  expect arrows(tab) == both
  tab.press("escape")
  expect arrows(tab).is_empty() and tab.texts(css(".row-link b")) == ["Di", "Ben"]
  tab.click("Show the plan")
  expect arrows(tab) == both
}

test "picking a stay leaves an inquiry and its preview on show" {
  tab = open_rows(week_file)
  select(tab, "Di")
  for button in ["After", "Stays"] { tab.click(button) }

  select(tab, "Cy")
  expect tab.is_visible("Di wanted 7 nights") and tab.texts(css("#calendar h2")) == ["Preview"]
}

test "unlike a plan, an inquiry's shuffle follows the filters and doesn't number its booking" {
  tab = open_rows(week_file)
  tab.click("Family loft: €410")
  select(tab, "Di")
  expect tab.texts(css(".room-name")) == ["Hayloft", "Belfry"]
  expect tab.texts(css(".wanted")) == ["Di"] and tab.texts(css(".moving")) == ["1 Ben"]
  expect arrows(tab) == ["Hayloft to Belfry", "Family loft to Hayloft"]
}
