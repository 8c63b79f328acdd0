import test_tabs { css, wait }
import ../rules/books { Books }
import ../testing/page { open_books }
import ../testing/sample { open_sample }
import ../testing/sketch { sketch }

with test_tabs

test "the keyboard can find out how a stay was booked" {
  tab = open_sample()
  tab.click("Sea view: €125")
  tab.press_in("Refused inquiries (1)", "end")
  tab.press("left")
  for _ in 0..20 {
    if not tab.is_focused(css(".row-link", showing: "X")) { tab.press("tab") }
  }

  wait(1s)
  expect tab.is_visible("X, 28 Feb – 2 Mar, booked through an online agency, chose this room")
}

test "whatever a tooltip says is within the keyboard's reach" {
  tab = open_books(Books { calendar: sketch(["AA.xx", "#bbb."]), refused: [] })
  tab.click("Garden double: €160")

  // A tooltip also opens on the focus. The calendar's blocks don't take that, but they have lists.
  expect tab.count(css("[data-tip]:not(button, select, .gap, .stay, .closure)")) == 0
  tab.press_in("Refused inquiries (0)", "end")
  tab.press("left")
  var blocks = 0
  for i in 1..=tab.count(css(".rows > *")) {
    block = css(".rows > :nth-child({i}):is(.stay, .closure)")
    if tab.count(block) == 0 { continue }
    tip = tab.attribute(block, "data-tip") else ""
    expect tab.count(css(".row-link[data-tip='{tip}']")) > 0
    blocks += 1
  }

  expect blocks == 3 + 9
}

test "the stays and closures of the rooms in view are listed by date, and can be searched" {
  tab = open_sample()
  tab.click("Family loft: €320")
  tab.click("Stays")
  tab.type("Find a guest or a room", "hayloft")
  wait(1s)
  expect tab.texts(css("tbody td")) == [
    "Repairs · Hayloft 53 nights from 1 Jan",
    "Closed",
    "",
    "f · Hayloft 6 nights from 23 Feb",
    "Phone",
    "Change nights",
    "g · Hayloft 3 nights from 3 Mar",
    "Phone",
    "Change nights",
    "Repairs · Hayloft 298 nights from 9 Mar",
    "Closed",
    "",
  ]
  tab.type("Find a guest or a room", "fern")
  wait(1s)
  expect tab.count(css(".row-link")) == 0
}

test "a stay in the list scrolls the calendar to its block" {
  tab = open_sample()
  tab.click("Family loft: €320")
  tab.click("Go to October")
  tab.click("Stays")
  wait(100ms)
  block = css(".stay", text: "g")
  expect not tab.bounding_box(block).overlaps(tab.bounding_box(css("#tape")))
  tab.press_in(css(".row-link", showing: "g · Hayloft"), "enter")
  expect tab.bounding_box(block).overlaps(tab.bounding_box(css("#tape")))
}
