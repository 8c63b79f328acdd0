import test_tabs { css, wait }
import ../rules/books { Books }
import ../rules/sketch { sketch }
import ../sample { open_books, open_sample }

with test_tabs

test "the keyboard can find out how a stay was booked" {
  tab = open_sample()
  tab.click("Sea view: €125")
  tab.press_in("Refused inquiries (1)", "end")
  tab.focus(css(".row-link", showing: "X"))
  wait(1s)
  expect tab.is_visible("X, 28 Feb – 2 Mar, booked through an online agency, chose this room")
}

test "whatever a tooltip says is within the keyboard's reach" {
  tab = open_books(Books { calendar: sketch(["AA.xx", "#bbb."]), refused: [] })
  tab.click("Garden double: €160")

  // A tooltip also opens on the focus. The calendar's blocks don't take that, but they have lists.
  expect tab.count(css("[data-tip]:not(button, select, .gap, .stay, .closure)")) == 0
  tab.press_in("Refused inquiries (0)", "end")
  var blocks = 0
  for i in 1..=tab.count(css(".rows > *")) {
    block = css(".rows > :nth-child({i}):is(.stay, .closure)")
    if tab.count(block) == 0 { continue }
    tip = tab.attribute(block, "data-tip") else ""
    expect tab.count(css(".row-link[data-tip='{tip}']")) > 0
    blocks += 1
  }

  expect blocks == 3 + 9
}
