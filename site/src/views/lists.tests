import test_tabs { css, wait }
import ../sample { open_sample }

with test_tabs

test "the keyboard can find out how a stay was booked" {
  tab = open_sample()
  tab.click("Sea view: €125")
  tab.press_in("Refused inquiries (1)", "end")
  tab.focus(css(".row-link", showing: "X"))
  wait(1s)
  expect tab.is_visible("X, 28 Feb – 2 Mar, booked through an online agency, chose this room")
}
