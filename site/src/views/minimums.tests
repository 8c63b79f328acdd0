import test_tabs { css }
import ../sample { open_sample, select }

with test_tabs

test "a gentler minimum frees its gaps, and lets a short inquiry in" {
  tab = open_sample()
  select(tab, "Brief")
  tab.type("Spring minimum", "2 nights")
  expect tab.texts(css(".amount")) == ["€205"]
  expect tab.is_visible("Hayloft is free, without moving anyone.")
  expect tab.texts(css(".months span"))[2] == "March minimum stay 2 nights"
  tab.click("Undo")
  expect tab.value("Spring minimum") == "3" and tab.texts(css(".amount")) == ["€525"]
}

test "a stricter minimum strands more" {
  tab = open_sample()

  // Hayloft's last three nights go too. They're a Friday, a Saturday and a Sunday.
  tab.type("Spring minimum", "4 nights")
  expect tab.texts(css(".amount")) == ["€{(525 + 175 + 175 + 160).with_commas()}"]
}

test "a selected gap that the new minimum frees is no longer shown" {
  tab = open_sample()
  tab.click("Gap in Fern on 25 Feb")
  tab.click("After")
  tab.type("Winter minimum", "1 night")
  expect tab.is_visible("Could they have stayed?") and tab.is_visible("Room calendar")
}
