import test_tabs { css }
import ../testing/page { money, select }
import ../testing/sample { open_sample }

with test_tabs

test "a gentler minimum frees its gaps, and lets a short inquiry in" {
  tab = open_sample()
  select(tab, "Brief")
  tab.type("Spring minimum", "2 nights")
  expect money(tab) == "€205"
  expect tab.is_visible("Hayloft is free, without moving anyone.")
  expect tab.texts(css(".months span"))[2] == "March minimum stay 2 nights"
  tab.click("Undo")
  expect tab.value("Spring minimum") == "3" and money(tab) == "€525"
  tab.click("Redo")
  expect tab.value("Spring minimum") == "2" and money(tab) == "€205"
}

test "a stricter minimum strands more" {
  tab = open_sample()

  // Hayloft's last three nights go too. They're a Friday, a Saturday and a Sunday.
  tab.type("Spring minimum", "4 nights")
  expect money(tab) == "€{(525 + 175 + 175 + 160).with_commas()}"
}

test "a selected gap that the new minimum frees is no longer shown" {
  tab = open_sample()
  tab.click("Gap in Fern on 25 Feb")
  tab.click("After")
  tab.type("Winter minimum", "1 night")
  expect tab.is_visible("Could they have stayed?") and tab.is_visible("Room calendar")
}

test "a shuffle is previewed and kept under the minimums that are being tried" {
  tab = open_sample()
  tab.type("Spring minimum", "4 nights")
  button = each("Book Weeks in", "Make the swap")
  if button == "Make the swap" { tab.click("Gap in Fern on 25 Feb") } else { select(tab, "Weeks") }
  expect tab.is_visible("The year's stranded nights: 7 → 6")
  tab.click("After")
  previewed = tab.texts(css(".key b"))
  tab.click(button)
  tab.reload()

  // Of the 1,035 euros that this minimum strands, only Fern's 80 are freed.
  expect tab.value("Spring minimum") == "4" and money(tab) == "€955"
  expect tab.texts(css(".key b")) == previewed
}

test "a gap and an inquiry are explained by the minimum that's being tried" {
  tab = open_sample()
  tab.type("Spring minimum", "5 nights")
  select(tab, "Brief")
  expect tab.has_text(css(".verdict"), "The minimum stay was 5 nights")
  tab.click("Gap in Hayloft on 1 Mar")
  expect tab.has_text(css(".verdict"), "too short for the 5-night minimum")
}

test "Undo doesn't bring back a selection in rooms that have since been filtered out" {
  tab = open_sample()
  tab.click("Gap in Fern on 25 Feb")
  tab.type("Winter minimum", "1 night")
  tab.click("Family loft: €320")
  tab.click("Undo the last change")
  expect tab.is_visible("Could they have stayed?") and not tab.is_visible("Make the swap")
}
