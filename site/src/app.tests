import test_tabs { css, open_tab, role }
import ./rules/books { Books }
import ./testing/files { week_file }
import ./testing/page { money, open_books, open_rows, select }
import ./testing/plan_page { search }
import ./testing/sample { open_sample }
import ./testing/sketch { sketch }

with test_tabs

test "the headline gives the money, and splits it by cause" {
  tab = open_sample()
  expect money(tab) == "€525"
  expect tab.is_visible("stranded at list prices, on 4 nights in 3 gaps too short to sell")
  expect tab.texts(css(".cause strong")) == ["€320", "€125", "€80"]
  expect tab.texts(css(".cause small")) == ["2 nights", "1 night", "1 night"]

  // Minimum stays have 320 of the 525 euros.
  share = tab.attribute(css(".cause[data-cause=minimum] .share span"), "style") else ""
  expect share.contains("60.9")
}

test "each chart splits the same money" {
  tab = open_sample()
  expect tab.texts(css("[data-chart=season] .value")) == ["€205", "€320", "€0", "€0"]
  expect tab.texts(css("[data-chart=weekday] .value"))
    == ["€160", "€0", "€80", "€0", "€125", "€0", "€160"]
  expect tab.texts(css("[data-chart=room_type] .value")) == ["€80", "€125", "€320"]
  expect tab.texts(css("[data-chart=source] .value")) == ["€400", "€0", "€125", "€0"]

  // Winter's 125 euros from sources are drawn against spring's 320.
  part = tab.attribute(css("[aria-label^=Winter] [data-cause=source]"), "style") else ""
  expect part.contains("39.1")
}

test "picking bars narrows the money, and picks can be taken back" {
  tab = open_sample()
  tab.click("Winter: €205")
  expect money(tab) == "€205"
  expect tab.texts(css(".cause strong")) == ["€0", "€125", "€80"]
  tab.click("Phone: €80")
  expect money(tab) == "€80"
  tab.click("Online agency: €125")
  expect money(tab) == "€205"
  tab.click("Remove Winter")
  tab.click("Monday: €160")
  expect tab.is_visible("stranded at list prices, on 1 night in 1 gap too short to sell")
  tab.click("Clear filters")
  tab.click(css(".cause[data-cause=source]"))
  expect money(tab) == "€125"
  tab.click(css(".cause[data-cause=source]"))
  expect money(tab) == "€525"
}

test "a gap between two closures gets a bar of its own" {
  tab = open_books(Books { calendar: sketch(["#.#"]), refused: [] })
  tab.click("No booking: €80")
  expect money(tab) == "€80"
}

test "Escape closes the explanation first, and then the selection" {
  tab = open_sample()
  select(tab, "Weeks")
  tab.click("How it works")
  expect tab.is_visible(role(:dialog))
  tab.press("escape")
  expect not tab.is_visible(role(:dialog)) and tab.is_visible("Weeks wanted 7 nights")
  tab.press("escape")
  expect not tab.is_visible("Weeks wanted 7 nights")
}

test "the page fits a phone, with a shuffle on show" {
  tab = open_tab("/")
  tab.resize(360, 740)
  tab.click("Show the biggest missed booking")
  expect not tab.overflows_horizontally(css("html"))
  expect not tab.overflows_horizontally(css(".list-table"))
  tab.click(css("[role=tab]", showing: "Gaps"))
  expect not tab.overflows_horizontally(css(".list-table"))
}

test "the page fits a phone, with a plan on show" {
  tab = open_tab("/")
  tab.resize(360, 740)
  expect not tab.overflows_horizontally(css("[role=tablist]"))
  tab.click("Plan")
  _ = search(tab)
  expect not tab.overflows_horizontally(css("html"))
  expect not tab.overflows_horizontally(css(".list-table"))
}

test "nothing breaks under random use that begins with a plan" {
  set_time_limit(120s)
  tab = open_sample()
  tab.click("Plan")
  _ = search(tab)
  tab.run_random_steps(80)
}

test "nothing breaks under random use" {
  set_time_limit(120s)
  open_sample().run_random_steps(150)
}

test "the README's example runs as it's shown" {
  tab = open_rows(week_file)
  expect money(tab) == "€410" and tab.texts(css(".cause strong")) == ["€0", "€0", "€410"]
  expect tab.is_visible("stranded at list prices, on 2 nights in 1 gap too short to sell")
  expect tab.texts(css("tbody td:not(:first-child)")) == ["€1,360", "Shuffle fits"]
  select(tab, "Di")
  expect tab.texts(css(".moves li")) == ["1 Ben Hayloft → Belfry 12–16 Jul"]
  tab.click("Book Di in")
  expect money(tab) == "€0"
  tab.click("Undo")
  tab.click("Plan")
  expect search(tab) == "The best plan wins €1,360, with 1 booking and 1 move."
}
