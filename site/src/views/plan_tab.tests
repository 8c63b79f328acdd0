import test_tabs { BrowserTab, css, wait }
import ../testing/files { gap_file, roof_file }
import ../testing/page { open_rows }
import ../testing/plan_page { no_change, outcome, progress, search, set_period, withdrawn }

with test_tabs

fn steps(tab: BrowserTab) -> List<Text> { tab.texts(css(".row-link")) }

test "nothing is searched until it's asked for, and then the steps are listed" {
  tab = open_rows(roof_file, list: "Plan")
  expect tab.value("From") == "2026-01-01" and tab.value("To") == "2026-12-31"
  expect tab.is_checked("Also close gaps")
  wait(1s)
  expect progress(tab).starts_with("Only those who arrive") and steps(tab).is_empty()
  expect search(tab) == "The best plan wins €1,550, with 2 bookings and 0 moves."
  expect steps(tab)
    == ["1 Di 6–10 Jul · booked into Hayloft", "2 Eve 10–14 Jul · booked into Hayloft"]
}

test "only those who arrive in the period are moved, and only if gaps are to be closed" {
  tab = open_rows(gap_file, list: "Plan")
  set_period(tab, "2026-07-10", "2026-07-10")
  expect search(tab) == "The best plan wins €0, with 0 bookings and 1 move."
  expect steps(tab) == ["1 Ada 10–14 Jul · Hayloft → Belfry"]
  set_period(tab, "2026-07-11", "2026-12-31")
  expect search(tab) == no_change and steps(tab).is_empty()
  set_period(tab, "2026-01-01", "2026-12-31")
  tab.click("Also close gaps")
  expect search(tab) == no_change
}

test "a bad period gets a message and no plan" {
  set_time_limit(120s)
  (from, to, message) = each(
    ("2026-07-08", "2026-07-07", "“From” can't be after “To”."),
    ("", "2026-07-07", "Give a date for both “From” and “To”."),
    ("2026-07-08", "", "Give a date for both “From” and “To”."),
    ("2025-12-31", "2026-07-07", "Both dates have to be in 2026."),
    ("2026-07-08", "2027-01-01", "Both dates have to be in 2026."),
  )

  tab = open_rows(roof_file, list: "Plan")
  _ = search(tab)
  set_period(tab, from, to)
  expect search(tab) == message and steps(tab).is_empty()
}

test "a date that's half rubbed out is missing" {
  tab = open_rows(roof_file, list: "Plan")
  _ = search(tab)
  tab.press_in("From", "backspace")
  expect progress(tab) == "Give a date for both “From” and “To”." and steps(tab).is_empty()
}

test "a change withdraws the plan, and taking it back doesn't bring the plan back" {
  set_time_limit(120s)
  tab = open_rows(roof_file, list: "Plan")
  is_searching = each(false, true)
  tab.click("Find the best plan")
  if not is_searching { expect outcome(tab).contains("€1,550") }
  match each("date", "box", "minimum", "undo") {
    "date" => for day in ["2026-12-30", "2026-12-31"] { tab.type("To", day) }
    "box" => for _ in 0..2 { tab.click("Also close gaps") }
    "minimum" => for nights in ["3 nights", "2 nights"] { tab.type("Winter minimum", nights) }
    else => for button in ["Undo the last change", "Redo"] { tab.click(button) }
  }

  wait(1s)
  expect progress(tab) == withdrawn and steps(tab).is_empty()
}
