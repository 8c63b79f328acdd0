import test_tabs { BrowserTab, becomes_true, css, open_tab, wait }

with test_tabs

pub const roof_file = """
  closed,Roof,belfry,2026-07-01,31,,
  stay,Ada,hayloft,2026-07-02,4,phone,yes
  stay,Ben,hayloft,2026-07-17,4,phone,yes
  refused,Cy,loft,2026-07-07,7,phone,
  refused,Di,loft,2026-07-06,4,website,
  refused,Eve,loft,2026-07-10,4,agency,
  refused,Flo,loft,2026-07-14,3,phone,
  """

// This strands 380 euros, on 14 and 15 July.
pub const gap_file = """
  stay,Ada,hayloft,2026-07-10,4,phone,no
  stay,Ben,hayloft,2026-07-16,4,phone,yes
  """

pub const no_change = "The best plan changes nothing."
pub const withdrawn = "The plan was withdrawn, because the year or your choices changed."

pub fn drop_file(tab: BrowserTab, rows: Str) {
  tab.click("Data")
  tab.add_file(
    "year.csv",
    "text/csv",
    "kind,name,room,arrival,nights,source,chose_room\n{rows}".bytes,
  )
  tab.drop_files(css(".drop-zone"), ["year.csv"])
}

// Opens a file in a fresh browser, and goes to the Plan tab.
pub fn open_plan(rows: Str) -> BrowserTab {
  tab = open_tab("/")
  drop_file(tab, rows)
  tab.click("Plan")
  tab
}

pub fn progress(tab: BrowserTab) -> Text { tab.texts(css(".progress")).join("") }

pub fn outcome(tab: BrowserTab) -> Text {
  expect becomes_true(10s, () => progress(tab) != "Searching…")
  progress(tab)
}

pub fn search(tab: BrowserTab) -> Text {
  tab.click("Find the best plan")
  outcome(tab)
}

pub fn set_period(tab: BrowserTab, from: Str, to: Str) {
  tab.type("From", from)
  tab.type("To", to)
}

pub fn steps(tab: BrowserTab) -> List<Text> { tab.texts(css(".row-link")) }

test "nothing is searched until it's asked for, and then the steps are listed" {
  tab = open_plan(roof_file)
  expect tab.value("From") == "2026-01-01" and tab.value("To") == "2026-12-31"
  expect tab.is_checked("Also close gaps")
  wait(1s)
  expect progress(tab).starts_with("Only those who arrive") and steps(tab).is_empty()
  expect search(tab) == "The best plan wins €1,550, with 2 bookings and 0 moves."
  expect steps(tab)
    == ["1 Di 6–10 Jul · booked into Hayloft", "2 Eve 10–14 Jul · booked into Hayloft"]
}

test "only those who arrive in the period are moved, and only if gaps are to be closed" {
  tab = open_plan(gap_file)
  set_period(tab, "2026-07-10", "2026-07-10")
  expect search(tab) == "The best plan wins €0, with 0 bookings and 1 move."
  expect steps(tab) == ["1 Ada 10–14 Jul · Hayloft → Belfry"]
  set_period(tab, "2026-07-11", "2026-12-31")
  expect search(tab) == no_change and steps(tab).is_empty()
  set_period(tab, "2026-01-01", "2026-12-31")
  tab.click("Also close gaps")
  expect search(tab) == no_change
}

test "a bad period gets a message and no plan" {
  set_time_limit(120s)
  (from, to, message) = each(
    ("2026-07-08", "2026-07-07", "“From” can't be after “To”."),
    ("", "2026-07-07", "Give a date for both “From” and “To”."),
    ("2026-07-08", "", "Give a date for both “From” and “To”."),
    ("2025-12-31", "2026-07-07", "Both dates have to be in 2026."),
    ("2026-07-08", "2027-01-01", "Both dates have to be in 2026."),
  )

  tab = open_plan(roof_file)
  _ = search(tab)
  set_period(tab, from, to)
  expect search(tab) == message and steps(tab).is_empty()
}

test "a date that's half rubbed out is missing" {
  tab = open_plan(roof_file)
  _ = search(tab)
  tab.press_in("From", "backspace")
  expect progress(tab) == "Give a date for both “From” and “To”." and steps(tab).is_empty()
}

test "a change withdraws the plan, and taking it back doesn't bring the plan back" {
  set_time_limit(120s)
  tab = open_plan(roof_file)
  is_searching = each(false, true)
  tab.click("Find the best plan")
  if not is_searching { expect outcome(tab).contains("€1,550") }
  match each("date", "box", "minimum", "undo") {
    "date" => for day in ["2026-12-30", "2026-12-31"] { tab.type("To", day) }
    "box" => for _ in 0..2 { tab.click("Also close gaps") }
    "minimum" => for nights in ["3 nights", "2 nights"] { tab.type("Winter minimum", nights) }
    else => for button in ["Undo the last change", "Redo"] { tab.click(button) }
  }

  wait(1s)
  expect progress(tab) == withdrawn and steps(tab).is_empty()
}
