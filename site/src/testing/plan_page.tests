// The steps that page tests take in the Plan tab.
import test_tabs { BrowserTab, becomes_true, css }

pub const no_change = "The best plan changes nothing."
pub const withdrawn = "The plan was withdrawn, because the year or your choices changed."

pub fn progress(tab: BrowserTab) -> Text { tab.texts(css(".progress")).join("") }

// Waits for the search to end, and returns what the tab then says.
pub fn outcome(tab: BrowserTab) -> Text {
  expect becomes_true(10s, () => progress(tab) != "Searching…")
  progress(tab)
}

pub fn search(tab: BrowserTab) -> Text {
  tab.click("Find the best plan")
  outcome(tab)
}

pub fn set_period(tab: BrowserTab, from: Str, to: Str) {
  tab.type("From", from)
  tab.type("To", to)
}
