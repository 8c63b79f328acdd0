// The steps that page tests share, and the ways in which they read the page back.
import json
import test_tabs { BrowserTab, css, open_blank_tab, open_tab }
import ../rules/books { Books }
import ./files { header }

// Opens a fresh browser in which these books were saved.
pub fn open_books(books: Books) -> BrowserTab {
  tab = open_blank_tab()
  tab.store(:local, "books", json.encode(books))
  tab.visit("/")
  tab
}

// Opens a file of these rows in a fresh browser, and then goes to `list`, if that's given.
pub fn open_rows(rows: Str, list: Str? = none) -> BrowserTab {
  tab = open_tab("/")
  offer_rows(tab, rows)
  if list is some(label) { tab.click(label) }
  tab
}

// Drops a file of these rows on the Data dialog, and leaves any question unanswered.
pub fn offer_rows(tab: BrowserTab, rows: Str) {
  tab.click("Data")
  drop_file(tab, (header + rows).bytes)
}

// The Data dialog has to be open.
pub fn drop_file(tab: BrowserTab, contents: [u8]) {
  tab.add_file("year.csv", "text/csv", contents)
  tab.drop_files(css(".drop-zone"), ["year.csv"])
}

// Returns the lines of the latest download, from its header on.
pub fn last_download(tab: BrowserTab) -> List<Text> {
  text = tab.downloads().last()?.body.utf8_lossy() else panic("nothing was downloaded")
  (text.strip_prefix("\u{feff}") else panic("Excel needs the mark")).lines().map(it => Text(it))
}

pub fn download_year(tab: BrowserTab) -> List<Text> {
  for button in ["Data", "Download CSV", "Close"] { tab.click(button) }

  last_download(tab)
}

// The stranded money in the headline.
pub fn money(tab: BrowserTab) -> Text { tab.texts(css(".amount")).join("") }

// What the details say of whatever is selected.
pub fn verdict(tab: BrowserTab) -> Text { tab.texts(css(".verdict")).join("") }

pub fn says(tab: BrowserTab, message: Str) -> Bool { tab.has_text(css("body"), message) }

// Picks the row that shows this name, in the list that's open.
pub fn select(tab: BrowserTab, name: Str) { tab.click(css(".row-link", showing: name)) }

// `stay` is a guest's name, and as much of the room and the arrival as it takes.
pub fn nights_button(stay: Str) -> Text { css("[aria-label^='Change nights for {stay}']") }

pub fn answer_nights(tab: BrowserTab, nights: Str) {
  tab.type("Nights", nights)
  tab.click("Save")
}

// The Stays tab has to be open.
pub fn change_nights(tab: BrowserTab, stay: Str, nights: Str) {
  tab.click(nights_button(stay))
  answer_nights(tab, nights)
}
