// A year that's small enough for the page tests to work out its figures by hand.
import test_tabs { BrowserTab, css }
import ../rules/books { Books }
import ../rules/inquiries { Inquiry }
import ./page { open_books, select }
import ./sketch { asks, sketch }

// The picture runs from Monday, February 23, to Sunday, March 8. Spring begins on its seventh
// night, when the minimum goes from two nights to three, and prices rise by 20 euros.
const first = 53

// It has three gaps:
// - Fern on Wednesday, February 25, for 80 euros. Moving b to Clover would have closed it.
// - Tern on Friday, February 27, for 125 euros, which an agency left.
// - Hayloft on March 1 and 2, a Sunday and a Monday, for 160 euros each, left by phone.
const rows: [Str] = [
  "AA.bb....cccCC",
  "DDD...........",
  "",
  "",
  "EEEE.XX.......",
  "",
  "",
  "ffffff..ggg...",
]

pub fn sample_books() -> Books {
  refused: List<Inquiry> = [
    asks("Weeks", 2, 9, source: :website, first: first),
    asks("Brief", 6, 8, room_type: :loft, source: :website, first: first),
    asks("Late", 5, 9, room_type: :sea, source: :website, first: first),
  ]

  Books { calendar: sketch(rows, first: first), refused }
}

// Opens another picture of the same fortnight, and selects an inquiry for a garden room.
pub fn open_case(picture: [Str], from: Int, to: Int) -> BrowserTab {
  refused: List<Inquiry> = [asks("Ng", from, to, first: first)]
  tab = open_books(Books { calendar: sketch(picture, first: first), refused })
  select(tab, "Ng")
  tab
}

pub fn open_sample() -> BrowserTab { open_books(sample_books()) }

// Reads a length in pixels from an element's style.
fn pixels(tab: BrowserTab, target: Str, property: Str) -> Int {
  style = tab.attribute(target, "style") else ""
  (_, some(rest)) = style.cut_text("{property}:") else panic("it has no {property}")
  rest.cut('p').0.trim().to_int() else panic("that isn't a whole number of pixels")
}

// Reads back the name of the calendar's row at this height.
pub fn row_at(tab: BrowserTab, y: Int) -> Text { tab.texts(css(".names div"))[y / 27] }

// Reads back a block's row, and its nights as they're counted in the sample's picture.
pub fn drawn(tab: BrowserTab, block: Str) -> Text {
  from = pixels(tab, block, "left") / 28 - first
  "{row_at(tab, pixels(tab, block, "top"))} {from}..{from + pixels(tab, block, "width") / 28}"
}
