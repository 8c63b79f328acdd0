// Writes the stays, closures, refused inquiries and minimum stays as CSV, and reads them back.
import csv
import ./arrivals { Arrival, Settled }
import ./books { Books }
import ./calendar { Calendar, Closure, Stay }
import ./dates { Season, Span }
import ./house { Minimum, Minimums, Room, RoomType, Source, longest_minimum }
import ./inquiries { Inquiry }

const columns: List<Text> = ["kind", "name", "room", "arrival", "nights", "source", "chose_room"]

// Every inquiry is searched again after each change, so many more than this would stall the page.
// In a year that's packed with overlapping stays, even this many do.
const most_refusals = 1000

// `row` is the number that a spreadsheet shows.
pub data BadRow { row: Int, reason: Text }

type BadCell { reason: Text }

pub fn write(books: Books) -> Text {
  var out = csv.Writer.for_people(',')
  out.write_row(columns)
  for stay in books.calendar.stays {
    chose_room = if stay.chose_room { "yes" } else { "no" }
    out.write_row(
      cells("stay", stay.guest, stay.room.name, stay.span) + [stay.source.name, chose_room]
    )
  }

  for closure in books.calendar.closures {
    out.write_row(cells("closed", closure.reason, closure.room.name, closure.span) + ["", ""])
  }

  for it in books.refused {
    out.write_row(cells("refused", it.guest, it.room_type.name, it.span) + [it.source.name, ""])
  }

  for season in Season.all {
    out.write_row(["minimum", season.name, "", "", "{books.minimums.during(season)}", "", ""])
  }

  out.take_text()
}

fn cells(kind: Str, name: Str, room: Str, span: Span) -> List<Text> {
  [kind, name, room, "{dates.date_of(span.first)}", "{span.size()}"]
}

// A sheet is taken whole or not at all. A season that it doesn't name keeps its one of `minimums`.
pub fn read(text: Str, minimums: Minimums) -> Books fails BadRow {
  // Only the header is used to guess the separator, since a name may be full of another.
  separator = csv.guess_separator(text.lines().first_where(line => not line.is_blank()) else "")
  var reader = csv.named_reader(text, separator) catch e { fail unreadable(e.line, e) }
  reader.rename_columns(name => name.trim().lower_ascii()) catch e {
    fail unreadable(reader.row_number, e)
  }

  if columns.first_where(name => not reader.names.has(name)) is some(missing) {
    fail BadRow { row: reader.row_number, reason: "there's no column named “{missing}”" }
  }

  settled = order_in(copy reader)
  var books = Books { calendar: Calendar(), refused: [], minimums }
  var named = Set<Season>()
  while (reader.next() catch e { fail unreadable(reader.row_number, e) }) {
    add_row(edit books, edit named, reader, settled) catch e {
      fail BadRow { row: reader.row_number, reason: e.reason }
    }
  }

  books
}

// Looks through all of the dates, since one may settle the order for the rows above it.
fn order_in(take rows: csv.Reader) -> Settled? fails BadRow {
  var column = List<Arrival>()
  loop {
    has_row = rows.next() catch e {
      // What can't be read might have settled the dates above it, so they don't get the blame.
      is_in_doubt = column.any(it => it.day_first != it.month_first)
      if is_in_doubt and arrivals.settle(column) is none { fail unreadable(rows.row_number, e) }
      false
    }

    if not has_row { return arrivals.settle(column) }
    if word(rows, "kind") != "minimum" { column.push(arrival_in(rows)) }
  }
}

fn unreadable(row: Int, error: csv.ParseError) -> BadRow {
  BadRow { row, reason: "{error.kind.message()}" }
}

// `named` has the seasons whose minimums the rows above have set.
fn add_row(edit books: Books, edit named: Set<Season>, row: csv.Reader, settled: Settled?) {
  if row.row.all(cell => cell.is_blank()) { return }

  is_added = match word(row, "kind") {
    "stay" => {
      (guest, span) = (name_in(row), span_in(row, settled))
      (room, source, chose_room) = (room_in(row), source_in(row), chose_room_in(row))
      books.calendar.book(Stay { guest, room, span, source, chose_room })
    }
    "closed" => {
      (reason, span) = (name_in(row), span_in(row, settled))
      books.calendar.close(Closure { reason, room: room_in(row), span })
    }
    "refused" => return add_refusal(edit books, name_in(row), span_in(row, settled), row)
    "minimum" => return set_minimum(edit books.minimums, edit named, row)
    else => fail not_one_of("kind", ["stay", "closed", "refused", "minimum"])
  }

  if not is_added {
    fail BadCell {
      reason: "an earlier row already has {room_in(row).label} on one of those nights",
    }
  }
}

fn add_refusal(edit books: Books, guest: Str, span: Span, row: csv.Reader) {
  if books.refused.size == most_refusals {
    fail BadCell { reason: "the page takes at most {most_refusals} refused inquiries" }
  }

  room_type = RoomType.from_name(word(row, "room"))
    else fail not_one_of("room", RoomType.all.map(it => Text(it.name)))
  books.refused.push(Inquiry { guest, room_type, span, source: source_in(row) })
}

fn set_minimum(edit minimums: Minimums, edit named: Set<Season>, row: csv.Reader) {
  season = Season.from_name(word(row, "name"))
    else fail not_one_of("name", Season.all.map(it => Text(it.name)))
  if named.has(season) {
    fail BadCell { reason: "an earlier row already has the minimum for {season.name}" }
  }

  nights = Minimum.of(word(row, "nights").to_int() else 0)
    else fail BadCell { reason: "its nights have to be a whole number from 1 to {longest_minimum}" }
  minimums.set(season, nights)
  named.add(season)
}

fn word(row: csv.Reader, column: Str) -> Text { (row.get(column) else "").trim().lower_ascii() }

fn not_one_of(column: Str, choices: [Text]) -> BadCell {
  BadCell { reason: "its {column} has to be one of {choices.join(", ")}" }
}

fn name_in(row: csv.Reader) -> Text {
  // A space may come before the mark that keeps a cell from running as a formula, or after it.
  name = Text(csv.unescape_formula((row.get("name") else "").trim()).trim())
  if name.is_empty() { fail BadCell { reason: "it needs a name" } }
  name
}

fn arrival_in(row: csv.Reader) -> Arrival { Arrival.read(row.row_number, word(row, "arrival")) }

fn span_in(row: csv.Reader, settled: Settled?) -> Span {
  arrival = arrival_in(row).date(settled) catch doubt { fail BadCell { reason: doubt.reason() } }
  Span.starting(dates.day_of(arrival), word(row, "nights").to_int() else 0)
    else fail BadCell { reason: "it needs one or more whole nights, all in {dates.year}" }
}

fn room_in(row: csv.Reader) -> Room {
  Room.from_name(word(row, "room")) else fail not_one_of("room", Room.all.map(it => Text(it.name)))
}

fn source_in(row: csv.Reader) -> Source {
  Source.from_name(word(row, "source"))
    else fail not_one_of("source", Source.all.map(it => Text(it.name)))
}

// A word that isn't understood is refused, since taking it for "no" would let the guest be moved.
fn chose_room_in(row: csv.Reader) -> Bool {
  match word(row, "chose_room") {
    "yes" => true
    "no" | "" => false
    else => fail not_one_of("chose_room", ["yes", "no"])
  }
}
