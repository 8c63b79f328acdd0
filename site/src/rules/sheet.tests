import random
import ./made_up
import ../testing/files { header }
import ../testing/small_calendars { small_calendar }

const first_stay = "stay,Ito,fern,2026-01-10,3,phone,yes\n"

fn problem(text: Str) -> Text {
  _ = read(text, Minimums {}) catch e { return "{e.row}: {e.reason}" }
  "none"
}

fn problem_with(row: Str) -> Text { problem("{header}{first_stay}{row}\n") }

test "a year reads back as it was written" {
  books = made_up.year(3)
  expect read(write(books), books.minimums) == books
}

test "a name with awkward characters reads back" {
  name = each("O'Neil, \"Jo\"", "=1+1", "-x", "Müller; 007", ";\n;\n;a")
  inquiry = Inquiry {
    guest: name,
    room_type: :sea,
    span: Span { first: 0, end: 365 },
    source: :tour,
  }

  books = Books { calendar: Calendar(), refused: [inquiry] }
  expect read(write(books), Minimums {}) == books
}

test "a sheet may have capitals, semicolons, empty rows and its columns in any order" {
  text = "Name;Kind;Room;Nights;Arrival;Source;Chose_room\nIto; Stay ;Fern;3;2026-01-10;Phone;YES\n;;;;;;\n"
  span = Span { first: 9, end: 12 }
  expect read(text, Minimums {}).calendar.stays
    == [Stay { guest: "Ito", room: :fern, span, source: :phone, chose_room: true }]
}

test "a bad row is named, with what's wrong with it" {
  expect problem_with("stay,Ng,fern,2026-01-13,2,phone,") == "none"
  expect problem_with("stay,Ng,fern,2026-01-12,2,phone,")
    == "3: an earlier row already has Fern on one of those nights"
  expect problem_with("closed,Leak,fern,2026-01-09,2,,").starts_with("3: an earlier row")
  expect problem_with("stay,Ng,tern,2026-01-12,2,phone,y")
    == "3: its chose_room has to be one of yes, no"
  expect problem_with("refused,Ng,fern,2026-01-12,2,phone,")
    == "3: its room has to be one of garden, sea, loft"
  expect problem_with("stay,Ng,tern,2026-01-12,2,fax,").starts_with("3: its source")
  expect problem_with("visit,Ng,tern,2026-01-12,2,phone,").starts_with("3: its kind")
  expect problem_with("stay,,tern,2026-01-12,2,phone,") == "3: it needs a name"
  expect problem_with("stay,Ng,tern,12/1/26,2,phone,").starts_with("3: its arrival")
  expect problem_with("stay,Ng").starts_with("3: ")
  expect problem("") == "1: there's no column named “kind”"
}

test "a line break in a name doesn't throw off the number of a later row" {
  expect problem(header + first_stay.replace("Ito", "\"Ito\nand dog\"") + "stay,Ng\n")
    .starts_with("3: ")
}

test "every kind of bad row gets the number that a spreadsheet shows" {
  above = each(0..3)
  between = each(0..3)
  name = each("Ito", "\"I\nt\no\"")
  bad = each(
    "stay,Ng,attic,2026-01-12,2,phone,",
    "stay,Ng",
    "stay,\"N\ng\",tern,2026-01-12,2,phone,,,",
    "stay,N\"g,tern,2026-01-12,2,phone,",
    "stay,\"N\ng\"x,tern,2026-01-12,2,phone,",
    "stay,\"Ng,tern,2026-01-12,2,phone,",
  )

  top = "\n".repeat(above)
  text = top + header + first_stay.replace("Ito", name) + "\n".repeat(between) + bad + "\n"
  expect problem(text).starts_with("{above + between + 3}: ")
  expect problem(top + header.replace("room,", "")).starts_with("{above + 1}: ")
  expect problem(top + header.replace("kind", "name")).starts_with("{above + 1}: ")
}

test "nights outside the year are refused" {
  when = each(
    "2026-12-31,2",
    "2025-12-31,2",
    "9999-12-31,1",
    "2026-05-01,0",
    "2026-05-01,1.5",
    "2026-05-01,9223372036854775807",
  )
  expect problem_with("stay,Ng,tern,{when},phone,")
    == "3: it needs one or more whole nights, all in 2026"
}

test "a sheet may have a thousand refusals, and no more" {
  refusal = "refused,Ng,sea,2026-01-12,2,phone,\n"
  expect problem(header + refusal.repeat(1000)) == "none"
  expect problem(header + refusal.repeat(1001)).starts_with("1002: the page takes at most")
}

// A name can only come from a sheet or a made-up year, so this starts from a sheet.
test "whatever name a sheet brings in is written out and read back the same" (name: Text) {
  quoted = name.replace("\"", "\"\"")
  books = read("{header}stay,\"{quoted}\",fern,2026-01-10,3,phone,yes\n", Minimums {}) catch e {
    expect name.is_blank() and e.reason == "it needs a name"
    return
  }

  expect read(write(books), Minimums {}) == books
}

test "a name is trimmed, even behind a spreadsheet's mark" {
  expect read(header + first_stay.replace("Ito", "' 0"), Minimums {}).calendar.stays[0].guest == "0"
}

test "the header says what the separator is, whatever the names hold" {
  separator = each(",", ";", "\t", "|")
  name = each(";\n;\n;a", ",\n,\n,a")
  text = (header + first_stay).replace(",", separator).replace("Ito", "\"{name}\"")
  expect read(text, Minimums {}).calendar.stays.map(stay => stay.guest) == [name]
}

test "a guest only counts as having chosen their room if the sheet says yes" {
  word = each("yes", "no", "")
  stays = read(header + first_stay.replace("yes", word), Minimums {}).calendar.stays
  expect stays[0].chose_room == (word == "yes")
}

test "a sheet ends with the minimums, from winter to autumn" {
  minimums = Minimums { winter: 7, spring: 1, summer: 5, autumn: 3 }
  expect write(Books { ..made_up.year(3), minimums }).ends_with(
    "\nminimum,winter,,,7,,\r\nminimum,spring,,,1,,\r\nminimum,summer,,,5,,\r\nminimum,autumn,,,3,,\r\n"
  )
}

test "any year reads back the same, whatever minimums were on show" (seed: u16, shown: Minimums) {
  var rng = random.new(seed)
  made = small_calendar(edit rng)
  inquiry = Inquiry { guest: "summer", room_type: :loft, span: made.window, source: :phone }
  books = Books { calendar: made.calendar, refused: [inquiry], minimums: made.minimums }
  expect read(write(books), shown) == books
}

test "a minimum may be anywhere, in any case, and the other seasons keep theirs" (shown: Minimums) {
  row = each("minimum,spring,,,7,,\n", "MINIMUM, Spring ,attic,someday, 7 ,fax,maybe\n")
  rows = each(row + first_stay, first_stay + row)
  expect read(header + rows, shown) == read(header + first_stay, Minimums { ..shown, spring: 7 })
  expect read(header + first_stay, shown).minimums == shown
}

test "a minimum needs a known season that hasn't been named yet" {
  season = each("fall", "", "summer time")
  expect problem_with("minimum,{season},,,3,,")
    == "3: its name has to be one of winter, spring, summer, autumn"
  expect problem_with("minimum,summer,,,4,,\nminimum,winter,,,4,,\nminimum,SUMMER,,,4,,")
    == "5: an earlier row already has the minimum for summer"
}

test "a minimum is a whole number from 1 to 7" {
  for nights in 1..=7 { expect problem_with("minimum,summer,,,{nights},,") == "none" }

  bad = each("0", "8", "-1", "2.5", "", "four", "99999999999999999999")
  expect problem_with("minimum,summer,,,{bad},,")
    == "3: its nights have to be a whole number from 1 to 7"
}

test "a misspelled minimum is blamed on its kind, and not on its empty arrival" {
  expect problem_with("minimun,summer,,,4,,")
    == "3: its kind has to be one of stay, closed, refused, minimum"
}
