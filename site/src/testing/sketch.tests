// Helpers with which a test draws a calendar as text, and asks for nights in it.
import ../rules/calendar { Calendar, Closure, Stay }
import ../rules/dates { Night, Span }
import ../rules/house { Room, RoomType, Source }
import ../rules/inquiries { Inquiry }

// Each row is a room, in the house's order, and each character is a night, counted from `first`.
// A run of one letter is a stay, and it's a capital if the guest chose the room. "#" is closed, and
// "." is empty. Guests book in alphabetical order, and x, y and z book through an agency. Every
// night outside the picture is closed.
pub fn sketch(rows: [Str], first: Night = 10) -> Calendar {
  var calendar = Calendar()
  var stays = List<Stay>()
  for i, room in Room.all {
    row = rows.get(i) else ""
    close(edit calendar, room, 0, first)
    close(edit calendar, room, first + row.size, dates.nights_in_year)
    for (mark, from, to) in runs(row) {
      match mark {
        '.' => {}
        '#' => close(edit calendar, room, first + from, first + to)
        else => stays.push(stay_for(mark, room, Span { first: first + from, end: first + to }))
      }
    }
  }

  for stay in stays.sorted_by(stay => stay.guest.lower_ascii()) { expect calendar.book(stay) }

  calendar
}

// Draws the first rooms of a calendar in the same way.
pub fn picture(calendar: Calendar, rooms: Size, nights: Size, first: Night = 10) -> List<Text> {
  Room.all[..rooms].map(room => {
    List.filled_by(nights, i => mark_on(calendar, room, first + i)).join("")
  })
}

// An inquiry whose nights are counted from `first`, as a sketch's are.
pub fn asks(
  guest: Str,
  from: Int,
  to: Int,
  room_type: RoomType = :garden,
  source: Source = :agency,
  first: Night = 10,
) -> Inquiry {
  Inquiry { guest, room_type, span: Span { first: first + from, end: first + to }, source }
}

fn mark_on(calendar: Calendar, room: Room, night: Int) -> Text {
  if calendar.closures.any(it => it.room == room and it.span.has(night)) { return "#" }
  calendar.stays.first_where(it => it.room == room and it.span.has(night))?.guest else "."
}

fn runs(row: Str) -> List<(u8, Int, Int)> {
  var found = List<(u8, Int, Int)>()
  var from = 0
  for to in 1..=row.size {
    if to < row.size and row[to] == row[from] { continue }
    found.push((row[from], from, to))
    from = to
  }

  found
}

fn stay_for(mark: u8, room: Room, span: Span) -> Stay {
  source: Source = if mark is 'x'..='z' | 'X'..='Z' { :agency } else { :phone }
  Stay { guest: "{Char(mark)}", room, span, source, chose_room: mark is 'A'..='Z' }
}

fn close(edit calendar: Calendar, room: Room, first: Int, end: Int) {
  span = Span.starting(first, end - first) else return
  expect calendar.close(Closure { reason: "Repairs", room, span })
}
