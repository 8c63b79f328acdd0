// The table of stays and closures, which is how the keyboard reaches their blocks on the calendar.
import fields
import time
import extra/data_table { column }
import ../rules/calendar { Calendar }
import ../rules/dates { Span }
import ../rules/house { Room }
import ../state/departure
import ../state/focus
import ../state/ledger
import ../state/selection
import ./explanations { of_closure, of_stay }
import ./words

// `stay` is a position in the calendar's stays, which a closure doesn't have.
data Row {
  arrival: time.Date,
  nights: Int,
  room: Room,
  name: Text,
  source: Text,
  tip: Text,
  stay: Size? = none,
}

pub Row is fields.Fields

fn row_for(span: Span, room: Room, name: Str, source: Str, tip: Str) -> Row {
  Row { arrival: dates.date_of(span.first), nights: span.size(), room, name, source, tip }
}

fn Row.span(self) -> Span {
  first = dates.day_of(@arrival)
  Span { first, end: first + @nights }
}

fn rows_for(calendar: Calendar) -> List<Row> {
  stays = List.filled_by(calendar.stays.size, position => {
    it = calendar.stays[position]
    Row { ..row_for(it.span, it.room, it.guest, it.source.label, of_stay(it)), stay: position }
  })

  closures =
    calendar.closures.map(it => row_for(it.span, it.room, it.reason, "Closed", of_closure(it)))
  stays + closures
}

pub view StayList() {
  live rows = rows_for(ledger.books.calendar)
    .filter(row => focus.filter.allows(:room_type(row.room.room_type)))
  live columns = [
    column("arrival", "Stay", also_shows: ["name", "room"]),
    column("source", "Source", width: 84, cell_class: "wrap"),
    data_table.actions_column("Change nights", width: 68),
  ]
  live table = data_table.table(
    @rows,
    row => "{row.room.name} {row.arrival}",
    @columns,
    default_sort: "arrival",
    is_paged: false,
  )

  <div class="hint"><data_table.Search table={@table} label="Find a guest or a room"/></div>
  <data_table.Table
    table={@table}
    label="Stays and closures"
    empty="There are no such stays."
    cards={false}
    class="list-table"
  >
    view cell(row, field) {
      match field {
        "arrival" => <StayLink row={row}/>
        "source" => "{row.source}"
        else => if row.stay is some(position) { <ChangeNights row={row} position={position}/> }
      }
    }
  </data_table.Table>
}

view StayLink(row: Row) {
  <button class="plain row-link" data-tip={row.tip} on.click={selection.select_stay(row.span())}>
    <span><b>{row.name}</b><small>" · {row.room.label}"</small></span>
    <small>"{words.nights(row.nights)} from {words.date(row.span().first)}"</small>
  </button>
}

view ChangeNights(row: Row, position: Size) {
  <button
    class="small change-nights"
    aria-label="Change nights for {row.name}, {row.room.label}, {words.date(row.span().first)}"
    on.click={departure.ask(position)}
  >
    "Change nights"
  </button>
}
