// The room calendar itself, with a row for each room and a column for each night of the year.
import ../rules/dates { Night, nights_in_year }
import ../state/focus
import ../state/ledger
import ../state/selection
import ../state/viewport
import ./blocks { Blocks }
import ./layout { Layout, left }
import ./proposal { Proposal }
import ./words

pub view Tape() {
  live rows = Layout.of(focus.calendar_filter.rooms(), selection.steps)

  <div
    class="tape"
    style.--night-width="{layout.night_width}px"
    style.--row-height="{layout.row_height}px"
  >
    <div class="names">
      for i, row in @rows.rows key i {
        match row {
          :lane(room_type, level) => <div class="type-name">
            if level == 0 { {room_type.label} }
          </div>
          :room(room) => <div class="room-name">{room.label}</div>
        }
      }
    </div>
    <div
      id="tape"
      tabindex="0"
      role="group"
      aria-label="Nights of the year"
      on.scroll={viewport.note_scroll(event.left)}
    >
      <div class="year" style.width="{layout.year_width}px">
        <Months/>
        <div class="days">
          for night in 0..nights_in_year { <Day night={night}/> }
        </div>
        <div class="rows" style.height="{@rows.height()}px">
          for i, row in @rows.rows key i {
            <div class="stripe" class.lane={row is :lane(_, _)}></div>
          }
          <Blocks rows={@rows}/>
          <Proposal rows={@rows}/>
        </div>
      </div>
    </div>
  </div>
}

view Months() {
  <div class="months">
    for month in dates.months() key month.first {
      minimum = ledger.books.minimums.on(month.first)
      <div style.width="{left(month.size())}px">
        <span><b>{words.month(month.first)}</b>" minimum stay {words.nights(minimum)}"</span>
      </div>
    }
  </div>
}

view Day(night: Night) {
  weekday = dates.weekday_of(night)

  <div
    class="day"
    class.weekend={weekday is :friday | :saturday}
    class.left-out={not focus.calendar_filter.shows_night(night)}
  >
    <small>{weekday.short[..2]}</small>
    "{dates.date_of(night).day}"
  </div>
}
