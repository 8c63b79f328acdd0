// The room calendar itself, with a row for each room and a column for each night of the year.
import icons { Icon }
import ../rules/calendar { Calendar, Stay }
import ../rules/dates { Night, Span, nights_in_year }
import ../rules/gaps { Gap }
import ../rules/survey { Survey, losses_in }
import ../state/focus
import ../state/ledger
import ../state/viewport
import ./headline { CauseIcon }
import ./layout { Layout, left }
import ./words

pub view Tape(calendar: Calendar, findings: Survey) {
  live rows = Layout.of(focus.filter.rooms())

  <div
    class="tape"
    style.--night-width="{layout.night_width}px"
    style.--row-height="{layout.row_height}px"
  >
    <div class="names">
      for i, row in @rows.rows key i {
        match row {
          :lane(room_type) => <div class="type-name">{room_type.label}</div>
          :room(room) => <div class="room-name">{room.label}</div>
        }
      }
    </div>
    <div
      id="tape"
      tabindex="0"
      role="group"
      aria-label="Nights of the year"
      on.scroll={viewport.note_scroll(event.left)}
    >
      <div class="year" style.width="{layout.year_width}px">
        <Months/>
        <div class="days">
          for night in 0..nights_in_year { <Day night={night}/> }
        </div>
        <div class="rows" style.height="{@rows.height()}px">
          for i, row in @rows.rows key i { <div class="stripe" class.lane={row is :lane(_)}></div> }
          <Blocks calendar={calendar} findings={findings} rows={@rows}/>
        </div>
      </div>
    </div>
  </div>
}

view Months() {
  <div class="months">
    for month in dates.months() key month.first {
      minimum = ledger.books.minimums.on(month.first)
      <div style.width="{left(month.size())}px">
        <span><b>{words.month(month.first)}</b>" minimum stay {words.nights(minimum)}"</span>
      </div>
    }
  </div>
}

view Day(night: Night) {
  weekday = dates.weekday_of(night)

  <div
    class="day"
    class.weekend={weekday is :friday | :saturday}
    class.left-out={not focus.filter.shows_night(night)}
  >
    <small>{weekday.short[..2]}</small>
    "{dates.date_of(night).day}"
  </div>
}

view Blocks(calendar: Calendar, findings: Survey, rows: Layout) {
  for i, closure in calendar.closures key i {
    top = rows.top(:room(closure.room)) else continue
    <Block span={closure.span} top={top} class="closure" data-tip="Closed: {closure.reason}">
      <span>{closure.reason}</span>
    </Block>
  }
  for i, stay in calendar.stays key i {
    top = rows.top(:room(stay.room)) else continue
    <StayBlock stay={stay} top={top}/>
  }
  for gap in findings.gaps key "{gap.room.name} {gap.span.first}" {
    top = rows.top(:room(gap.room)) else continue
    <GapBlock gap={gap} top={top}/>
  }
}

view Block(span: Span, top: Int, children: view(), ...div) {
  <div
    class="block"
    style.left="{left(span.first)}px"
    style.width="{left(span.size())}px"
    style.top="{top}px"
    ...
  >
    children()
  </div>
}

view StayBlock(stay: Stay, top: Int) {
  chose = if stay.chose_room { ", chose this room" } else { "" }

  <Block
    span={stay.span}
    top={top}
    class="stay"
    class.left-out={not focus.filter.allows(:source(stay.source))}
    data-tip="{stay.guest}, {words.stay_dates(stay.span)}, booked {stay.source.phrase}{chose}"
  >
    if stay.chose_room { <Icon name={icons.pin}/> }
    <span>{stay.guest}</span>
  </Block>
}

view GapBlock(gap: Gap, top: Int) {
  <Block
    span={gap.span}
    top={top}
    class="gap"
    data-cause={gap.cause().name}
    data-tip="{words.euros(gap.worth())} stranded: {gap.cause().label}"
  >
    for loss in losses_in(gap) key loss.night {
      <span class="loss" class.left-out={not focus.filter.shows_loss(loss)}>
        <CauseIcon cause={loss.cause}/>
      </span>
    }
  </Block>
}
