// The whole year at a glance, which is also a way to move around the room calendar.
import ../rules/calendar { Calendar }
import ../rules/dates { nights_in_year }
import ../rules/survey { Survey }
import ../state/focus
import ../state/viewport
import ./words

pub view Overview(calendar: Calendar, findings: Survey) {
  var is_dragging = false
  live rooms = focus.calendar_filter.rooms()
  live losses = findings.losses().filter(loss => focus.calendar_filter.shows_loss(loss))

  fn follow(event: PointerEvent) {
    if @is_dragging and event.width > 0.0 {
      viewport.center_on(event.x / event.width * F64(nights_in_year))
    }
  }

  <div class="overview">
    <svg
      viewBox="0 0 {nights_in_year} {@rooms.size}"
      preserveAspectRatio="none"
      role="img"
      aria-label="The whole year, with its stranded nights lit up"
      on.pointerdown={
        @is_dragging = event.button == 0
        follow(event)
      }
      on.pointermove={follow(event)}
      on.pointerup={@is_dragging = false}
      on.pointercancel={@is_dragging = false}
    >
      for i, stay in calendar.stays key i {
        row = @rooms.find(stay.room) else continue
        <rect class="sold" x={stay.span.first} y={row} width={stay.span.size()} height="0.8"/>
      }
      for i, loss in @losses key i {
        row = @rooms.find(loss.room) else continue
        <rect
          class="light"
          data-cause={loss.cause.name}
          x={loss.night}
          y={row}
          width="1"
          height="0.8"
        />
      }
    </svg>
    <Frame/>
    <nav aria-label="Months">
      for month in dates.months() key month.first {
        <button
          class="plain"
          aria-label="Go to {words.month(month.first)}"
          style.flex-grow={month.size()}
          on.click={viewport.begin_at(F64(month.first))}
        >
          {words.month(month.first)[..3]}
        </button>
      }
    </nav>
  </div>
}

// Marks the nights that the room calendar is scrolled to.
view Frame() {
  task follow_window {
    loop {
      viewport.measure()
      await Window.wait_for(["resize"])
    }
  }

  <div
    class="frame"
    style.left="{viewport.first * 100.0 / F64(nights_in_year)}%"
    style.width="{viewport.width * 100.0 / F64(nights_in_year)}%"
  ></div>
}
