// The room calendar's panel, whose key also counts the room-nights in view.
import icons { Icon }
import ../rules/nights { State }
import ../state/focus
import ../state/selection
import ./overview { Overview }
import ./tape { Tape }

pub view RoomCalendar() {
  live census =
    selection.shown_findings.census(focus.calendar_filter.rooms(), focus.calendar_filter.nights())

  task open_at_worst_month {
    await next_draw()
    focus.show_worst_month()
  }

  <section id="calendar" class="panel" aria-label="Room calendar">
    <header>
      <h2>
        if selection.is_previewing { "Preview" } else { "Room calendar" }
      </h2>
      <ul class="key">
        <li class="all"><b>{@census.total().with_commas()}</b>" room-nights:"</li>
        for state in State.all {
          <li>
            <span class="swatch {state.name}"></span>
            <b>{@census.count(state).with_commas()}</b>
            " {state.label}"
          </li>
        }
        <li><Icon name={icons.pin}/>"chose the room"</li>
      </ul>
    </header>
    <Overview calendar={selection.shown_calendar} findings={selection.shown_findings}/>
    <Tape/>
  </section>
}
