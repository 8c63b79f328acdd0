// What the person has chosen to look at.
import ../rules/dates
import ../rules/filters { Filter, Pick }
import ../rules/gaps { Gap }
import ../rules/survey { losses_in }
import ./analysis
import ./selection
import ./viewport

pub var filter = Filter {}

// A plan is drawn whole, in all of the rooms.
pub live calendar_filter = if selection.is_plan_drawn { Filter {} } else { @filter }

pub live losses = analysis.losses.filter(loss => @filter.shows_loss(loss))

// A gap is in view if any of its nights is.
pub live gaps =
  analysis.findings.gaps.filter(gap => { losses_in(gap).any(loss => @filter.shows_loss(loss)) })

pub live refusals = analysis.refusals.filter(it => @filter.shows_inquiry(it.inquiry))

// Whatever is selected is in rooms that the calendar draws.
tested claim if selection.room_type is some(it) { @filter.allows(:room_type(it)) }

pub fn toggle(pick: Pick) {
  @filter.toggle(pick)

  // A selection that has left the books ends here too, or Undo could bring it back in hidden rooms.
  is_in_view = selection.room_type is some(it) and @filter.allows(:room_type(it))
  if not is_in_view and not selection.is_on_plan { selection.clear() }
  if pick is :season(_) { show_worst_month() }
}

// A plan's drawing has gaps in rooms that the filter hides, and selecting one brings its rooms
// back.
pub fn select_gap(gap: Gap) {
  rooms = Pick.room_type(gap.room.room_type)
  if not @filter.allows(rooms) { @filter.toggle(rooms) }
  selection.select_gap(gap)
}

// Scrolls the calendar to the month that has the most money stranded, of those in view.
pub fn show_worst_month() {
  in_view = dates.months().filter(month => @filter.allows(:season(dates.season_of(month.first))))
  worst = in_view.max_by(month => @losses.filter(it => month.has(it.night)).sum(it => it.euros()))
  if worst is some(month) { viewport.begin_at(F64(month.first)) }
}

pub fn clear_filter() { @filter = Filter {} }
