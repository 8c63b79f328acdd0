// Which part of the year the room calendar is scrolled to.
import page
import ../rules/dates { Span }
import ../views/layout { night_width }

// Both of these are measured in nights.
pub var first = 0.0
pub var width = 0.0

pub fn note_scroll(left: F64) {
  @first = left / F64(night_width)
  measure()
}

pub fn measure() {
  @width = (page.rect("#tape")?.width else 0.0) / F64(night_width)
}

pub fn begin_at(night: F64) {
  Window.scroll("tape", (night * F64(night_width)).to_int_clamped(0, layout.year_width), 0)
}

pub fn center_on(night: F64) {
  measure()
  begin_at(night - @width / 2.0)
}

pub fn is_in_sight(span: Span) -> Bool {
  @first <= F64(span.first) and F64(span.end) <= @first + @width
}

pub fn scroll_to(span: Span) {
  if not is_in_sight(span) { center_on(F64(span.first + span.end) / 2.0) }
}

// Scrolls the calendar to these nights, and the page to the calendar and the details under it.
pub fn show(span: Span) {
  scroll_to(span)
  bring_into_view()
}

pub fn bring_into_view() {
  Window.scroll_into_view("details")
  Window.scroll_into_view("calendar")
}
