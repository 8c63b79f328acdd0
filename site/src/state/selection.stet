// The refused inquiry that's being looked into, and what the calendar shows because of it.
import ../rules/books { Books, Refusal }
import ../rules/calendar { Move }
import ../rules/dates { Span }
import ../rules/house { RoomType }
import ../rules/inquiries { Inquiry }
import ../rules/survey { Survey }
import ./ledger
import ./viewport

// The inquiry is kept too, since another may take its position when the books change.
var chosen: (Size, Inquiry)? = none
var wants_preview = false

pub live refusal: Refusal? = ledger.refusals.first_where(it => (it.position, it.inquiry) == @chosen)
pub live room_type: RoomType? = @refusal?.inquiry.room_type

// The moves that are being proposed, if there are any.
pub live moves: List<Move> = if @refusal?.verdict is some(:fits(plan)) { plan.moves } else { [] }

// The stays of guests who are in the way, and can't be moved.
pub live holders: List<Size> = if @refusal?.verdict is some(:held_by(stays)) { stays } else { [] }

// The books as they'd be if the proposal were carried out.
pub live proposal: Books? = if @refusal is some(refusal) and refusal.verdict is :fits(plan) {
  ledger.books.admitting(refusal.position, plan)
} else {
  none
}

pub live proposal_findings = @proposal.map(books => Survey.of(books.calendar, books.minimums))

pub live is_previewing = @wants_preview and @proposal is not none

pub live shown_calendar = if @wants_preview and @proposal is some(books) {
  books.calendar
} else {
  ledger.books.calendar
}

pub live shown_findings = if @wants_preview and @proposal_findings is some(findings) {
  findings
} else {
  ledger.findings
}

pub fn select_refusal(picked: Refusal) {
  @chosen = (picked.position, picked.inquiry)
  @wants_preview = false
  reveal_with_moves(picked.inquiry.span)
}

pub fn preview(is_wanted: Bool) { @wants_preview = is_wanted }

pub fn clear() { @chosen = none }

pub fn carry_out(message: Str) {
  books = copy (@proposal else return)
  clear()
  ledger.change_to(books, message)
}

// Scrolls to these nights, and takes in the guests who'd move too, if there's room for them all.
fn reveal_with_moves(span: Span) {
  var whole = span
  for stay in @moves.map(move => move.stay) + @holders {
    whole = whole.joined(ledger.books.calendar.stays[stay].span)
  }

  viewport.measure()
  viewport.show(if F64(whole.size()) <= viewport.width { whole } else { span })
}
