// The refused inquiry, the gap or the plan that's being looked into, and what the calendar shows
// because of it.
import ../rules/books { Books, Refusal }
import ../rules/calendar { Move }
import ../rules/changes { Change }
import ../rules/dates { Span }
import ../rules/gaps { Gap }
import ../rules/house { RoomType }
import ../rules/inquiries { Inquiry }
import ../rules/plan_rules { Plan }
import ../rules/steps { Step, steps_in }
import ../rules/survey { Survey }
import ./analysis
import ./ledger
import ./planner
import ./viewport

// An inquiry is kept with its position, since another may take that when the books change.
type Choice = nothing | refusal(position: Size, inquiry: Inquiry) | gap(id: Text) | plan

var choice = Choice.nothing
var wants_preview = false

// A position among the plan's steps.
pub var picked_step: Size? = none

pub live refusal: Refusal? =
  analysis.refusals.first_where(it => @choice == :refusal(it.position, it.inquiry))

pub live gap: Gap? = analysis.findings.gaps.first_where(it => @choice == :gap(it.id()))
pub live is_on_plan = @choice == :plan
pub live plan: Plan? = if @is_on_plan { planner.plan } else { none }
pub live room_type: RoomType? = @refusal?.inquiry.room_type else @gap?.room.room_type

// What's being proposed. The list of moves, the preview and the button all go by this.
live change: Change? = if @refusal is some(refusal) and refusal.verdict is :fits(shuffle) {
  :admit(refusal.position, shuffle)
} else if @gap?.swap is some(swap) {
  :swap(swap.moves)
} else if @plan is some(plan) and not plan.is_empty() {
  :follow(plan)
} else {
  none
}

pub live moves: List<Move> = @change?.moves() else []

// What the calendar draws, whether it's for an inquiry, a gap or a plan.
pub live steps: List<Step> = @change.map(it => steps_in(it, ledger.books)) else []

pub live is_plan_drawn = @change is some(:follow(_))

// The stays of guests who are in the way, and can't be moved.
pub live holders: List<Size> = if @refusal?.verdict is some(:held_by(stays)) { stays } else { [] }

// The books as they'd be if the proposal were carried out.
pub live proposal: Books? = @change?.applied_to(ledger.books)

pub live proposal_findings = @proposal.map(books => Survey.of(books.calendar, books.minimums))

pub live is_previewing = @wants_preview and @proposal is not none

pub live shown_calendar = if @wants_preview and @proposal is some(books) {
  books.calendar
} else {
  ledger.books.calendar
}

pub live shown_findings = if @wants_preview and @proposal_findings is some(findings) {
  findings
} else {
  analysis.findings
}

// A plan that comes on show has at least one of its steps in sight.
task reveal_plan {
  run while @is_plan_drawn
  restart on @steps

  first = @steps.first() else return
  viewport.measure()
  if not @steps.any(step => viewport.is_in_sight(step.span)) { viewport.scroll_to(first.span) }
}

// Returns the place in its list of the move that's proposed for this stay.
pub fn step_for(stay: Size) -> Size? {
  @steps.find_where(step => step.action is :move(moved, _) and moved == stay)
}

pub fn select_refusal(picked: Refusal) {
  choose(:refusal(picked.position, picked.inquiry))
  reveal_with_moves(picked.inquiry.span)
}

pub fn select_gap(picked: Gap) {
  choose(:gap(picked.id()))
  reveal_with_moves(picked.span)
}

// Puts the plan on show, or the next one that's found. It keeps its preview if it's there already.
pub fn select_plan() {
  if @plan is none { choose(:plan) }
}

pub fn select_step(index: Size) {
  select_plan()
  @picked_step = index
  viewport.show(@steps[index].span)
}

// A stay is only scrolled to, so it ends no selection but the plan's, whose drawing would hide it.
pub fn select_stay(span: Span) {
  if @is_on_plan { clear() }
  viewport.show(span)
}

pub fn find_plan() {
  choose(:plan)
  planner.find()
}

pub fn preview(is_wanted: Bool) { @wants_preview = is_wanted }

pub fn clear() { choose(:nothing) }

pub fn carry_out(message: Str) {
  shown = copy (@change else return)
  planner.keeping_ticks(() => ledger.make(shown, message))
  clear()
}

fn choose(next: Choice) {
  @choice = next
  @wants_preview = false
  @picked_step = none
}

// Scrolls to these nights, and takes in the guests who'd move too, if there's room for them all.
fn reveal_with_moves(span: Span) {
  var whole = span
  for stay in @moves.map(move => move.stay) + @holders {
    whole = whole.joined(ledger.books.calendar.stays[stay].span)
  }

  viewport.measure()
  viewport.show(if F64(whole.size()) <= viewport.width { whole } else { span })
}
