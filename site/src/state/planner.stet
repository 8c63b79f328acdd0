// The choices for a plan, and the plan that was found for them. None of this is saved.
import time
import worker
import ../rules/books { Books }
import ../rules/choices { BadPeriod, Choices, period_between }
import ../rules/dates { date_of, nights_in_year }
import ../rules/inquiries { Inquiry }
import ../rules/plan_check { best_plan }
import ../rules/plan_rules { Plan }
import ../rules/steps { Step, steps_of }
import ../rules/ticks { Ticks }
import ./ledger

pub data Form {
  from: time.Date? = date_of(0),
  to: time.Date? = date_of(nights_in_year - 1),
  closes_gaps: Bool = true,
}

pub type Progress = unasked | searching | found(Plan) | too_crowded | withdrawn

// All that a plan depends on.
data SearchInput { books: Books, choices: Choices }

pub var form = Form {}
var ticks = Ticks()
var asked: SearchInput? = none
var reached = Progress.unasked

pub live bad_period: BadPeriod? = problem_with(@form)

// The positions of the unticked inquiries, among those that are still refused.
pub live left_out = @ticks.left_out(ledger.books.refused)

live input: SearchInput? = input_for(ledger.books, @form, @left_out)
pub live period = @input?.choices.period

// An answer to any other input is never shown, even for the moment before it's forgotten.
pub live progress: Progress = if @asked is none or @asked == @input { @reached } else { :withdrawn }

pub live plan: Plan? = if @progress is :found(plan) { plan } else { none }
pub live steps: List<Step> = @plan.map(plan => steps_of(plan, ledger.books)) else []

// Without this, undoing a change would bring the plan back.
task follow_input {
  restart on @input

  if @asked != @input { withdraw() }
}

pub action find() {
  restart if running

  SearchInput { books, choices } = copy (@input else return)
  @asked = @input
  @reached = :searching

  // If a worker can't be had, the page waits for the search.
  answer = (await worker.run(() => answer_for(books, choices))) else answer_for(books, choices)
  @reached = answer
}

pub fn reset() {
  withdraw()
  @form = Form {}
  @ticks = Ticks()
}

pub fn set_form(next: Form) { @form = next }

pub fn set_ticked(inquiry: Inquiry, is_ticked: Bool) {
  @ticks.set(inquiry, is_ticked, ledger.books.refused)
}

// Runs `keep`, which saves a shuffle or a plan. That ends Redo, so from then on a booking in any
// tab takes a ticked inquiry before an unticked one that's just like it. The ticks change last,
// since the plan that's being kept depends on them.
pub fn keeping_ticks(keep: fn()) {
  var renumbered = copy @ticks
  renumbered.put_ticked_last(ledger.books.refused)
  keep()
  @ticks = renumbered
}

fn withdraw() {
  find.stop()
  @asked = none
  @reached = if @reached is :unasked | :too_crowded { :unasked } else { :withdrawn }
}

fn answer_for(books: Books, choices: Choices) -> Progress {
  if best_plan(books, choices) is some(plan) { :found(plan) } else { :too_crowded }
}

fn problem_with(form: Form) -> BadPeriod? {
  _ = period_between(form.from, form.to) catch problem { return problem }
  none
}

fn input_for(books: Books, form: Form, left_out: [Size]) -> SearchInput? {
  days = period_between(form.from, form.to) catch _ { return none }
  SearchInput { books, choices: Choices { period: days, closes_gaps: form.closes_gaps, left_out } }
}
