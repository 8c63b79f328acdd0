// Takes the choices for a plan, and says what came of the search.
import time
import ../rules/choices { BadPeriod }
import ../rules/dates
import ../rules/plan_rules { Plan }
import ../state/ledger
import ../state/planner { Form }
import ../state/selection
import ../state/viewport
import ./step_list { LeftOut, StepList }
import ./words

pub view PlanTab() {
  form = planner.form

  <form novalidate on.submit={ask()}>
    <DateField
      label="From"
      date={form.from}
      on.pick={planner.set_form(Form { ..planner.form, from: value })}
    />
    <DateField
      label="To"
      date={form.to}
      on.pick={planner.set_form(Form { ..planner.form, to: value })}
    />
    <label>
      <input
        type="checkbox"
        checked={form.closes_gaps}
        on.change={planner.set_form(Form { ..planner.form, closes_gaps: checked })}
      />
      "Also close gaps"
    </label>
    <button>"Find the best plan"</button>
  </form>
  if not planner.left_out.is_empty() { <LeftOut/> }
  <p class="progress" class.danger={planner.bad_period is not none} role="status">{status()}</p>
  if planner.plan is not none and selection.plan is none {
    <button class="small show-plan" on.click={return_to_plan()}>"Show the plan"</button>
  }
  if not planner.steps.is_empty() { <StepList/> }
}

// Only a field that's tied to a var tells of a date that's half typed, which has to count as
// missing.
view DateField(label: Str, date: time.Date?, on.pick: time.Date?) {
  var typed = date

  task follow_date {
    restart on date

    @typed = date
  }

  <label>
    {label}
    <input
      type="date"
      min="{dates.year}-01-01"
      max="{dates.year}-12-31"
      value={edit @typed}
      on.input={on.pick(@typed)}
    />
  </label>
}

fn ask() {
  if planner.bad_period is not none { return }
  selection.find_plan()
  viewport.bring_into_view()
}

fn return_to_plan() {
  selection.select_plan()
  viewport.bring_into_view()
}

fn status() -> Text {
  if planner.bad_period is some(problem) { return advice(problem) }
  match planner.progress {
    :unasked => "Only those who arrive from one day to the other may be moved or booked."
    :searching => "Searching…"
    :found(plan) => summary(plan)
    :too_crowded => "This period is too crowded to search. Try a shorter period."
    :withdrawn => "The plan was withdrawn, because the year or your choices changed."
  }
}

fn advice(problem: BadPeriod) -> Text {
  match problem {
    :missing => "Give a date for both “From” and “To”."
    :outside_year => "Both dates have to be in {dates.year}."
    :backward => "“From” can't be after “To”."
  }
}

fn summary(plan: Plan) -> Text {
  if plan.is_empty() { return "The best plan changes nothing." }
  bookings = plan.bookings.size.with_noun("booking", "bookings")
  moves = plan.moves.size.with_noun("move", "moves")
  "The best plan wins {words.euros(plan.won(ledger.books))}, with {bookings} and {moves}."
}
