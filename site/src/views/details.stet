// Says what could have been done about whatever is selected.
import icons { Icon }
import ../rules/books { Refusal }
import ../rules/calendar { Move }
import ../rules/gaps { Gap }
import ../rules/plan_rules { Plan }
import ../rules/steps
import ../state/analysis
import ../state/focus
import ../state/ledger
import ../state/planner
import ../state/selection
import ../state/viewport
import ./downloads
import ./explanations
import ./gap_list { CauseBadge }
import ./refusal_list { OutcomeBadge }
import ./vacancies { Vacancies }
import ./words

pub view Details() {
  <section id="details" class="panel" aria-label="Details" aria-live="polite" tabindex="-1">
    if selection.refusal is some(refusal) {
      <RefusalDetails refusal={refusal}/>
    } else if selection.gap is some(gap) {
      <GapDetails gap={gap}/>
    } else if selection.plan is some(plan) {
      <PlanDetails plan={plan}/>
    } else if selection.is_on_plan and planner.progress is :searching {
      <p class="invitation muted">"Looking for the best plan…"</p>
    } else {
      <Invitation/>
    }
  </section>
}

view Invitation() {
  live fitting = focus.refusals.filter(it => it.verdict.outcome() == :shuffle)
  live weeklong = focus.refusals.count(it => it.inquiry.span.size() >= 7)

  <div class="invitation">
    <h2>"Could they have stayed?"</h2>
    <p class="verdict">
      "The house refused {focus.refusals.size.with_noun("inquiry", "inquiries")}, "
      "{@weeklong} of them for a week or more. Shifting other guests among equivalent rooms "
      "could have made space for {@fitting.size}, each taken by itself."
    </p>
    if @fitting.max_by(it => it.inquiry.worth()) is some(best) {
      <button class="primary" on.click={selection.select_refusal(best)}>
        <Icon name={icons.shuffle}/>
        "Show the biggest missed booking"
      </button>
    }
  </div>
}

view Heading(title: Str, facts: Str, children: view() = view() {}) {
  <header>
    <h2>{title}</h2>
    children()
    <button class="ghost icon small" aria-label="Close details" on.click={selection.clear()}>
      <Icon name={icons.x}/>
    </button>
  </header>
  <p class="facts">{facts}</p>
}

view RefusalDetails(refusal: Refusal) {
  inquiry = refusal.inquiry
  facts = [
    Text(inquiry.room_type.label),
    words.stay_dates(inquiry.span),
    "worth {words.euros(inquiry.worth())}",
    "asked {inquiry.source.phrase}",
  ]

  <Heading
    title="{inquiry.guest} wanted {words.nights(inquiry.span.size())}"
    facts={facts.join(" · ")}
  >
    <OutcomeBadge outcome={refusal.verdict.outcome()}/>
  </Heading>
  <p class="verdict">{explanations.of_verdict(ledger.books, refusal.verdict)}</p>
  <Moves moves={selection.moves}/>
  if refusal.verdict is :fits(shuffle) {
    <Actions
      label="Book {inquiry.guest} in"
      done="{inquiry.guest} is booked into {shuffle.room.label}."
    />
  } else if refusal.verdict is not :too_short(_) {
    <Vacancies inquiry={inquiry}/>
  }
}

view GapDetails(gap: Gap) {
  facts = [
    Text(gap.room.room_type.label),
    words.stay_dates(gap.span),
    "worth {words.euros(gap.worth())}",
  ]

  <Heading
    title="{words.nights(gap.span.size())} stranded in {gap.room.label}"
    facts={facts.join(" · ")}
  >
    <CauseBadge cause={gap.cause()}/>
  </Heading>
  <p class="verdict">{explanations.of_gap(ledger.books, gap)}</p>
  <Moves moves={selection.moves}/>
  <Actions label="Make the swap" done="The gap in {gap.room.label} is gone."/>
}

view PlanDetails(plan: Plan) {
  period = planner.period else return
  after = selection.proposal_findings?.losses() else analysis.losses
  missed = steps.passed_over(plan, period, analysis.refusals)

  <Heading
    title={if plan.is_empty() { "Nothing to change" } else { "The best plan" }}
    facts="For arrivals from {words.date(period.first)} to {words.date(period.end - 1)}"
  />
  <dl class="figures">
    <div><dt>"Money won"</dt><dd>{words.euros(plan.won(ledger.books))}</dd></div>
    <div><dt>"Bookings"</dt><dd>"{plan.bookings.size}"</dd></div>
    <div><dt>"Moves"</dt><dd>"{plan.moves.size}"</dd></div>
    <div>
      <dt>"The year's stranded money"</dt>
      <dd>
        "{words.euros(analysis.losses.sum(it => it.euros()))} → {words.euros(after.sum(it => it.euros()))}"
      </dd>
    </div>
  </dl>
  if not missed.is_empty() {
    <h3 id="passed-over">"Would fit alone, but not booked"</h3>
    <ul class="passed-over" aria-labelledby="passed-over" tabindex="0">
      for refusal in missed key refusal.position {
        inquiry = refusal.inquiry
        <li>
          <b>{inquiry.guest}</b>
          " {words.euros(inquiry.worth())} "
          <small>"{words.stay_dates(inquiry.span)} · {inquiry.room_type.label}"</small>
        </li>
      }
    </ul>
  }
  <Actions label="Keep this plan" done="The plan is kept.">
    <button on.click={downloads.save_plan()}>
      <Icon name={icons.download}/>"Download the plan"
    </button>
  </Actions>
}

// `label` is on the button that carries out the proposal, and `done` is said afterward.
view Actions(label: Str, done: Str, children: view() = view() {}) {
  after = selection.proposal_findings else return
  stranded = after.losses().size

  <footer>
    <div class="segmented" role="group" aria-label="What the calendar shows">
      <button aria-pressed={not selection.is_previewing} on.click={selection.preview(false)}>
        "Before"
      </button>
      <button aria-pressed={selection.is_previewing} on.click={selection.preview(true)}>
        "After"
      </button>
    </div>
    <p class="effect">"The year's stranded nights: {analysis.losses.size} → {stranded}"</p>
    children()
    <button class="primary" on.click={selection.carry_out(done)}>{label}</button>
  </footer>
}

view Moves(moves: [Move]) {
  <ol class="moves">
    for i, move in moves key move.stay {
      stay = ledger.books.calendar.stays[move.stay]
      <li>
        <button class="plain" on.click={viewport.show(stay.span)}>
          <span class="step">"{i + 1}"</span>
          <span><b>{stay.guest}</b>" {stay.room.label} → {move.to.label} "</span>
          <small>{words.stay_dates(stay.span)}</small>
        </button>
      </li>
    }
  </ol>
}
