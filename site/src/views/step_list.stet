// The table of a plan's bookings and moves, and the inquiries that are left out of it.
import fields
import extra/data_table { column }
import ../rules/inquiries { Inquiry }
import ../rules/steps { Step }
import ../state/ledger
import ../state/planner
import ../state/selection
import ./words

data Row { index: Size, guest: Text }
pub Row is fields.Fields

pub view StepList() {
  live columns = [
    column("guest", "Bookings and moves", sortable: false),
    column("index", "Book", sortable: false, width: 64),
  ]
  live table = data_table.table(
    List.filled_by(planner.steps.size, index => Row { index, guest: planner.steps[index].guest }),
    row => "{row.index}",
    @columns,
    is_paged: false,
  )

  <data_table.Table table={@table} label="Bookings and moves" cards={false} class="list-table">
    view cell(row, field) {
      step = planner.steps.get(row.index) else return
      if field == "guest" {
        <StepLink index={row.index} step={step}/>
      } else if step.action is :book(position) {
        <Tick inquiry={ledger.books.refused[position]} is_ticked={true}/>
      }
    }
  </data_table.Table>
}

view StepLink(index: Size, step: Step) {
  <button
    class="plain row-link"
    aria-current={if selection.picked_step == index { "true" } else { none }}
    on.click={selection.select_step(index)}
  >
    <span>
      <span class="step">"{index + 1}"</span>
      " "
      <b>{step.guest}</b>
    </span>
    <small>"{words.stay_dates(step.span)} · {route(step)}"</small>
  </button>
}

pub view LeftOut() {
  <fieldset class="left-out-list">
    <legend>"Left out"</legend>
    for position in planner.left_out {
      inquiry = ledger.books.refused[position]
      <label>
        <Tick inquiry={inquiry} is_ticked={false}/>
        <span><b>{inquiry.guest}</b>" "<small>{words.stay_dates(inquiry.span)}</small></span>
      </label>
    }
  </fieldset>
}

view Tick(inquiry: Inquiry, is_ticked: Bool) {
  <input
    type="checkbox"
    aria-label="Book {inquiry.guest}, {words.stay_dates(inquiry.span)}"
    checked={is_ticked}
    on.change={
      planner.set_ticked(inquiry, checked)
      selection.find_plan()
    }
  />
}

fn route(step: Step) -> Text {
  match step.action {
    :move(_, from) => "{from.label} → {step.to.label}"
    :book(_) => "booked into {step.to.label}"
  }
}
