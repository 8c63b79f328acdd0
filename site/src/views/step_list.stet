// The table of a plan's bookings and moves.
import fields
import extra/data_table { column }
import ../rules/steps { Step }
import ../state/planner
import ../state/selection
import ./words

data Row { index: Size, guest: Text }
pub Row is fields.Fields

pub view StepList() {
  live columns = [column("guest", "Bookings and moves", sortable: false)]
  live table = data_table.table(
    List.filled_by(planner.steps.size, index => Row { index, guest: planner.steps[index].guest }),
    row => "{row.index}",
    @columns,
    is_paged: false,
  )

  <data_table.Table table={@table} label="Bookings and moves" cards={false} class="list-table">
    view cell(row, _field) {
      if planner.steps.get(row.index) is some(step) { <StepLink index={row.index} step={step}/> }
    }
  </data_table.Table>
}

view StepLink(index: Size, step: Step) {
  <button
    class="plain row-link"
    aria-current={if selection.picked_step == index { "true" } else { none }}
    on.click={selection.select_step(index)}
  >
    <span>
      <span class="step">"{index + 1}"</span>
      " "
      <b>{step.guest}</b>
    </span>
    <small>"{words.stay_dates(step.span)} · {route(step)}"</small>
  </button>
}

fn route(step: Step) -> Text {
  match step.action {
    :move(_, from) => "{from.label} → {step.to.label}"
    :book(_) => "booked into {step.to.label}"
  }
}
