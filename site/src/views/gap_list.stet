// The table of gaps.
import fields
import time
import extra/data_table { column }
import ../rules/dates
import ../rules/gaps { Cause, Gap }
import ../state/focus
import ../state/selection
import ./headline { CauseIcon }
import ./words

data Row { id: Text, arrival: time.Date, worth: Int, cause: Cause }
pub Row is fields.Fields

fn row_for(gap: Gap) -> Row {
  Row {
    id: gap.id(),
    arrival: dates.date_of(gap.span.first),
    worth: gap.worth(),
    cause: gap.cause(),
  }
}

pub view GapList() {
  live columns = [
    column("arrival", "Gap"),
    column("worth", "Worth", width: 72),
    column("cause", "Cause", width: 124),
  ]
  live table = data_table.table(
    focus.gaps.map(row_for),
    row => row.id,
    @columns,
    default_sort: "-worth",
    is_paged: false,
  )

  <data_table.Table
    table={@table}
    label="Gaps"
    empty="No nights are stranded here."
    cards={false}
    class="list-table"
  >
    view cell(row, field) {
      match field {
        "arrival" => <GapLink id={row.id}/>
        "worth" => "{words.euros(row.worth)}"
        else => <CauseBadge cause={row.cause}/>
      }
    }
  </data_table.Table>
}

view GapLink(id: Str) {
  gap = focus.gaps.first_where(it => it.id() == id) else return

  <button
    class="plain row-link"
    aria-current={if selection.gap == gap { "true" } else { none }}
    on.click={selection.select_gap(gap)}
  >
    <b>{gap.room.label}</b>
    <small>"{words.nights(gap.span.size())} from {words.date(gap.span.first)}"</small>
  </button>
}

pub view CauseBadge(cause: Cause) {
  <span class="badge cause-badge" data-cause={cause.name}>
    <CauseIcon cause={cause}/>{cause.short}
  </span>
}
