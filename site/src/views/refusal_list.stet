// The table of refused inquiries.
import fields
import time
import extra/data_table { column }
import ../rules/books { Refusal }
import ../rules/dates
import ../rules/inquiries { Outcome }
import ../state/focus
import ../state/selection
import ./words

data Row { position: Size, arrival: time.Date, worth: Int, outcome: Outcome }
pub Row is fields.Fields

fn row_for(refusal: Refusal) -> Row {
  Row {
    position: refusal.position,
    arrival: dates.date_of(refusal.inquiry.span.first),
    worth: refusal.inquiry.worth(),
    outcome: refusal.verdict.outcome(),
  }
}

pub view RefusalList() {
  live columns = [
    column("arrival", "Inquiry"),
    column("worth", "Worth", width: 78),
    column("outcome", "Verdict", width: 100),
  ]
  live table = data_table.table(
    focus.refusals.map(row_for),
    row => "{row.position}",
    @columns,
    default_sort: "outcome,-worth",
    is_paged: false,
  )

  <data_table.Table
    table={@table}
    label="Refused inquiries"
    empty="No inquiries were refused for these rooms and seasons."
    cards={false}
    class="list-table"
  >
    view cell(row, field) {
      match field {
        "arrival" => <InquiryLink position={row.position}/>
        "worth" => "{words.euros(row.worth)}"
        else => <OutcomeBadge outcome={row.outcome}/>
      }
    }
  </data_table.Table>
}

view InquiryLink(position: Size) {
  refusal = focus.refusals.first_where(it => it.position == position) else return
  inquiry = refusal.inquiry

  <button
    class="plain row-link"
    aria-current={if selection.refusal?.position == position { "true" } else { none }}
    on.click={selection.select_refusal(refusal)}
  >
    <span><b>{inquiry.guest}</b><small>" · {inquiry.room_type.label}"</small></span>
    <small>"{words.nights(inquiry.span.size())} from {words.date(inquiry.span.first)}"</small>
  </button>
}

pub view OutcomeBadge(outcome: Outcome) {
  <span
    class="badge"
    class.primary={outcome is :shuffle}
    class.success={outcome is :free}
    class.danger={outcome is :blocked}
    class.warning={outcome is :short}
  >
    {outcome.label}
  </span>
}
