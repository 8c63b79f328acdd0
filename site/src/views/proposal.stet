// Draws the selected inquiry or the plan's bookings, and the moves that are proposed, over the room
// calendar.
import ../rules/books { Refusal }
import ../rules/calendar { Move }
import ../rules/dates { Span }
import ../rules/house { Room, RoomType }
import ../rules/steps { Step }
import ../state/ledger
import ../state/selection
import ./blocks { Block }
import ./layout { Layout, Row, left, row_height }

data Arrow { span: Span, from: Row, to: Room, is_newcomer: Bool = false }

const arrow_inset = 6
const arrow_spacing = 10

pub view Proposal(rows: Layout) {
  if selection.refusal is some(refusal) {
    <Wanted key={refusal.position} refusal={refusal} rows={rows}/>
  }
  <Bookings rows={rows}/>
  if not selection.is_previewing { <Arrows rows={rows}/> }
}

// The inquiry waits in its lane, and drops into its room in the preview.
view Wanted(refusal: Refusal, rows: Layout) {
  inquiry = refusal.inquiry
  row: Row = if selection.is_previewing and refusal.verdict is :fits(shuffle) {
    :room(shuffle.room)
  } else {
    :lane(inquiry.room_type, 0)
  }

  top = rows.top(row) else return

  <Band span={inquiry.span} room_type={inquiry.room_type} rows={rows}/>
  if refusal.verdict is :full(nights) {
    for night in nights {
      span = Span { first: night, end: night + 1 }
      <Band span={span} room_type={inquiry.room_type} rows={rows} is_full={true}/>
    }
  }
  <Block span={inquiry.span} top={top} class="wanted"><span>{inquiry.guest}</span></Block>
}

// A plan's bookings wait and drop in the same way.
view Bookings(rows: Layout) {
  starts = layout.starting_rows(selection.steps)

  for i, step in selection.steps key i {
    if step.action is not :book(_) { continue }
    top = rows.top(if selection.is_previewing { :room(step.to) } else { starts[i] }) else continue
    <Block span={step.span} top={top} class="wanted" class.picked={selection.picked_step == i}>
      <span class="step">"{i + 1}"</span>
      <span>{step.guest}</span>
    </Block>
  }
}

// Marks some nights in all of the rooms of one type.
view Band(span: Span, room_type: RoomType, rows: Layout, is_full: Bool = false) {
  lane = rows.top(:lane(room_type, 0)) else return

  <div
    class={if is_full { "band full" } else { "band" }}
    style.left="{left(span.first)}px"
    style.width="{left(span.size())}px"
    style.top="{lane + row_height}px"
    style.height="{room_type.rooms().size * row_height}px"
  ></div>
}

fn arrow_for(move: Move) -> Arrow {
  stay = ledger.books.calendar.stays[move.stay]
  Arrow { span: stay.span, from: :room(stay.room), to: move.to }
}

fn newcomer_arrow(refusal: Refusal) -> List<Arrow> {
  :fits(shuffle) = refusal.verdict else return []
  lane = Row.lane(refusal.inquiry.room_type, 0)
  [Arrow { span: refusal.inquiry.span, from: lane, to: shuffle.room, is_newcomer: true }]
}

fn plan_arrows(steps: [Step]) -> List<Arrow> {
  starts = layout.starting_rows(steps)
  List.filled_by(steps.size, i => {
    Step { action, span, to, .. } = steps[i]
    Arrow { span, from: starts[i], to, is_newcomer: action is :book(_) }
  })
}

view Arrows(rows: Layout) {
  live arrows = if selection.is_on_plan {
    plan_arrows(selection.steps)
  } else {
    selection.moves.map(move => arrow_for(move)) + (selection.refusal.map(newcomer_arrow) else [])
  }

  <svg class="arrows" width={layout.year_width} height={rows.height()} aria-hidden="true">
    for i, arrow in @arrows key i {
      from = rows.top(arrow.from) else continue
      to = rows.top(:room(arrow.to)) else continue

      // An arrow starts at the end of its stay, clear of the name and of other arrows.
      crowd = @arrows[..i].count(
        other => other.span.end == arrow.span.end and other.to.room_type == arrow.to.room_type
      )
      x = left(arrow.span.end) - arrow_inset - arrow_spacing * crowd
      <Pointer
        x={x}
        from={from + row_height / 2}
        to={to + row_height / 2}
        is_newcomer={arrow.is_newcomer}
      />
    }
  </svg>
}

view Pointer(x: Int, from: Int, to: Int, is_newcomer: Bool) {
  direction = if to > from { 1 } else { -1 }
  head = to - 11 * direction

  <g class={if is_newcomer { "arrow newcomer" } else { "arrow" }}>
    <line class="halo" x1={x} y1={from} x2={x} y2={head}/>
    <polygon points="{x - 5},{head} {x + 5},{head} {x},{head + 9 * direction}"/>
    <line class="shaft" x1={x} y1={from} x2={x} y2={head}/>
    <circle cx={x} cy={from} r="3"/>
  </g>
}
