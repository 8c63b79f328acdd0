// Draws the selected inquiry or the plan's bookings, and the moves that are proposed, over the room
// calendar.
import ../rules/books { Refusal }
import ../rules/dates { Span }
import ../rules/house { RoomType }
import ../state/selection
import ./blocks { Block }
import ./layout { Layout, left, row_height }

const arrow_inset = 6
const arrow_spacing = 10

pub view Proposal(rows: Layout) {
  if selection.refusal is some(refusal) { <WantedNights refusal={refusal} rows={rows}/> }

  // Without the key, one inquiry's block would slide into the place of the next that's selected.
  <Bookings key={selection.refusal?.position} rows={rows}/>
  if not selection.is_previewing { <Arrows rows={rows}/> }
}

// Marks the nights that were asked for. An inquiry that doesn't fit is no booking, so it's drawn
// here, waiting in its lane.
view WantedNights(refusal: Refusal, rows: Layout) {
  inquiry = refusal.inquiry

  <Band span={inquiry.span} room_type={inquiry.room_type} rows={rows}/>
  if refusal.verdict is :full(nights) {
    for night in nights {
      span = Span { first: night, end: night + 1 }
      <Band span={span} room_type={inquiry.room_type} rows={rows} is_full={true}/>
    }
  }
  if refusal.verdict is not :fits(_) and rows.top(:lane(inquiry.room_type, 0)) is some(top) {
    <Block key={refusal.position} span={inquiry.span} top={top} class="wanted">
      <span>{inquiry.guest}</span>
    </Block>
  }
}

// Each booking waits in its lane, and drops into its room in the preview. Only a plan lists its
// bookings, so only those have numbers.
view Bookings(rows: Layout) {
  starts = layout.starting_rows(selection.steps)

  for i, step in selection.steps key i {
    if step.action is not :book(_) { continue }
    top = rows.top(if selection.is_previewing { :room(step.to) } else { starts[i] }) else continue
    <Block span={step.span} top={top} class="wanted" class.picked={selection.picked_step == i}>
      if selection.is_plan_drawn { <span class="step">"{i + 1}"</span> }
      <span>{step.guest}</span>
    </Block>
  }
}

// Marks some nights in all of the rooms of one type.
view Band(span: Span, room_type: RoomType, rows: Layout, is_full: Bool = false) {
  lane = rows.top(:lane(room_type, 0)) else return

  <div
    class={if is_full { "band full" } else { "band" }}
    style.left="{left(span.first)}px"
    style.width="{left(span.size())}px"
    style.top="{lane + row_height}px"
    style.height="{room_type.rooms().size * row_height}px"
  ></div>
}

view Arrows(rows: Layout) {
  steps = selection.steps
  starts = layout.starting_rows(steps)

  <svg class="arrows" width={layout.year_width} height={rows.height()} aria-hidden="true">
    for i, step in steps key i {
      from = rows.top(starts[i]) else continue
      to = rows.top(:room(step.to)) else continue

      // An arrow starts at the end of its stay, clear of the name and of other arrows.
      crowd = steps[..i].count(
        other => other.span.end == step.span.end and other.to.room_type == step.to.room_type
      )
      x = left(step.span.end) - arrow_inset - arrow_spacing * crowd
      <Pointer
        x={x}
        from={from + row_height / 2}
        to={to + row_height / 2}
        is_newcomer={step.action is :book(_)}
      />
    }
  </svg>
}

view Pointer(x: Int, from: Int, to: Int, is_newcomer: Bool) {
  direction = if to > from { 1 } else { -1 }
  head = to - 11 * direction

  <g class={if is_newcomer { "arrow newcomer" } else { "arrow" }}>
    <line class="halo" x1={x} y1={from} x2={x} y2={head}/>
    <polygon points="{x - 5},{head} {x + 5},{head} {x},{head + 9 * direction}"/>
    <line class="shaft" x1={x} y1={from} x2={x} y2={head}/>
    <circle cx={x} cy={from} r="3"/>
  </g>
}
