// The closures, stays and gaps on the room calendar.
import icons { Icon }
import ../rules/calendar { Stay }
import ../rules/dates { Span }
import ../rules/gaps { Gap }
import ../rules/house { Room }
import ../rules/survey { losses_in }
import ../state/focus
import ../state/ledger
import ../state/selection
import ./explanations
import ./headline { CauseIcon }
import ./layout { Layout, left }
import ./words

pub view Blocks(rows: Layout) {
  calendar = selection.shown_calendar

  for i, closure in calendar.closures key i {
    top = rows.top(:room(closure.room)) else continue
    <Block
      span={closure.span}
      top={top}
      class="closure"
      class.aside={is_aside(closure.room)}
      data-tip={explanations.of_closure(closure)}
    >
      <span>{closure.reason}</span>
    </Block>
  }

  // In a preview the inquirers are the last of the stays, but are drawn by Proposal.
  for i, stay in calendar.stays[..ledger.books.calendar.stays.size] key i {
    top = rows.top(:room(stay.room)) else continue
    <StayBlock position={i} stay={stay} top={top}/>
  }
  for gap in selection.shown_findings.gaps key gap.id() {
    top = rows.top(:room(gap.room)) else continue
    <GapBlock gap={gap} top={top}/>
  }
}

pub view Block(span: Span, top: Int, children: view(), ...div) {
  <div
    class="block"
    style.left="{left(span.first)}px"
    style.width="{left(span.size())}px"
    style.top="{top}px"
    ...
  >
    children()
  </div>
}

// Whether a room has nothing to do with what's selected.
fn is_aside(room: Room) -> Bool {
  selection.room_type is some(room_type) and room_type != room.room_type
}

view StayBlock(position: Size, stay: Stay, top: Int) {
  live step = selection.step_for(position)

  <Block
    span={stay.span}
    top={top}
    class="stay"
    class.left-out={is_aside(stay.room) or not focus.calendar_filter.allows(:source(stay.source))}
    class.moving={@step is not none}
    class.picked={@step is not none and @step == selection.picked_step}
    class.holding={selection.holders.has(position)}
    data-tip={explanations.of_stay(stay)}
  >
    if @step is some(i) { <span class="step">"{i + 1}"</span> }
    if stay.chose_room { <Icon name={icons.pin}/> }
    <span>{stay.guest}</span>
  </Block>
}

// The keyboard reaches gaps through their table, so Tab doesn't stop at each one here. A preview's
// gaps aren't in the books, and can't be selected.
view GapBlock(gap: Gap, top: Int) {
  live is_selected = selection.gap?.id() == gap.id()

  <Block
    span={gap.span}
    top={top}
    class="gap"
    class.selected={@is_selected}
    class.aside={selection.room_type is not none and not @is_selected}
    data-cause={gap.cause().name}
    data-tip="{words.euros(gap.worth())} stranded · {gap.cause().label}"
  >
    <button
      class="plain"
      tabindex="-1"
      aria-label="Gap in {gap.room.label} on {words.date(gap.span.first)}"
      disabled={selection.is_previewing}
      on.click={focus.select_gap(gap)}
    >
      for loss in losses_in(gap) key loss.night {
        <span class="loss" class.left-out={not focus.calendar_filter.shows_loss(loss)}>
          <CauseIcon cause={loss.cause}/>
        </span>
      }
    </button>
  </Block>
}
