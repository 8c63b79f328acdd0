// The refused inquiry that's being looked into.
import ../rules/books { Refusal }
import ../rules/calendar { Move }
import ./ledger
import ./viewport

var position: Size? = none

pub live refusal: Refusal? = ledger.refusals.first_where(it => it.position == @position)

// The moves that are being proposed, if there are any.
pub live moves: List<Move> = if @refusal?.verdict is some(:fits(plan)) { plan.moves } else { [] }

pub fn select_refusal(chosen: Refusal) {
  @position = chosen.position
  span = chosen.inquiry.span
  viewport.center_on(F64(span.first + span.end) / 2.0)
}

pub fn clear() { @position = none }
