// What the person has chosen to look at.
import ../rules/filters { Filter, Pick }
import ../rules/survey { losses_in }
import ./ledger

pub var filter = Filter {}

pub live losses = ledger.losses.filter(loss => @filter.shows_loss(loss))

// A gap is in view if any of its nights is.
pub live gaps =
  ledger.findings.gaps.filter(gap => { losses_in(gap).any(loss => @filter.shows_loss(loss)) })

pub fn toggle(pick: Pick) { @filter.toggle(pick) }

pub fn clear_filter() { @filter = Filter {} }
