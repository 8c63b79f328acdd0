// What follows from the books on show, before any filter.
import ../rules/survey { Survey }
import ./ledger

pub live findings = Survey.of(ledger.books.calendar, ledger.books.minimums)
pub live losses = @findings.losses()
pub live refusals = ledger.books.refusals()
