// The books, which are saved in the browser, and all that follows from them.
import storage
import ../rules/made_up
import ../rules/survey { Survey, losses_in }

const first_seed = 15

live store = storage.slot("books", made_up.year(first_seed))

pub live books = @store.value
pub live findings = Survey.of(@books.calendar, @books.minimums)
pub live losses = @findings.gaps.flat_map(losses_in)
pub live refusals = @books.refusals()
