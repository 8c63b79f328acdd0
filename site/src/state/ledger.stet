// The books, which are saved in the browser, and all that follows from them.
import storage
import extra/undo
import widgets/toasts
import ../rules/books { Books }
import ../rules/changes { Change }
import ../rules/made_up
import ../rules/survey { Survey }

// This year was picked because it has a long shuffle to show, and a guest who blocks another.
const first_seed = 10

var history = undo.History<Books>.new(max_steps: 100)

// Undo would erase another tab's work, so a change from outside ends the history.
live store = storage.slot("books", first_year(), on.outside_change: forget_history())

pub live books = @store.value
pub live is_unreadable = @store.is_unreadable
pub live findings = Survey.of(@books.calendar, @books.minimums)
pub live losses = @findings.losses()
pub live refusals = @books.refusals()
pub live can_undo = @history.can_undo()
pub live can_redo = @history.can_redo()

pub fn first_year() -> Books { made_up.year(first_seed) }

// Makes a change to the books, and says what was done.
pub fn make(change: Change, message: Str) {
  save_change(change.applied_to(@books) else panic("a change is only offered if it works"), message)
}

// The claim in app.stet about what may be saved is made of this call.
fn save_change(next: Books, message: Str) { replace_books(next, message) }

// Replaces the books as one step that can be undone. Outside this file, only the Data dialog may.
pub fn replace_books(next: Books, message: Str) {
  if not is_up_to_date() { return }
  @history.record(@books)
  @store.set(next)
  offer_undo(message)
}

pub fn undo() {
  if not is_up_to_date() { return }
  var restored = copy @books
  if @history.undo(edit restored) { @store.set(restored) }
  offer_undo.stop()
}

pub fn redo() {
  if not is_up_to_date() { return }
  var restored = copy @books
  if @history.redo(edit restored) { @store.set(restored) }
}

// Catches up with any other tab, whose news may not have come yet. If that changes the books, what
// was asked for was meant for other books, and saving it would erase that tab's work.
fn is_up_to_date() -> Bool {
  shown = copy @books
  @store.read_again()
  if @books == shown { return true }
  toasts.show("Another tab has just changed the books, so nothing was done here.", kind: :warning)
  false
}

// Only the latest change has a toast, so its button never undoes a different one.
action offer_undo(message: Text) {
  restart if running

  if await toasts.show_with_button(message, "Undo") { undo() }
}

fn forget_history() {
  @history.clear()
  offer_undo.stop()
}
