// The books on show, and the only ways to change them: a change, another year, Undo and Redo.
import extra/undo
import widgets/toasts
import ../rules/books { Books }
import ../rules/changes { Change }
import ./store

pub const most_undo_steps = 100

type Standing = current | overtaken

var history = undo.History<Books>.new(max_steps: most_undo_steps)

// Undo would erase another tab's work, so a change from outside ends the history.
live stored = store.saved_books(on.outside_change: forget_history())

pub live books = @stored.books
pub live is_unreadable = @stored.is_unreadable
pub live can_undo = @history.can_undo()
pub live can_redo = @history.can_redo()

// Makes a change to the books, and says what was done.
pub fn make(change: Change, message: Str) {
  save_change(change.applied_to(@books) else panic("a change is only offered if it works"), message)
}

// The claim in app.stet about what may be saved is made of this call.
fn save_change(next: Books, message: Str) { replace_books(next, message) }

// Replaces the books as one step that can be undone. Outside this file, only the Data dialog may.
// Returns false if another tab's work is in the way.
pub fn replace_books(next: Books, message: Str) -> ignorable Bool {
  if catch_up() == :overtaken { return false }
  @history.record(@books)
  @stored.save(next)
  offer_undo(message)
  true
}

pub fn undo() {
  if catch_up() == :overtaken { return }
  var restored = copy @books
  if @history.undo(edit restored) { @stored.save(restored) }
  offer_undo.stop()
}

pub fn redo() {
  if catch_up() == :overtaken { return }
  var restored = copy @books
  if @history.redo(edit restored) { @stored.save(restored) }
}

// Takes in any other tab's work, whose news may not have come yet. If that overtakes this tab, what
// was asked for was meant for other books, and saving it would erase that work, so this says that
// it won't be done.
fn catch_up() -> Standing {
  if not @stored.catch_up() { return :current }
  toasts.show("Another tab has just changed the books, so nothing was done here.", kind: :warning)
  :overtaken
}

// Only the latest change has a toast, so its button never undoes a different one.
action offer_undo(message: Text) {
  restart if running

  if await toasts.show_with_button(message, "Undo") { undo() }
}

fn forget_history() {
  @history.clear()
  offer_undo.stop()
}
