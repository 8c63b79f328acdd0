// The books, which are saved in the browser, and the changes that can be undone.
import json
import storage
import extra/undo
import widgets/toasts
import ../rules/books { Books }
import ../rules/changes { Change }
import ../rules/made_up

pub const most_undo_steps = 100

var history = undo.History<Books>.new(max_steps: most_undo_steps)

// Undo would erase another tab's work, so a change from outside ends the history.
live store = storage.slot("books", made_up.first_year(), on.outside_change: forget_history())

// From a failed save until one works, the slot holds on to the unsaved books and ignores other
// tabs, so this file watches them itself. `seen_text` is what was saved when it last looked, and
// `their_books` is another tab's work, while that stands in for the slot's.
var seen_text: Text? = none
var their_books: Books? = none
live other_tabs = storage.watch("books", on.outside_change: look_past_failed_save())

pub live books = @their_books else @store.value
pub live is_unreadable = if @store.has_failed { seen_books() is none } else { @store.is_unreadable }
pub live can_undo = @history.can_undo()
pub live can_redo = @history.can_redo()

// Makes a change to the books, and says what was done.
pub fn make(change: Change, message: Str) {
  save_change(change.applied_to(@books) else panic("a change is only offered if it works"), message)
}

// The claim in app.stet about what may be saved is made of this call.
fn save_change(next: Books, message: Str) { replace_books(next, message) }

// Replaces the books as one step that can be undone. Outside this file, only the Data dialog may.
// Returns false if another tab's work is in the way.
pub fn replace_books(next: Books, message: Str) -> ignorable Bool {
  if not is_up_to_date() { return false }
  @history.record(@books)
  save(next)
  offer_undo(message)
  true
}

pub fn undo() {
  if not is_up_to_date() { return }
  var restored = copy @books
  if @history.undo(edit restored) { save(restored) }
  offer_undo.stop()
}

pub fn redo() {
  if not is_up_to_date() { return }
  var restored = copy @books
  if @history.redo(edit restored) { save(restored) }
}

fn save(next: Books) {
  // The slot leaves unreadable text alone if it's given the value that it has, so it first gets one
  // that differs in nothing that's shown.
  if @store.is_unreadable and next == @store.value {
    @store.set(Books { ..next, edition: next.edition + 1 })
  }

  @store.set(next)

  // The slot only tells of the first failure in a row, but after catching up this one is news.
  if @store.has_failed and @their_books is not none {
    toasts.show("Your changes couldn't be saved on this device.", kind: :error)
  }

  @their_books = none
  @seen_text = Storage.get(:local, "books")
}

// Catches up with any other tab, whose news may not have come yet. If that changes the books, what
// was asked for was meant for other books, and saving it would erase that tab's work.
fn is_up_to_date() -> Bool {
  shown = (copy @books, @is_unreadable)
  @store.read_again()
  look_past_failed_save()
  if (@books, @is_unreadable) == shown { return true }
  toasts.show("Another tab has just changed the books, so nothing was done here.", kind: :warning)
  false
}

// After a failed save, puts what another tab has saved since in the place of this tab's books.
fn look_past_failed_save() {
  if not @store.has_failed { return }
  latest = Storage.get(:local, "books")
  if latest == @seen_text { return }
  has_unsaved = seen_books() != @books
  @seen_text = latest

  // Emptying the storage saves nothing, and may be how space was made for the unsaved changes.
  if latest is none and has_unsaved { return }
  saved = seen_books() else return
  if has_unsaved and saved != @books {
    // This stays up, since whoever made those changes is now looking at the other tab.
    message = "Another tab has saved the books, so this tab's unsaved changes are gone."
    toasts.show(message, kind: :warning, duration: 0s)
  }

  @their_books = saved
  forget_history()
}

// Returns none if they can't be read.
fn seen_books() -> Books? {
  if @seen_text is some(text) { json.try_decode<Books>(text) } else { made_up.first_year() }
}

// Only the latest change has a toast, so its button never undoes a different one.
action offer_undo(message: Text) {
  restart if running

  if await toasts.show_with_button(message, "Undo") { undo() }
}

fn forget_history() {
  @history.clear()
  offer_undo.stop()
}
