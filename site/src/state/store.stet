// Keeps the books in the browser's storage, and follows what other tabs save there.
import json
import storage
import widgets/toasts
import ../rules/books { Books }
import ../rules/made_up

const key = "books"

// The books, and any spaces that are written after their JSON.
type Entry = (Books, Text)

// `on.outside_change` runs when another tab's books have taken the place of this one's.
pub helper saved_books(on.outside_change) {
  // The slot loads the books once, and then only writes them. It keeps a copy of any text that it
  // can't read, and puts up a notice if a save fails. From then on it would ignore other tabs, so
  // following those is always the job of `catch_up`.
  live slot = storage.slot(key, (made_up.first_year(), ""), from_text: from_text, to_text: to_text)
  live watcher = storage.watch(key, on.outside_change: catch_up())

  // These are the books on show, with any changes that couldn't be saved.
  pub var books = @slot.value.0
  pub var is_unreadable = @slot.is_unreadable

  // What was in the storage when this tab last looked.
  var seen = Storage.get(:local, key)

  // Whether another tab's books have come in since a save failed.
  var has_caught_up = false

  // Takes in what another tab has saved. Returns whether that changed the books or the warning.
  pub fn catch_up() -> ignorable Bool {
    latest = Storage.get(:local, key)
    if latest == @seen { return false }
    has_unsaved = @slot.has_failed and books_in(@seen) != @books
    theirs = books_in(latest)
    is_news = @is_unreadable != (theirs is none)
    @seen = latest
    @is_unreadable = theirs is none

    // Emptying the storage saves nothing, and may be how space was made for the unsaved changes.
    if latest is none and has_unsaved { return is_news }
    saved = theirs else return is_news
    differs = saved != @books
    if has_unsaved and differs {
      // This stays up, since whoever made those changes is now looking at the other tab.
      message = "Another tab has saved the books, so this tab's unsaved changes are gone."
      toasts.show(message, kind: :warning, duration: 0s)
    }

    @books = saved
    @has_caught_up = @slot.has_failed
    on.outside_change()
    is_news or differs
  }

  // The books are shown even if they can't be saved.
  pub fn save(next: Books) {
    // The slot skips a text that it has had already, even if unreadable text has since replaced it.
    // The same books with a space after them are new to it.
    if @is_unreadable { @slot.set((copy next, " ")) }
    @slot.set((copy next, ""))

    // The slot only tells of the first failure in a row, but after catching up this one is news.
    if @slot.has_failed and @has_caught_up {
      toasts.show("Your changes couldn't be saved on this device.", kind: :error)
    }

    @books = next
    @is_unreadable = @is_unreadable and @slot.has_failed
    @seen = Storage.get(:local, key)
    @has_caught_up = false
  }
}

fn from_text(text: Str) -> Entry? { (try json.try_decode<Books>(text), "") }

fn to_text(entry: Entry) -> Text { json.encode(entry.0) + entry.1 }

// Returns none if the text can't be read. Empty storage stands for the first year.
fn books_in(stored: Text?) -> Books? {
  if stored is some(text) { json.try_decode<Books>(text) } else { made_up.first_year() }
}
