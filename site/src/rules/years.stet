// Says whether some books are another year, or the same year after some changes.
//
// A file in which a guest has other nights is another year, but "Change nights" doesn't make one,
// though both may leave the very same calendar. Undo and other tabs only see what was saved, so the
// books carry an edition, which goes up when another year is put in. Only this file works with it.
import ./books { Books }
import ./made_up

// Two sets of books are the same year just when these are equal. No booking, move, minimum or
// change of nights alters it. The arrivals tell apart years that come with the same edition, as
// when the browser's storage is cleared.
pub type Identity { edition: Int, arrivals: List<(Text, Int)> }

pub fn identity(books: Books) -> Identity {
  arrivals = roster(books).map(((guest, arrival, _)) => (guest, arrival))
  Identity { edition: books.edition, arrivals }
}

// Returns `incoming` as it's saved in the place of `outgoing`. It's another year unless it has the
// same guests for the same nights, whatever its rooms, closures and minimums.
pub fn put_in_place(outgoing: Books, incoming: Books) -> Books {
  claim result == Books { ..incoming, edition: result.edition }
  claim (result.edition == outgoing.edition) == (roster(incoming) == roster(outgoing))

  is_another_year = roster(incoming) != roster(outgoing)
  Books { ..incoming, edition: outgoing.edition + Int(is_another_year) }
}

// Whether these are the first made-up year exactly as it came, however many years came in between.
pub fn is_untouched_first(books: Books) -> Bool {
  books == Books { ..made_up.first_year(), edition: books.edition }
}

// Everyone who stayed or asked, with their nights.
fn roster(books: Books) -> List<(Text, Int, Int)> {
  guests = books.calendar.stays.map(it => (it.guest, Int(it.span.first), it.span.end))
  inquirers = books.refused.map(it => (it.guest, Int(it.span.first), it.span.end))
  (guests + inquirers).sorted()
}
