// A guesthouse's dashboard of the gaps between guests that are too short to sell.
import notices
import widgets/toasts
import widgets/tooltips
import ./rules/books { Books }
import ./rules/calendar { keeps_guests, makes_moves, moves_only_departure }
import ./rules/made_up
import ./state/departure
import ./state/ledger
import ./state/replacement
import ./state/selection
import ./views/about { About }
import ./views/charts { Charts, Picks }
import ./views/data_dialog { AskToReplace, DataDialog }
import ./views/details { Details }
import ./views/headline { Headline }
import ./views/lists { Lists }
import ./views/masthead { Masthead }
import ./views/minimums { MinimumStays }
import ./views/nights_dialog { AskForNights }
import ./views/room_calendar { RoomCalendar }

// Whatever any button saves changes only the minimum stays, or only the departure of the stay
// that's being asked about in this very year, or else is the shuffle that's on show.
claim before ledger.save_change(next, _) {
  next == Books { ..ledger.books, minimums: next.minimums }
    or (departure.question is some(asked)
      and asked.books == ledger.books
      and next == Books { ..ledger.books, calendar: next.calendar }
      and moves_only_departure(ledger.books.calendar, asked.position, next.calendar))
    or (selection.proposal == next
      and next.minimums == ledger.books.minimums
      and keeps_guests(ledger.books.calendar, next.calendar)
      and makes_moves(ledger.books.calendar, selection.moves, next.calendar))
}

claim never uses departure.save except [AskForNights]

// The only other ways to change the books are Undo, Redo and putting in another year.
claim never uses ledger.replace_books except [ledger.save_change, DataDialog]
claim never uses Storage.set except [ledger.replace_books, ledger.undo, ledger.redo]

// Any year but the untouched first one is replaced only on a yes to a question about that very
// year.
claim before replacement.replace_year(next, _) {
  Books { ..ledger.books, edition: 0 } == made_up.first_year()
    or any replacement.take_question() returned some(asked) {
      asked.outgoing == ledger.books and asked.incoming == next
    }
}

claim never uses ledger.replace_books except [ledger.save_change, replacement.replace_year]
claim never uses replacement.take_question except [AskToReplace]

// Nothing is saved without first looking for another tab's work.
claim before Storage.set { ledger.catch_up() returned :current }

type Overlay = data | about

view Page() {
  var overlay: Overlay? = none

  <div on.keydown.escape={selection.clear()}>
    <div class="night">
      <div class="page-width">
        <Masthead on.open_data={@overlay = :data} on.open_about={@overlay = :about}/>
        <Headline/>
      </div>
    </div>
    <main class="page-width">
      if ledger.is_unreadable {
        <p class="alert warning" role="alert">
          "The year that was saved in this browser can't be read, so this is the first made-up "
          "year. Any change that you make will take the saved one's place."
        </p>
      }
      <Charts/>
      <div class="controls">
        <Picks/>
        <MinimumStays/>
      </div>
      <div class="workbench">
        <RoomCalendar/>
        <Details/>
        <Lists/>
      </div>
    </main>
    if @overlay == :data { <DataDialog on.close={@overlay = none}/> }
    if @overlay == :about { <About on.close={@overlay = none}/> }
    if departure.question is some(question) { <AskForNights stay={question.stay()}/> }
    <toasts.ToastList class.above-notice={not notices.all.is_empty()}/>
    <tooltips.Tooltips/>
  </div>
}
