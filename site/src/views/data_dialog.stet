// Replaces the year with another made-up one, or with the rows of a CSV file.
import browser
import icons { Icon }
import uploads
import widgets/dialog
import ../rules/books { Books }
import ../rules/house { longest_minimum }
import ../rules/made_up
import ../rules/sheet
import ../state/ledger
import ../state/replacement
import ./downloads

pub view DataDialog(on.close) {
  var problem: Text? = none

  fn offer_year(books: Books, message: Str) {
    @problem = none
    if replacement.offer(books, message) { on.close() }
  }

  fn offer_made_up(books: Books, message: Str) {
    // A file that's still being read would otherwise slip in under this question.
    open_file.stop()
    offer_year(books, message)
  }

  action open_file(file: File) {
    restart if running

    @problem = none
    text = await Files.read_text(file) else {
      @problem = "Nothing was changed, because that file isn't UTF-8 text."
      return
    }

    books = sheet.read(text, ledger.books.minimums) catch bad {
      @problem = "Nothing was changed. In row {bad.row}, {bad.reason}."
      return
    }

    offer_year(books, "The file is loaded.")
  }

  <dialog.Dialog aria-label="Stays and inquiries" on.close={on.close()}>
    <h2>"Stays and inquiries"</h2>
    <p>
      "This year has {contents(ledger.books)}. "
      "Your changes are kept in this browser, and nothing is sent anywhere."
    </p>
    <div class="row">
      <button
        on.click={offer_made_up(made_up.year(Random.below(1_000_000)), "Here's another year.")}
      >
        <Icon name={icons.dices}/>
        "Make up another year"
      </button>
      <button on.click={offer_made_up(made_up.first_year(), "The first year is back as it was.")}>
        <Icon name={icons.rotate_ccw}/>
        "Start over"
      </button>
    </div>
    <h3>"Write your own"</h3>
    <p>
      "Download the year, change it in a spreadsheet, and open it here. Each row is a stay, a "
      "closure or a refused inquiry. List the stays in the order in which they were booked."
    </p>
    <uploads.DropZone class="row" on.files={for file in value { open_file(file) }}>
      <button on.click={downloads.save_year()}><Icon name={icons.download}/>"Download CSV"</button>
      <uploads.FileButton
        accept=".csv,text/csv"
        multiple={false}
        on.files={for file in value { open_file(file) }}
      >
        <Icon name={icons.upload}/>
        "Open or drop a CSV"
      </uploads.FileButton>
    </uploads.DropZone>
    if @problem is some(message) { <p class="alert danger" role="alert">{message}</p> }
    <p>
      "A row such as "
      <code>"minimum,summer,,,4,,"</code>
      " sets a season's minimum stay, from 1 to "
      "{longest_minimum} nights. A season without one keeps the minimum on show."
    </p>
    <p>
      "Dates may be written as 2026-07-31, 7/31/2026 or 31.7.26. A file keeps to one order of day and "
      "month, and is refused if its dates don't show which."
    </p>
    // This is inside the dialog so that the focus goes back to the page when both close at once.
    if replacement.question is some(question) {
      <AskToReplace outgoing={question.outgoing} on.replace={on.close()}/>
    }
    <footer><button on.click={on.close()}>"Close"</button></footer>
  </dialog.Dialog>
}

pub view AskToReplace(outgoing: Books, on.replace) {
  fn agree() {
    replacement.accept()
    on.replace()
  }

  <dialog.AlertDialog
    class="question"
    aria-label="Replace this year?"
    aria-describedby="at-stake"
    on.close={replacement.cancel()}
  >
    <h2>"Replace this year?"</h2>
    <p id="at-stake">
      "Its {contents(outgoing)} would go. Undo can bring them back, but not after a reload, a "
      "change in another tab, or {ledger.most_undo_steps} more changes."
    </p>
    <footer>
      <button on.click={downloads.save_year()}>
        <Icon name={icons.download}/>"Download it first"
      </button>
      <button class="danger" on.click={agree()}>"Replace"</button>
      <button autofocus on.click={replacement.cancel()}>"Cancel"</button>
    </footer>
  </dialog.AlertDialog>
}

fn contents(books: Books) -> Text {
  stays = books.calendar.stays.size.with_noun("stay", "stays")
  "{stays} and {books.refused.size.with_noun("refused inquiry", "refused inquiries")}"
}
