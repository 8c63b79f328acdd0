// Replaces the year with another made-up one, or with the rows of a CSV file.
import browser
import icons { Icon }
import uploads
import widgets/dialog
import ../rules/books { Books }
import ../rules/house { longest_minimum }
import ../rules/made_up
import ../rules/sheet
import ../state/focus
import ../state/ledger
import ../state/selection

pub view DataDialog(on.close) {
  var problem: Text? = none

  fn replace_year(books: Books, message: Str) {
    selection.clear()
    ledger.replace_books(books, message)
    focus.clear_filter()
    focus.show_worst_month()
    on.close()
  }

  action open_file(file: File) {
    restart if running

    @problem = none
    text = await Files.read_text(file) else {
      @problem = "Nothing was changed, because that file isn't UTF-8 text."
      return
    }

    books = sheet.read(text, ledger.books.minimums) catch bad {
      @problem = "Nothing was changed. In row {bad.row}, {bad.reason}."
      return
    }

    replace_year(books, "The file is loaded.")
  }

  <dialog.Dialog aria-label="Stays and inquiries" on.close={on.close()}>
    <h2>"Stays and inquiries"</h2>
    <p>
      "This year has {ledger.books.calendar.stays.size.with_noun("stay", "stays")} and "
      "{ledger.books.refused.size.with_noun("refused inquiry", "refused inquiries")}. "
      "Your changes are kept in this browser, and nothing is sent anywhere."
    </p>
    <div class="row">
      <button
        on.click={replace_year(made_up.year(Random.below(1_000_000)), "Here's another year.")}
      >
        <Icon name={icons.dices}/>
        "Make up another year"
      </button>
      <button on.click={replace_year(ledger.first_year(), "The first year is back as it was.")}>
        <Icon name={icons.rotate_ccw}/>
        "Start over"
      </button>
    </div>
    <h3>"Write your own"</h3>
    <p>
      "Download the year, change it in a spreadsheet, and open it here. Each row is a stay, a "
      "closure or a refused inquiry. List the stays in the order in which they were booked."
    </p>
    <p>
      "A row such as "
      <code>"minimum,summer,,,4,,"</code>
      " sets a season's minimum stay, from 1 to "
      "{longest_minimum} nights. A season without one keeps the minimum on show."
    </p>
    <p>
      "Dates may be written as 2026-07-31, 7/31/2026 or 31.7.26. A file keeps to one order of day and "
      "month, and is refused if its dates don't show which."
    </p>
    <uploads.DropZone class="row" on.files={for file in value { open_file(file) }}>
      <button on.click={download()}><Icon name={icons.download}/>"Download CSV"</button>
      <uploads.FileButton
        accept=".csv,text/csv"
        multiple={false}
        on.files={for file in value { open_file(file) }}
      >
        <Icon name={icons.upload}/>
        "Open or drop a CSV"
      </uploads.FileButton>
    </uploads.DropZone>
    if @problem is some(message) { <p class="alert danger" role="alert">{message}</p> }
    <footer><button on.click={on.close()}>"Close"</button></footer>
  </dialog.Dialog>
}

// Excel needs the byte-order mark to show accented names.
fn download() {
  Files.download(File(["\u{feff}{sheet.write(ledger.books)}"], "guesthouse.csv"))
}
