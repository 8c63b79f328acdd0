// The page's title, and the buttons that act on the whole year.
import icons { Icon }
import ../rules/dates
import ../rules/house { Room }
import ../state/ledger

pub view Masthead(on.open_data, on.open_about) {
  <header>
    <Icon name={icons.moon_star}/>
    <hgroup>
      <h1>"Nights Stranded Between Guests"</h1>
      <p>"A made-up guesthouse of {Room.all.size} rooms, looking back on {dates.year}"</p>
    </hgroup>
    <div class="tools">
      <button
        class="ghost icon"
        aria-label="Undo the last change"
        data-tip="Undo"
        disabled={not ledger.can_undo}
        on.click={ledger.undo()}
      >
        <Icon name={icons.undo_2}/>
      </button>
      <button
        class="ghost icon"
        aria-label="Redo"
        data-tip="Redo"
        disabled={not ledger.can_redo}
        on.click={ledger.redo()}
      >
        <Icon name={icons.redo_2}/>
      </button>
      <button class="ghost" on.click={on.open_data()}><Icon name={icons.database}/>"Data"</button>
      <button class="ghost" on.click={on.open_about()}>
        <Icon name={icons.info}/>"How it works"
      </button>
    </div>
  </header>
}
