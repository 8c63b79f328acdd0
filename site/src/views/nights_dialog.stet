// Asks for a stay's number of nights.
import browser
import widgets/dialog
import ../rules/calendar { BadNights, Stay }
import ../state/departure
import ./words

pub view AskForNights(stay: Stay) {
  var typed = "{stay.span.size()}"
  var problem: BadNights? = none

  fn save() {
    nights = @typed.trim().to_int() else {
      @problem = :not_a_count
      return
    }

    departure.save(nights, "{stay.guest} now stays {words.nights(nights)}.") catch bad {
      @problem = bad
    }
  }

  <dialog.Dialog
    aria-label="Change nights"
    aria-describedby="asked-about"
    on.close={departure.cancel()}
  >
    <h2>"Change nights"</h2>
    <p id="asked-about">"{stay.guest} has {stay.room.label} for {words.stay_dates(stay.span)}."</p>
    <form on.submit={save()}>
      <label>
        "Nights"
        <input
          autofocus
          inputmode="numeric"
          autocomplete="off"
          aria-invalid={@problem is not none}
          value={edit @typed}
          on.mount={element.select()}
          on.input={@problem = none}
        />
      </label>
      if @problem is some(bad) {
        <p class="alert danger" role="alert">{advice(stay, bad)}</p>
      }
      <footer>
        <button type="button" on.click={departure.cancel()}>"Cancel"</button>
        <button class="primary">"Save"</button>
      </footer>
    </form>
  </dialog.Dialog>
}

fn advice(stay: Stay, problem: BadNights) -> Text {
  match problem {
    :not_a_count => "Give a whole number of nights, from 1 up."
    :past_year => "The last night can't be after 31 December."
    :taken(night) => {
      most = words.nights(night - stay.span.first)
      "{stay.room.label} is sold or closed on {words.date(night)}, so this stay can have at most {most}."
    }
  }
}
