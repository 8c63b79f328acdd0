// Lets someone try other minimum stays on the same bookings.
import ../rules/dates { Season }
import ../rules/house { Minimum, longest_minimum }
import ../state/ledger
import ./words

pub view MinimumStays() {
  <div class="minimums" role="group" aria-label="Minimum stays">
    <b>"Try another minimum stay"</b>
    for season in Season.all {
      <label>
        {season.label}
        <select
          aria-label="{season.label} minimum"
          data-tip="For arrivals in {season.months}"
          value={ledger.books.minimums.during(season)}
          on.change={set_minimum(season, value)}
        >
          for nights in 1..=longest_minimum {
            <option value="{nights}">{words.nights(nights)}</option>
          }
        </select>
      </label>
    }
  </div>
}

fn set_minimum(season: Season, nights: Minimum) {
  message = "{season.label} now has a minimum of {words.nights(nights)}."
  ledger.make(:set_minimum(season, nights), message)
}
