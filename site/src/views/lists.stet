// The panel beside the calendar, which lists either the refused inquiries or the gaps.
import widgets/tabs
import ../state/focus
import ./gap_list { GapList }
import ./refusal_list { RefusalList }

type Listing = refusals | gaps

pub view Lists() {
  var listing = Listing.refusals

  <section class="panel lists" aria-label="Refused inquiries and gaps">
    <tabs.Tabs
      id="lists"
      aria-label="Lists"
      items={Listing.all}
      selected={@listing}
      on.select={@listing = value}
    >
      view label(item) {
        match item {
          :refusals => "Refused inquiries ({focus.refusals.size})"
          :gaps => "Gaps ({focus.gaps.size})"
        }
      }
    </tabs.Tabs>
    <tabs.Panel id="lists">
      match @listing {
        :refusals => {
          <p class="hint">"Select one to see if a shuffle would have made space."</p>
          <RefusalList/>
        }
        :gaps => {
          <p class="hint">"Select one, here or on the calendar, to see its cause."</p>
          <GapList/>
        }
      }
    </tabs.Panel>
  </section>
}
