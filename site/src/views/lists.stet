// The panel beside the calendar, which lists the refused inquiries, the gaps, the stays or a plan.
import widgets/tabs
import ../state/focus
import ../state/planner
import ../state/selection
import ./gap_list { GapList }
import ./plan_tab { PlanTab }
import ./refusal_list { RefusalList }
import ./stay_list { StayList }

type Listing = refusals | gaps | stays | plan

pub view Lists() {
  var listing = Listing.refusals

  fn open(picked: Listing) {
    @listing = picked
    if picked == :plan and planner.plan is not none { selection.select_plan() }
  }

  <section class="panel lists" aria-label="Refused inquiries, gaps, stays and plan">
    <tabs.Tabs
      id="lists"
      aria-label="Lists"
      items={Listing.all}
      selected={@listing}
      on.select={open(value)}
    >
      view label(item) {
        match item {
          :refusals => "Refused inquiries ({focus.refusals.size})"
          :gaps => "Gaps ({focus.gaps.size})"
          :stays => "Stays"
          :plan => "Plan"
        }
      }
    </tabs.Tabs>
    <tabs.Panel id="lists">
      match @listing {
        :refusals => {
          <p class="hint">"Select one to see if a shuffle would have made space."</p>
          <RefusalList/>
        }
        :gaps => {
          <p class="hint">"Select one, here or on the calendar, to see its cause."</p>
          <GapList/>
        }
        :stays => <StayList/>
        :plan => <PlanTab/>
      }
    </tabs.Panel>
  </section>
}
