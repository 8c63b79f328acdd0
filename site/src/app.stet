// A guesthouse's dashboard of the gaps between guests that are too short to sell.
import icons { Icon }
import widgets/tooltips
import ./rules/dates
import ./rules/house { Room }
import ./views/charts { Charts, Picks }
import ./views/details { Details }
import ./views/headline { Headline }
import ./views/refusal_list { RefusalList }
import ./views/room_calendar { RoomCalendar }

view Page() {
  <div class="night">
    <header class="page-width masthead">
      <Icon name={icons.moon_star}/>
      <hgroup>
        <h1>"Nights Stranded Between Guests"</h1>
        <p>"A made-up guesthouse of {Room.all.size} rooms, looking back on {dates.year}"</p>
      </hgroup>
    </header>
    <div class="page-width"><Headline/></div>
  </div>
  <main class="page-width">
    <Charts/>
    <Picks/>
    <div class="workbench">
      <RoomCalendar/>
      <Details/>
      <section class="panel lists" aria-label="Lists"><RefusalList/></section>
    </div>
  </main>
  <tooltips.Tooltips/>
}
