// A guesthouse's dashboard of the gaps between guests that are too short to sell.
import widgets/toasts
import widgets/tooltips
import ./views/charts { Charts, Picks }
import ./views/details { Details }
import ./views/headline { Headline }
import ./views/lists { Lists }
import ./views/masthead { Masthead }
import ./views/minimums { MinimumStays }
import ./views/room_calendar { RoomCalendar }

view Page() {
  <div class="night">
    <div class="page-width">
      <Masthead/>
      <Headline/>
    </div>
  </div>
  <main class="page-width">
    <Charts/>
    <div class="controls">
      <Picks/>
      <MinimumStays/>
    </div>
    <div class="workbench">
      <RoomCalendar/>
      <Details/>
      <Lists/>
    </div>
  </main>
  <toasts.ToastList/>
  <tooltips.Tooltips/>
}
