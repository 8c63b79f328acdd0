// A guesthouse's dashboard of the gaps between guests that are too short to sell.
import widgets/toasts
import widgets/tooltips
import ./views/charts { Charts, Picks }
import ./views/data_dialog { DataDialog }
import ./views/details { Details }
import ./views/headline { Headline }
import ./views/lists { Lists }
import ./views/masthead { Masthead }
import ./views/minimums { MinimumStays }
import ./views/room_calendar { RoomCalendar }

view Page() {
  var is_data_open = false

  <div class="night">
    <div class="page-width">
      <Masthead on.open_data={@is_data_open = true}/>
      <Headline/>
    </div>
  </div>
  <main class="page-width">
    <Charts/>
    <div class="controls">
      <Picks/>
      <MinimumStays/>
    </div>
    <div class="workbench">
      <RoomCalendar/>
      <Details/>
      <Lists/>
    </div>
  </main>
  if @is_data_open { <DataDialog on.close={@is_data_open = false}/> }
  <toasts.ToastList/>
  <tooltips.Tooltips/>
}
