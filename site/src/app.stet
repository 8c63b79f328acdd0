// A guesthouse's dashboard of the gaps between guests that are too short to sell.
import widgets/toasts
import widgets/tooltips
import ./state/selection
import ./views/about { About }
import ./views/charts { Charts, Picks }
import ./views/data_dialog { DataDialog }
import ./views/details { Details }
import ./views/headline { Headline }
import ./views/lists { Lists }
import ./views/masthead { Masthead }
import ./views/minimums { MinimumStays }
import ./views/room_calendar { RoomCalendar }

type Overlay = data | about

view Page() {
  var overlay: Overlay? = none

  <div on.keydown.escape={selection.clear()}>
    <div class="night">
      <div class="page-width">
        <Masthead on.open_data={@overlay = :data} on.open_about={@overlay = :about}/>
        <Headline/>
      </div>
    </div>
    <main class="page-width">
      <Charts/>
      <div class="controls">
        <Picks/>
        <MinimumStays/>
      </div>
      <div class="workbench">
        <RoomCalendar/>
        <Details/>
        <Lists/>
      </div>
    </main>
    if @overlay == :data { <DataDialog on.close={@overlay = none}/> }
    if @overlay == :about { <About on.close={@overlay = none}/> }
    <toasts.ToastList/>
    <tooltips.Tooltips/>
  </div>
}
