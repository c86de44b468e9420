// What goes beside the timeline.
import ../state/selection
import ./agenda_panel { AgendaPanel }
import ./chamber { Chamber }
import ./item_panel { ItemPanel }

pub view SidePanel() {
  <aside class="side-panel">
    <Chamber/>
    <div class="details" tabindex="-1">
      if selection.item is some(item) { <ItemPanel item={item}/> } else { <AgendaPanel/> }
    </div>
  </aside>
}
