// What goes beside the timeline.
import widgets/tabs
import ../state/selection { Details }
import ./agenda_panel { AgendaPanel }
import ./chamber { Chamber }
import ./check_list { CheckCount, CheckList }
import ./item_panel { ItemPanel }

pub view SidePanel() {
  // Each new thing in the panel is read from its top.
  task scroll_to_top {
    restart on selection.item?.id, selection.details

    Window.scroll("details-box", 0, 0)
  }

  <aside class="side-panel">
    <Chamber/>
    <tabs.Tabs
      id="details"
      aria-label="Details"
      items={Details.all}
      selected={selection.details}
      on.select={selection.show_details(value)}
    >
      view label(details) {
        if details == :agenda { "Agenda" } else { "To check " <CheckCount/> }
      }
    </tabs.Tabs>
    <div id="details-box" class="details">
      <tabs.Panel id="details">
        if selection.details == :checks {
          <CheckList/>
        } else if selection.item is some(item) {
          <ItemPanel item={item}/>
        } else {
          <AgendaPanel/>
        }
      </tabs.Panel>
    </div>
  </aside>
}
