// The timeline, with its details beside it, or on a phone below it.
import extra/panes { Pane, Panes }
import ../panels/side_panel { SidePanel }
import ../state/selection
import ../timeline/timeline { Timeline }

// narrow.css changes at the same width.
const narrow_screen = "(width < 860px)"

const layout = [
  Pane { label: "Lanes", least: 480 },
  Pane { label: "Chamber and details", size: 390, least: 360 },
]

// The panes keep their sizes while another screen is showing.
var sizes: List<Int> = []

pub view TimelineScreen() {
  var is_narrow = Window.matches_media(narrow_screen)

  task follow_the_window {
    loop {
      await Window.wait_for(["resize"])
      @is_narrow = Window.matches_media(narrow_screen)
    }
  }

  if @is_narrow {
    <Stacked/>
  } else {
    <Panes panes={layout} sizes={edit @sizes}>
      view pane(index) {
        if index == 0 { <Timeline/> } else { <SidePanel/> }
      }
    </Panes>
  }
}

view Stacked() {
  // The details are below the fold, so selecting an item would otherwise seem to do nothing.
  task reveal_item {
    restart on selection.item?.id

    if selection.item is not none { Window.scroll_into_view("item-title") }
  }

  <Timeline/>
  <SidePanel/>
}
