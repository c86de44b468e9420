// The timeline, with its details beside it.
import extra/panes { Pane, Panes }
import ../panels/side_panel { SidePanel }
import ../timeline/timeline { Timeline }

const layout = [
  Pane { label: "Lanes", least: 420 },
  Pane { label: "Chamber and details", size: 390, least: 340 },
]

pub view TimelineScreen() {
  <Panes panes={layout}>
    view pane(index) {
      if index == 0 { <Timeline/> } else { <SidePanel/> }
    }
  </Panes>
}
