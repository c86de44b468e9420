// Lays out a committee meeting from its clerk's notes.
import extra/panes { Pane, Panes }
import widgets/toasts { ToastList }
import widgets/tooltips { Tooltips }
import ./panels/side_panel { SidePanel }
import ./state/findings
import ./timeline/timeline { Timeline }

const layout = [
  Pane { label: "Timeline", least: 420 },
  Pane { label: "Details", size: 390, least: 340 },
]

view Page() {
  <div class="app">
    <header class="masthead">
      <hgroup>
        <h1>{findings.record.heading.title else "Untitled meeting"}</h1>
        <p>{findings.record.heading.date else ""}</p>
      </hgroup>
    </header>
    <main>
      <Panes panes={layout}>
        view pane(index) {
          if index == 0 { <Timeline/> } else { <SidePanel/> }
        }
      </Panes>
    </main>
    <ToastList/>
    <Tooltips/>
  </div>
}
