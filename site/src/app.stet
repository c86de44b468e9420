// Lays out a committee meeting from its clerk's notes.
import widgets/dialog { ConfirmDialog }
import widgets/tabs
import widgets/toasts { ToastList }
import widgets/tooltips { Tooltips }
import ./screens/masthead { Masthead }
import ./screens/minutes_screen { MinutesScreen }
import ./screens/notes_screen { NotesScreen }
import ./screens/timeline_screen { TimelineScreen }
import ./state/findings
import ./state/navigation
import ./timeline/keys

view Page() {
  <div class="app" on.keydown={keys.press(event)}>
    <Masthead/>
    <main>
      <tabs.Panel id="screens">
        match navigation.screen {
          :notes => <NotesScreen/>
          _ if findings.meeting.notes.is_empty() => <NothingYet/>
          :timeline => <TimelineScreen/>
          :minutes => <MinutesScreen/>
        }
      </tabs.Panel>
    </main>
    <keys.Help/>
    <ConfirmDialog/>
    <ToastList/>
    <Tooltips/>
  </div>
}

view NothingYet() {
  <div class="nothing-yet">
    <h2>"No timed notes yet"</h2>
    <p>"Each line that begins with a time, such as “18:05 Ash arrives”, takes its place here."</p>
    <div class="row">
      <button class="primary" on.click={navigation.edit_line(1)}>"Write the notes"</button>
      <button on.click={navigation.open_meeting(:council)}>"Open an invented meeting"</button>
    </div>
  </div>
}
