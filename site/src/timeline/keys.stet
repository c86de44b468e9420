// The timeline's keyboard shortcuts, and the dialog that explains them and its gestures.
import widgets/dialog
import widgets/shortcuts { Command }
import ../state/camera
import ../state/cursor
import ../state/navigation
import ../state/selection

type Move = next_note | previous_note | next_item | previous_item | next_flag | zoom_to_item | help

const commands: List<Command<Move>> = [
  Command { id: :next_note, label: "Next note", keys: "n" },
  Command { id: :previous_note, label: "Previous note", keys: "p" },
  Command { id: :next_item, label: "Next item", keys: "j" },
  Command { id: :previous_item, label: "Previous item", keys: "k" },
  Command { id: :next_flag, label: "Next flagged vote", keys: "f" },
  Command { id: :zoom_to_item, label: "Zoom to the selected item", keys: "z" },
  Command { id: :help, label: "This help", keys: "?" },
]

var listener = shortcuts.Listener()
var is_help_open = false

pub fn open_help() { @is_help_open = true }

pub fn press(event: KeyEvent) {
  if navigation.screen != :timeline { return }
  move = @listener.press(event, commands) else return
  match move {
    :next_note => cursor.step_by(1)
    :previous_note => cursor.step_by(-1)
    :next_item => selection.step_by(1)
    :previous_item => selection.step_by(-1)
    :next_flag => cursor.go_to_next_flag()
    :zoom_to_item => if selection.item is some(item) { camera.show_span(item.whole_span()) }
    :help => open_help()
  }
}

pub view Help() {
  if @is_help_open {
    <dialog.Dialog class="help" aria-label="Using the timeline" on.close={@is_help_open = false}>
      <h2>"Using the timeline"</h2>
      <ul>
        <li>"Point anywhere to see who could vote at that moment, and click to stay there."</li>
        <li>"Select an item for its speaking times and its attendance paragraph."</li>
        <li>"Double-click, pinch, or hold Ctrl and scroll to zoom in. Drag to move along."</li>
        <li>
          "An amendment is drawn inside its motion. A dashed edge means that it wasn’t carried."
        </li>
        <li>
          "A red flag is a vote with more ballots than eligible members, with no quorum, or that names someone who wasn’t eligible."
        </li>
      </ul>
      <shortcuts.Sheet commands={commands}/>
      <footer><button on.click={@is_help_open = false}>"Close"</button></footer>
    </dialog.Dialog>
  }
}
