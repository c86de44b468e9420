// The notes themselves. From afar each is a tick, and close up they're written out in columns.
import icons { Icon }
import ../rules/clock { Span, time_text }
import ../state/camera
import ../state/cursor
import ../state/findings
import ./parts { Bar, Lane, Pin }
import ./stage { StageButton }

const least_column_pixels = 150.0
const most_column_minutes = 10

live column_minutes = camera.shown.step(least_column_pixels, camera.width)

fn moments_in(column: Span) -> List<Size> {
  findings.line_ends.filter(moment => column.from <= findings.meeting.notes[moment].at < column.to)
}

// A view that's just short enough for the notes to be written out.
fn readable_length() -> F64 {
  0.9 * F64(most_column_minutes) * camera.width / least_column_pixels
}

pub view NotesLane() {
  if @column_minutes <= most_column_minutes { <WrittenOut/> } else { <Ticks/> }
}

view Ticks() {
  live minutes = Set.of(findings.meeting.notes.map(note => note.at))

  <Lane label="Notes" class="notes-lane">
    for minute in @minutes { <Pin minute={F64(minute)} class="note-tick"/> }
    <button
      class="small read-notes"
      on.pointerdown={event.stop_propagation()}
      on.click={camera.show_around(cursor.focus, readable_length())}
    >
      <Icon name={icons.zoom_in}/>"Zoom in to read the notes"
    </button>
  </Lane>
}

// Columns can't overlap, however many notes a minute has.
view WrittenOut() {
  live columns = camera.shown.columns(@column_minutes, 0.7 * least_column_pixels / camera.width)

  <Lane label="Notes" class="notes-lane written-out">
    for column in @columns key column.from {
      <Bar span={column} class="note-column">
        <ol>
          for moment in moments_in(column) { <WrittenNote moment={moment}/> }
        </ol>
      </Bar>
    }
  </Lane>
}

view WrittenNote(moment: Size) {
  <li class="tone-{findings.tone_of(findings.meeting.scenes[moment].item)}">
    <StageButton moment={moment} aria-current={cursor.moment == moment}>
      <time>{time_text(findings.meeting.notes[moment].at)}</time>
      " {findings.record.wording_at(moment)}"
    </StageButton>
  </li>
}
