// The notes themselves. From afar each is a tick, and close up they're written out in columns.
import icons { Icon }
import ../rules/clock { time_text }
import ../state/camera
import ../state/cursor
import ../state/findings
import ./parts { Lane, Pin }
import ./stage { StageButton }

const least_column_pixels = 150.0
const most_column_minutes = 10

// The notes of a round number of minutes. Columns can't overlap, however many notes a minute has.
data Column { key from: Int, moments: List<Size> }

live column_minutes = camera.shown.step(least_column_pixels, camera.width)
live column_starts = camera.shown.ticks(@column_minutes)

live columns = @column_starts.map(from => Column {
  from,
  moments: findings.line_ends.filter(
    moment => from <= findings.meeting.notes[moment].at < from + @column_minutes
  ),
})

// A view that's just short enough for the notes to be written out.
pub fn readable_length() -> F64 {
  0.9 * F64(most_column_minutes) * camera.width / least_column_pixels
}

pub view NotesLane() {
  if @column_minutes <= most_column_minutes { <WrittenOut/> } else { <Ticks/> }
}

view Ticks() {
  <Lane label="Notes" class="notes-lane">
    for moment in findings.line_ends {
      <Pin minute={F64(findings.meeting.notes[moment].at)} class="note-tick"/>
    }
    <button
      class="small read-notes"
      on.pointerdown={event.stop_propagation()}
      on.click={camera.show_around(cursor.focus, readable_length())}
    >
      <Icon name={icons.zoom_in}/>"Zoom in to read the notes"
    </button>
  </Lane>
}

view WrittenOut() {
  <Lane label="Notes" class="notes-lane written-out">
    for column in @columns {
      <ol
        class="note-column"
        style.left="{camera.shown.percent(F64(column.from)).round_to(3)}%"
        style.width="{(F64(@column_minutes) / camera.shown.length * 100.0).round_to(3)}%"
      >
        for moment in column.moments { <WrittenNote moment={moment}/> }
      </ol>
    }
  </Lane>
}

view WrittenNote(moment: Size) {
  <li class="tone-{findings.tone_of(findings.meeting.scenes[moment].item)}">
    <StageButton moment={moment} aria-current={cursor.moment == moment}>
      <time>{time_text(findings.meeting.notes[moment].at)}</time>
      " {findings.record.wording_at(moment)}"
    </StageButton>
  </li>
}
