// Which screen is showing, and the moves from one to another.
import page
import ./camera
import ./cursor
import ./desk { Source }
import ./selection

pub table Screen | label: Str {
  timeline       | "Timeline"
  notes          | "Notes"
  minutes        | "Minutes"
}

pub var screen = Screen.timeline

pub fn show(wanted: Screen) { @screen = wanted }

// Nothing that was chosen in one meeting means anything in another.
pub fn open_meeting(source: Source) {
  desk.open(source)
  selection.select_item(none)
  cursor.pin(none)
  camera.reset()
  if desk.text.is_blank() { edit_line(1) }
}

pub fn show_moment(moment: Size) {
  @screen = :timeline
  cursor.go_to(moment)
}

// Opens the notes with the caret at the end of a line.
pub action edit_line(line: Size) {
  restart if running

  @screen = :notes
  await next_draw()
  lines = desk.text.lines()
  Window.place_caret("notes", lines[..min(line, lines.size)].join("\n"))
  Window.focus("notes")
  scroll_to_line(line)
}

// The field is as tall as its text and never wraps, so a line's place follows from its number.
fn scroll_to_line(line: Size) {
  field = page.rect("#notes") else return
  box = page.rect("#notes-box") else return
  middle = field.height * F64(line) / F64(desk.text.count("\n") + 1)
  Window.scroll("notes-box", 0, (middle - box.height / 2.0).to_int_clamped(0, 1 << 30))
}
