// The moment that the chamber shows. It follows the pointer, and goes back to where it was pinned.
import ../timeline/viewport { whole_minute }
import ./bookmark { Bookmark }
import ./camera
import ./findings

// A minute can hold several moments, and a moment can last several minutes, so both are kept.
pub data Cursor { moment: Size, minute: F64 }

// What's remembered of a cursor, from which it's worked out again whenever the notes change.
data Kept { bookmark: Bookmark, part_of_minute: F64 }

var pinned: Kept? = none
var hovered: Kept? = none

// Until one is chosen, it's the first flagged vote, or else the end of the first minute.
live opening = at_moment(
  findings.votes.first_where(vote => vote.is_flagged())?.moment
    else findings.meeting.moment_at(findings.whole_span.from)
)

// A cursor whose time the meeting no longer has is passed over.
pub live is_pinned = restored(@pinned) is not none
live resting: Cursor? = if @is_pinned { restored(@pinned) } else { @opening }
pub live shown: Cursor? = if restored(@hovered) is some(cursor) { cursor } else { @resting }
pub live moment = @shown?.moment

// Buttons zoom about the pinned moment if it's in view, and not about where the pointer happens to
// be, which is on the button.
pub live focus = if @resting is some(cursor) and camera.shown.shows(cursor.minute) {
  cursor.minute
} else {
  camera.shown.middle()
}

fn kept(cursor: Cursor?) -> Kept? {
  chosen = try cursor
  Kept {
    bookmark: Bookmark(findings.record, whole_minute(chosen.minute), chosen.moment),
    part_of_minute: chosen.minute - chosen.minute.floor(),
  }
}

fn restored(remembered: Kept?) -> Cursor? {
  Kept { bookmark, part_of_minute } = try remembered
  (minute, found) = try bookmark.find(findings.record)
  Cursor { moment: found, minute: min(F64(minute) + part_of_minute, F64(findings.whole_span.to)) }
}

pub fn at_moment(moment: Size) -> Cursor? {
  Cursor { moment, minute: F64((try findings.meeting.notes.get(moment)).at) }
}

pub fn at_minute(pointed_at: F64) -> Cursor {
  minute = pointed_at.clamp(F64(findings.whole_span.from), F64(findings.whole_span.to))
  Cursor { moment: findings.meeting.moment_at(whole_minute(minute)), minute }
}

pub fn hover(cursor: Cursor?) { @hovered = kept(cursor) }

pub fn pin(cursor: Cursor?) { (@pinned, @hovered) = (kept(cursor), none) }

pub fn pin_opening() { @pinned = kept(@opening) }

// Pins a moment, and brings it into view.
pub fn go_to(moment: Size) {
  cursor = at_moment(moment) else return
  pin(cursor)
  camera.bring_into_view(cursor.minute)
}

// The moment of the line that's next in the notes, or with a step of -1 the one before.
pub fn neighbor(step: Int) -> Size? {
  now = try @moment
  position = try findings.line_ends.find_where(end => end >= now)
  findings.line_ends.get(position + step)
}

pub fn step_by(step: Int) {
  if neighbor(step) is some(moment) { go_to(moment) }
}

// After the last flagged vote comes the first again.
pub fn go_to_next_flag() {
  now = @moment else return
  flagged = findings.votes.filter(vote => vote.is_flagged()).map(vote => vote.moment)
  if flagged.min_by(moment => (moment <= now, moment)) is some(next) { go_to(next) }
}
