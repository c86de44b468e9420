// A place in the meeting that outlasts an edit. A moment doesn't, since it's a position in the list
// of notes, and nor does a Minute, whose day goes by the first line.
import ../reading/record { Record }
import ../rules/clock { Minute, TimeOfDay, minutes_a_day }
import ../rules/meeting { Meeting }

// It has a note only if there was one at that very time.
pub type Bookmark { time: TimeOfDay, note: MarkedNote? }

// A line is known by its wording, and by how many above it in its minute read the same. It may give
// several notes.
data MarkedNote { wording: Text, alike_above: Size, later_in_line: Size }

pub fn Bookmark.new(record: Record, minute: Int, moment: Size) -> Bookmark {
  claim result.time == minute.floor_mod(minutes_a_day)

  time = minute.floor_mod(minutes_a_day)
  if record.meeting.notes[moment].at != minute { return Bookmark { time, note: none } }

  wording = record.wording_at(moment)
  ends = matching_lines(record, minute, wording)
  alike_above = ends.count(end => end < moment)
  Bookmark {
    time,
    note: MarkedNote { wording, alike_above, later_in_line: ends[alike_above] - moment },
  }
}

// Its minute and moment in the notes as they are now. If its line has gone, that's the moment after
// all the notes of its minute.
pub fn Bookmark.find(self, record: Record) -> (Minute, Size)? {
  spec notes = record.meeting.notes
  claim if result is some((minute, _)) { minute.floor_mod(minutes_a_day) == @time }

  // It's lost only if the meeting no longer has its time.
  claim every minute: Int {
    if not notes.is_empty() and notes[0].at <= minute <= notes[notes.size - 1].at {
      result is not none or minute.floor_mod(minutes_a_day) != @time
    }
  }

  // The harm to rule out is one moment's time over another's attendance.
  claim if result is some((minute, moment)) { is_during(record.meeting, moment, minute) }

  whole = try record.meeting.whole_span()
  minute = whole.from + (@time - whole.from).floor_mod(minutes_a_day)
  if minute > whole.to { return none }
  marked = if @note is some(note) { note.find(record, minute) } else { none }
  (minute, marked else record.meeting.moment_at(minute))
}

// A moment is at its note's time, and lasts until the minute before the next note's.
spec fn is_during(meeting: Meeting, moment: Size, minute: Int) -> Bool {
  notes = meeting.notes
  moment < notes.size
    and (notes[moment].at == minute
      or (moment + 1 < notes.size and notes[moment].at < minute < notes[moment + 1].at))
}

// A change to the Members line can leave a line with fewer notes.
fn MarkedNote.find(self, record: Record, minute: Int) -> Size? {
  notes = record.meeting.notes
  end = try matching_lines(record, minute, @wording).get(@alike_above)
  record.meeting.moments().first_where(moment => {
    notes[moment].at == minute
      and notes[moment].line == notes[end].line
      and moment + @later_in_line >= end
  })
}

// The lines in a minute that have this wording, each by its last moment.
fn matching_lines(record: Record, minute: Int, wording: Str) -> List<Size> {
  meeting = record.meeting
  meeting.moments().filter(moment => {
    meeting.notes[moment].at == minute
      and meeting.ends_its_line(moment)
      and record.wording_at(moment) == wording
  })
}
