// How long each item took, and who spoke for how long.
import ./clock { Span }
import ./meeting { Meeting }
import ./notes { ItemId, Person }
import ./plain
import ./runs { runs_of, spans_where }

// An item's own minutes leave out recesses, and any business that interrupted it.
pub fn item_minutes(meeting: Meeting, item: ItemId) -> Int {
  claim result == plain.item_minutes(meeting.notes, meeting.notes.size, item)

  minutes_where(meeting, moment => meeting.scenes[moment].item_heard() == item)
}

pub fn recess_minutes(meeting: Meeting) -> Int {
  claim result == plain.recess_minutes(meeting.notes, meeting.notes.size)

  minutes_where(meeting, moment => meeting.scenes[moment].is_recess)
}

pub fn minutes_where(meeting: Meeting, holds: fn(Size) -> Bool) -> Int {
  meeting.moments().sum(moment => if holds(moment) { meeting.span_of(moment).minutes() } else { 0 })
}

// The harm to rule out is a minute that's counted twice. Two items and the recesses never add up to
// more than the meeting.
pub proof fn no_minute_is_counted_twice(meeting: Meeting, one: ItemId, other: ItemId) {
  require one != other and meeting.notes.size > 0

  spec length = meeting.notes[meeting.notes.size - 1].at - meeting.notes[0].at
  claim item_minutes(meeting, one) + item_minutes(meeting, other) + recess_minutes(meeting)
    <= length

  fits_so_far(meeting, meeting.notes.size, one, other)
}

// The same holds of the first `count` moments, by induction.
proof fn fits_so_far(meeting: Meeting, count: Size, one: ItemId, other: ItemId) {
  require one != other and meeting.notes.size > 0 and count <= meeting.notes.size

  spec notes = meeting.notes
  spec counted = plain.item_minutes(notes, count, one) + plain.item_minutes(notes, count, other)
  claim counted + plain.recess_minutes(notes, count)
    <= notes[min(count, notes.size - 1)].at - notes[0].at

  if count > 0 { fits_so_far(meeting, count - 1, one, other) }
}

// An item has a sitting for each time that it was taken up.
pub fn sittings(meeting: Meeting, item: ItemId) -> List<Span> {
  spans_where(meeting, moment => meeting.scenes[moment].item_heard() == item)
}

// Several notes in a row on the same speaker are one speech.
pub data Speech { key moment: Size, speaker: Person, item: ItemId?, span: Span }

pub fn speeches(meeting: Meeting) -> List<Speech> {
  turns = runs_of(meeting, meeting.moments(), moment => meeting.scenes[moment].speaker)
  turns.map(turn => Speech {
    moment: turn.first,
    speaker: turn.value,
    item: meeting.scenes[turn.first].item,
    span: turn.span,
  })
}

pub data SpeakingTime { speaker: Person, speeches: Int = 0, minutes: Int = 0 }

// The longest comes first, and a tie goes to whoever spoke first.
pub fn speaking_times(heard: [Speech]) -> List<SpeakingTime> {
  var times = Map<Person, SpeakingTime>()
  for speech in heard {
    edit time = times.get_or_insert(speech.speaker, SpeakingTime { speaker: speech.speaker })
    time.speeches += 1
    time.minutes += speech.span.minutes()
  }

  times.values().sorted_by(time => -time.minutes)
}
