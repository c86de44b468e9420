// What the notes mean, said as plainly as possible. None of this runs in the page. The claims in
// the other files are stated in these terms, so this is the file to check against the brief.
//
// A moment is the time just after a note, and is known by that note's position.
import ./notes { ItemNumber, Note, Person }

// The item that was last called, unless it has ended since. A recess doesn't end it.
pub spec fn item_at(notes: [Note], moment: Int) -> ItemNumber? {
  if not (0 <= moment < notes.size) { return none }
  match notes[moment].event {
    :calls_item(number) => some(number)
    :ends_item(none) | :close => none
    :ends_item(named) if named == item_at(notes, moment - 1) => none
    else => item_at(notes, moment - 1)
  }
}

pub spec fn is_recess_at(notes: [Note], moment: Int) -> Bool {
  if not (0 <= moment < notes.size) { return false }
  match notes[moment].event {
    :recess => true
    :resume | :calls_item(_) | :close => false
    else => is_recess_at(notes, moment - 1)
  }
}

// Someone is present if they've arrived, and haven't left since.
pub spec fn is_present_at(notes: [Note], moment: Int, person: Person) -> Bool {
  if not (0 <= moment < notes.size) { return false }
  if notes[moment].event == :arrives(person) { return true }
  notes[moment].event != :leaves(person) and is_present_at(notes, moment - 1, person)
}

// Standing aside covers the whole of an item, whenever in the meeting it was noted.
pub spec fn stood_aside(notes: [Note], person: Person, item: ItemNumber) -> Bool {
  any moment, note in notes {
    note.event == :stands_aside(person, item)
      or (note.event == :stands_aside(person, none) and item_at(notes, moment) == item)
  }
}

pub spec fn is_eligible_at(notes: [Note], moment: Int, member: Person) -> Bool {
  is_present_at(notes, moment, member)
    and not (item_at(notes, moment) is some(item) and stood_aside(notes, member, item))
}

pub spec fn eligible_count(notes: [Note], member_count: Size, moment: Int) -> Int {
  range_list(0, member_count).count(member => is_eligible_at(notes, moment, member))
}

// The minutes from one note to the next.
pub spec fn minutes_after(notes: [Note], moment: Int) -> Int {
  if 0 <= moment < notes.size - 1 { notes[moment + 1].at - notes[moment].at } else { 0 }
}

// These two add up the first `count` moments.
pub spec fn item_minutes(notes: [Note], count: Int, item: ItemNumber) -> Int {
  range_list(0, count).sum(moment => {
    is_own = item_at(notes, moment) == item and not is_recess_at(notes, moment)
    if is_own { minutes_after(notes, moment) } else { 0 }
  })
}

pub spec fn recess_minutes(notes: [Note], count: Int) -> Int {
  range_list(0, count).sum(moment => {
    if is_recess_at(notes, moment) { minutes_after(notes, moment) } else { 0 }
  })
}
