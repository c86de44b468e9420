// What the notes mean, said as plainly as possible. None of this runs in the page. The claims in
// the other files are stated in these terms, so this is the file to check against the brief.
//
// A moment is the time just after a note, and is known by that note's position.
import ./notes { ItemId, ItemNumber, Note, Person, covers }
import ./quorum { Quorum }

// The item that was last called, unless it has ended since. A recess doesn't end it.
pub spec fn item_at(notes: [Note], moment: Int) -> ItemId? {
  if not (0 <= moment < notes.size) { return none }
  match notes[moment].event {
    :calls_item(numbers) => some(ItemId.of(numbers))
    :ends_item(none) | :close => none
    :ends_item(some(numbers)) if ItemId.of(numbers) == item_at(notes, moment - 1) => none
    else => item_at(notes, moment - 1)
  }
}

pub spec fn is_recess_at(notes: [Note], moment: Int) -> Bool {
  if not (0 <= moment < notes.size) { return false }
  match notes[moment].event {
    :recess => true
    :resume | :calls_item(_) | :close => false
    else => is_recess_at(notes, moment - 1)
  }
}

// Someone is present if they've arrived or been given by a roll call, and haven't since left or
// been left out of one. Only a member can be left out.
pub spec fn is_present_at(notes: [Note], member_count: Size, moment: Int, person: Person) -> Bool {
  decreases (max(moment + 1, 0), 2)

  if not (0 <= moment < notes.size) { return false }
  if notes[moment].event == :arrives(person) { return true }
  if notes[moment].event == :leaves(person) { return false }
  if is_given(notes, member_count, moment, person) { return true }
  if person < member_count and ends_call_of_members(notes, member_count, moment) { return false }
  is_present_at(notes, member_count, moment - 1, person)
}

// Present lines that follow one another in the same minute are one roll call.
pub spec fn continues_roll_call(notes: [Note], moment: Int) -> Bool {
  0 < moment < notes.size
    and notes[moment - 1].event is :present(_)
    and notes[moment].event is :present(_)
    and notes[moment - 1].at == notes[moment].at
}

// Whether a roll call has given someone, in this line or in an earlier one. "All" gives a member
// who sent apologies only while she's in the room.
pub spec fn is_given(notes: [Note], member_count: Size, moment: Int, person: Person) -> Bool {
  decreases (max(moment + 1, 0), 0)

  if not (0 <= moment < notes.size) { return false }
  is_in_line = match notes[moment].event {
    :present(:named(people)) => people.has(person)
    :present(:all_except(missing)) => person < member_count
      and not missing.has(person)
      and (not sent_apologies(notes, person)
        or is_present_at(notes, member_count, moment - 1, person))
    else => false
  }

  is_in_line
    or (continues_roll_call(notes, moment) and is_given(notes, member_count, moment - 1, person))
}

// Whether this is the last line of a roll call that gives at least one member.
pub spec fn ends_call_of_members(notes: [Note], member_count: Size, moment: Int) -> Bool {
  decreases (max(moment + 1, 0), 1)

  not continues_roll_call(notes, moment + 1)
    and any member in 0..member_count { is_given(notes, member_count, moment, member) }
}

pub spec fn sent_apologies(notes: [Note], person: Person) -> Bool {
  any note in notes { note.event == :apologises(person) }
}

// Standing aside covers the whole of an item and each of its parts, whenever it was noted. It
// covers whatever is taken together with any of those too.
pub spec fn stood_aside(notes: [Note], person: Person, taken: ItemId) -> Bool {
  any item: ItemNumber {
    is_noted_aside(notes, person, item) and any number in taken.numbers { covers(item, number) }
  }
}

// A note that names no item is about each of those that are under way.
pub spec fn is_noted_aside(notes: [Note], person: Person, item: ItemNumber) -> Bool {
  any moment, note in notes {
    note.event == :stands_aside(person, item)
      or (note.event == :stands_aside(person, none)
        and item_at(notes, moment) is some(taken)
        and taken.numbers.has(item))
  }
}

pub spec fn is_eligible_at(notes: [Note], member_count: Size, moment: Int, member: Person) -> Bool {
  is_present_at(notes, member_count, moment, member)
    and not (item_at(notes, moment) is some(item) and stood_aside(notes, member, item))
}

pub spec fn eligible_count(notes: [Note], member_count: Size, moment: Int) -> Int {
  range_list(0, member_count).count(member => is_eligible_at(notes, member_count, moment, member))
}

pub spec fn may_vote_at(notes: [Note], member_count: Size, moment: Int, person: Person) -> Bool {
  person < member_count and is_eligible_at(notes, member_count, moment, person)
}

// A vote that has more ballots than there are eligible members, or too few of them for a quorum, or
// that names someone who isn't one of them.
pub spec fn is_unsound_vote(
  notes: [Note],
  member_count: Size,
  moment: Int,
  quorum: Quorum?,
) -> Bool {
  if not (0 <= moment < notes.size) { return false }
  :vote(poll) = notes[moment].event else return false
  eligible = eligible_count(notes, member_count, moment)
  (poll is :counted(tally) and tally.ayes + tally.noes + tally.abstentions > eligible)
    or (quorum is some(needed) and eligible < needed)
    or any ballot in poll.named() { not may_vote_at(notes, member_count, moment, ballot.voter) }
}

// The minutes from one note to the next.
pub spec fn minutes_after(notes: [Note], moment: Int) -> Int {
  if 0 <= moment < notes.size - 1 { notes[moment + 1].at - notes[moment].at } else { 0 }
}

pub spec fn is_heard_at(notes: [Note], moment: Int, item: ItemId) -> Bool {
  item_at(notes, moment) == item and not is_recess_at(notes, moment)
}

// An item's attendance is taken whenever time passes in it, or business is done. If neither ever
// happens, it's taken at the item's last moment.
pub spec fn is_attendance_taken(notes: [Note], moment: Int, item: ItemId) -> Bool {
  if not is_heard_at(notes, moment, item) { return false }
  has_time_or_business(notes, moment) or every other in 0..notes.size {
    if is_heard_at(notes, other, item) {
      other <= moment and not has_time_or_business(notes, other)
    }
  }
}

spec fn has_time_or_business(notes: [Note], moment: Int) -> Bool {
  if not (0 <= moment < notes.size) { return false }
  minutes_after(notes, moment) > 0
    or notes[moment].event is :vote(_) | :speaks(_) | :moves(_) | :amends(_)
}

// These two add up the first `count` moments.
pub spec fn item_minutes(notes: [Note], count: Int, item: ItemId) -> Int {
  range_list(0, count).sum(moment => {
    is_own = item_at(notes, moment) == item and not is_recess_at(notes, moment)
    if is_own { minutes_after(notes, moment) } else { 0 }
  })
}

pub spec fn recess_minutes(notes: [Note], count: Int) -> Int {
  range_list(0, count).sum(moment => {
    if is_recess_at(notes, moment) { minutes_after(notes, moment) } else { 0 }
  })
}
