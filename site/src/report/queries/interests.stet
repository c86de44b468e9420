// Queries on declaring an interest and standing aside.
import ../../reading/record { Record }
import ../../rules/notes { covers }
import ../agenda { name_for, numbers_of }

// An interest that's put against the wrong item lets its member count where they shouldn't.
pub fn interest_query(record: Record, moment: Size) -> Text? {
  meeting = record.meeting
  note = meeting.notes[moment]
  (:declares(_, named) | :stands_aside(_, named)) = note.event else return none
  if named is some(whole) {
    is_called = meeting.notes.any(other => {
      other.event is :calls_item(numbers) and numbers.any(number => covers(whole, number))
    })

    return if is_called { none } else { "Item {whole} is never called." }
  }

  item = meeting.scenes[moment].item
    else return "No item is under way. Name one, as in “stands aside for item 5”."

  is_unclear = is_between_items(record, moment) or note.words.lower_ascii().contains("item")
  if not is_unclear { return none }
  "This is taken to be about {name_for(numbers_of(meeting, item))}. If it isn’t, name the item before the colon."
}

fn is_between_items(record: Record, moment: Size) -> Bool {
  notes = record.meeting.notes
  minute_ends = record.meeting.moment_at(notes[moment].at)
  record.meeting.scenes[moment].is_recess
    or notes[moment..=minute_ends].any(note => note.event is :calls_item(_))
}

// This member counts whenever they're in the room, which is wrong if they left to stand aside.
pub fn walking_out_query(record: Record, moment: Size) -> Text? {
  meeting = record.meeting
  :leaves(person) = meeting.notes[moment].event else return none
  item = try meeting.scenes[moment].item
  if not record.heading.roll.is_member(person) or meeting.has_stood_aside(person, item) {
    return none
  }

  has_declared =
    meeting.moments()[..moment].any(earlier => meeting.gives_interest(earlier, person, item))
  if not has_declared { return none }
  numbers = numbers_of(meeting, item)
  pronoun = if numbers.size == 1 { "it" } else { "them" }
  "{record.name(person)} declared an interest in {name_for(numbers)} and leaves during {pronoun}, but isn’t noted as having stood aside. Did they stand aside?"
}
