// Queries on who is in the room, and who may take part.
import ../../reading/record { Record }
import ../../rules/notes { Event, Person }

pub fn presence_query(record: Record, moment: Size) -> Text? {
  meeting = record.meeting
  event = meeting.notes[moment].event
  person = try doer(event)
  name = record.name(person)
  if not record.heading.roll.is_member(person) {
    if event is not (:moves(_) | :amends(_) | :seconds(_)) { return none }
    return "{name} isn’t a member, so can’t move or second."
  }

  was_present = moment > 0 and meeting.scenes[moment - 1].present.has(person)
  match event {
    :arrives(_) if was_present => "{name} is already present. Was a departure missed?"
    :arrives(_) => none
    _ if not was_present => "{name} isn’t noted as present. Was an arrival missed?"
    :leaves(_) => none
    _ if meeting.has_stood_aside(person, meeting.scenes[moment].item) =>
      "{name} takes part in an item that they stood aside for."
    else => none
  }
}

// Whoever did something that needs them to be in the room.
fn doer(event: Event) -> Person? {
  match event {
    :arrives(person) | :leaves(person) | :speaks(person) => person
    :moves(person) | :amends(person) | :seconds(person) => person
    else => none
  }
}

// There's one for each member that a roll call takes out of the room.
pub fn roll_call_queries(record: Record, moment: Size) -> List<Text> {
  meeting = record.meeting
  if moment == 0 or meeting.notes[moment].event is not :present(_) { return [] }

  taken_out = meeting.scenes[moment - 1].present.difference(meeting.scenes[moment].present)
  taken_out.keys().sorted().map(member => {
    "{record.name(member)} was present, but isn’t in this roll call. Was a departure missed?"
  })
}
