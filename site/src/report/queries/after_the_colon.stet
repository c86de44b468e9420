// Queries on words after a line's colon that may hide a deed.
import unicode
import ../../reading/record { Record }
import ../../rules/meeting { items_meant }
import ../../rules/notes { Event, ItemId, Note }

const ways_to_stand_aside = ["stand aside", "stands aside", "standing aside", "stood aside"]
const ways_to_leave = ["leaves", "left", "withdraws", "withdrew"]
const ways_to_arrive = ["arrives", "arrived", "returns", "returned"]

// Words after the colon are never acted on, which matters most for these ones.
pub fn buried_aside_query(record: Record, moment: Size) -> Text? {
  meeting = record.meeting
  note = meeting.notes[moment]
  if not ways_to_stand_aside.any(phrase => note.words.lower_ascii().contains(phrase)) {
    return none
  }

  scene = meeting.scenes[moment]
  is_noted = match note.event {
    :stands_aside(_, _) => true
    :declares(person, named) => {
      meant = items_meant(named, scene)
      not meant.is_empty() and meant.all(item => meeting.has_stood_aside(person, ItemId.of([item])))
    }
    :speaks(person) | :leaves(person) => meeting.has_stood_aside(person, scene.item)
    else => false
  }

  if is_noted { return none }
  "This doesn’t make anyone stand aside. For that, write “stands aside” before the colon."
}

// A line gives a note for each person, deed and item, and is queried once, at its last interest.
pub fn buried_departure_query(record: Record, moment: Size) -> Text? {
  notes = record.meeting.notes
  note = notes[moment]
  if not is_interest(note.event) or not speaks_of_leaving(note.words) { return none }

  is_noted = notes.any(other => other.line == note.line and other.event is :leaves(_))
  last = notes.find_last_where(other => other.line == note.line and is_interest(other.event))
  if is_noted or last != moment { return none }
  "This takes nobody out of the room. For that, “and leaves” goes before the colon."
}

fn is_interest(event: Event) -> Bool { event is :declares(_, _) | :stands_aside(_, _) }

fn speaks_of_leaving(reason: Str) -> Bool {
  words_in(reason).any(word => ways_to_leave.has(word.lower_ascii()))
}

// "Cole: left the meeting" is only a speech, so Cole is still counted.
pub fn speech_query(note: Note) -> Text? {
  if note.event is not :speaks(_) { return none }
  first = try words_in(note.words).first()
  word = first.lower_ascii()
  if not (ways_to_leave.has(word) or ways_to_arrive.has(word)) { return none }
  "This is taken as a speech that begins “{first}”. If someone came or went, write “arrives” or “leaves” before the colon."
}

fn words_in(text: Str) -> List<Str> {
  parts = unicode.split_where(text, letter => not unicode.is_word_char(letter))
  parts.filter(part => not part.is_empty())
}
