// Writes an item's attendance paragraph for the minutes.
import ../reading/record { Record }
import ../rules/clock { Span, time_text }
import ../rules/meeting { Meeting, item_meant }
import ../rules/notes { Person }
import ../rules/quorum
import ../rules/runs { Run, runs_of }
import ../rules/votes
import ./agenda { Item }
import ./phrases { flag_texts, in_a_list }

pub fn paragraph(record: Record, item: Item) -> Text {
  moments = moments_that_count(record.meeting, item)
  sentences = [timing_sentence(item)]
    + presence_sentences(record, item, moments)
    + interest_sentences(record, item, moments)
    + [quorum_sentence(record, moments)]
    + flag_sentences(record, item)
  sentences.join(" ")
}

// Someone who leaves in the minute that an item is called hasn't attended it. So a scene that has
// no length counts only if business was done in it, or if the item has no other.
pub fn moments_that_count(meeting: Meeting, item: Item) -> List<Size> {
  own = meeting.moments().filter(moment => meeting.scenes[moment].item_heard() == item.number)
  counted = own.filter(moment => {
    meeting.span_of(moment).minutes() > 0
      or meeting.notes[moment].event is :vote(_) | :speaks(_) | :moves(_) | :amends(_)
  })

  if counted.is_empty() { [own[own.size - 1]] } else { counted }
}

fn timing_sentence(item: Item) -> Text {
  name = if item.title.is_empty() {
    "Item {item.number}"
  } else {
    "Item {item.number} ({item.title})"
  }

  length = if item.minutes == 0 {
    "under a minute"
  } else {
    item.minutes.with_noun("minute", "minutes")
  }

  total = if item.sittings.size > 1 { " in all" } else { "" }
  "{name} was considered {in_a_list(item.sittings.map(span => span.in_words()))}, for {length}{total}."
}

type Presence = throughout | partly(times: Text) | not_at_all

fn Presence.whereabouts(self) -> Text {
  match self {
    :throughout => "remained in the room"
    :partly(times) => "was in the room {times}"
    :not_at_all => "was out of the room"
  }
}

fn presence(meeting: Meeting, member: Person, moments: [Size]) -> Presence {
  stays = runs_of(meeting, moments, moment => {
    if meeting.scenes[moment].present.has(member) { true } else { none }
  })

  (first, last) = (moments[0], moments[moments.size - 1])
  match stays {
    [] => :not_at_all
    [stay] if stay.first == first and stay.last == last => :throughout
    else => :partly(in_a_list(stays.map(stay => stay_text(stay, first, last))))
  }
}

fn stay_text(stay: Run<Bool>, first: Size, last: Size) -> Text {
  if stay.first == first { return "until {time_text(stay.span.to)}" }
  if stay.last == last { "from {time_text(stay.span.from)}" } else { stay.span.in_words() }
}

// A member who stood aside is left out of these lists, and has a sentence of their own.
fn presence_sentences(record: Record, item: Item, moments: [Size]) -> List<Text> {
  var throughout = List<Text>(), partly = List<Text>()
  var excused = List<Text>(), absent = List<Text>()
  for member in quorum.members(record.meeting) {
    if record.meeting.has_stood_aside(member, item.number) { continue }
    name = record.name(member)
    has_apologised = record.meeting.notes.any(note => note.event == :apologises(member))
    match presence(record.meeting, member, moments) {
      :throughout => throughout.push(name)
      :partly(times) => partly.push("{name} ({times})")
      :not_at_all if has_apologised => excused.push(name)
      :not_at_all => absent.push(name)
    }
  }

  listing("Present throughout", throughout)
    + listing("Present for part", partly)
    + listing("Absent", absent)
    + listing("Apologies", excused)
}

fn listing(label: Str, names: [Text]) -> List<Text> {
  if names.is_empty() { [] } else { ["{label}: {in_a_list(names)}."] }
}

fn interest_sentences(record: Record, item: Item, moments: [Size]) -> List<Text> {
  var sentences = List<Text>()
  for person, entry in record.heading.roll.people {
    interest = interest_of(record.meeting, person, item) else continue
    reason = if interest.is_empty() { "" } else { " ({interest})" }
    attended = presence(record.meeting, person, moments)

    // The clerk doesn't note the comings and goings of those who aren't members.
    was_away = record.heading.roll.is_member(person) and attended != :throughout
    sentences.push(
      if record.meeting.has_stood_aside(person, item.number) {
        "{entry.name} stood aside{reason}, {attended.whereabouts()}, and was not counted toward the quorum."
      } else if was_away {
        "{entry.name} declared an interest{reason} and {attended.whereabouts()}."
      } else {
        "{entry.name} declared an interest{reason} and did not stand aside."
      }
    )
  }

  sentences
}

// What someone said of their interest in an item, or none if they declared none.
fn interest_of(meeting: Meeting, person: Person, item: Item) -> Text? {
  var reasons = List<Text>()
  for moment, note in meeting.notes {
    (:declares(who, named) | :stands_aside(who, named)) = note.event else continue
    reason = note.words.trim_suffix(".")
    is_about_it = who == person and item_meant(named, meeting.scenes[moment]) == item.number
    if is_about_it and not reasons.any(other => other == reason) { reasons.push(reason) }
  }

  if reasons.is_empty() { none } else { reasons.filter(reason => not reason.is_empty()).join("; ") }
}

// The fewest and the most members who were eligible at any of an item's moments.
pub fn eligible_range(meeting: Meeting, moments: [Size]) -> (Int, Int) {
  counts = moments.map(moment => quorum.eligible_count(meeting, moment)).sorted()
  (counts[0], counts[counts.size - 1])
}

pub fn spans_without_quorum(record: Record, moments: [Size]) -> List<Span> {
  shortfalls = runs_of(record.meeting, moments, moment => {
    is_short = quorum.is_short(record.meeting, moment, record.heading.quorum)

    // The sitting's start is the value, so that no shortfall is said to run through a recess.
    if is_short { sitting_start(record.meeting, moment) } else { none }
  })

  shortfalls.map(run => run.span)
}

fn sitting_start(meeting: Meeting, moment: Size) -> Size {
  item = meeting.scenes[moment].item_heard()
  meeting.scenes[..moment].find_last_where(scene => scene.item_heard() != item) else 0
}

fn quorum_sentence(record: Record, moments: [Size]) -> Text {
  (fewest, most) = eligible_range(record.meeting, moments)
  count = if fewest == most {
    most.with_noun("member was", "members were")
  } else {
    "Between {fewest} and {most} members were"
  }

  needed = record.heading.quorum else return "{count} eligible to vote. No quorum was given."
  shortfalls = spans_without_quorum(record, moments).map(span => span.in_words())
  verdict = if shortfalls.is_empty() { "met throughout" } else { "not met {in_a_list(shortfalls)}" }
  "{count} eligible to vote, and the quorum of {needed} was {verdict}."
}

fn flag_sentences(record: Record, item: Item) -> List<Text> {
  meeting = record.meeting
  flagged = meeting.moments().filter_map(moment => {
    if meeting.scenes[moment].item != item.number { return none }
    votes.vote_at(meeting, moment, record.heading.quorum)
  })

  flagged.filter(vote => vote.is_flagged()).map(vote => {
    "The vote at {time_text(meeting.notes[vote.moment].at)} is flagged. {flag_texts(vote).join(" ")}"
  })
}
