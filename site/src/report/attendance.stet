// Writes an item's attendance paragraph for the minutes.
import ../reading/record { Record }
import ../rules/clock { Span, time_text }
import ../rules/meeting { Meeting }
import ../rules/notes { Person }
import ../rules/plain
import ../rules/quorum
import ../rules/runs { Run, runs_of }
import ./agenda { Item, heading_for }
import ./flags { flag_sentences }
import ./phrases { in_a_list, listing }

pub fn paragraph(record: Record, item: Item) -> Text {
  moments = moments_that_count(record.meeting, item)
  sentences = [timing_sentence(item)]
    + presence_sentences(record, item, moments)
    + interest_sentences(record, item, moments)
    + [quorum_sentence(record, moments)]
    + flag_sentences(record, item.id)
  sentences.join(" ")
}

// Someone who leaves in the minute that an item is called hasn't attended it. So a scene that has
// no length counts only if business was done in it, or if the item has no other.
pub fn moments_that_count(meeting: Meeting, item: Item) -> List<Size> {
  claim are_moments(result, meeting)
  claim every moment in 0..meeting.notes.size {
    result.has(moment) == plain.is_attendance_taken(meeting.notes, moment, item.id)
  }

  // The harm to rule out is "throughout" being said of a member, or a quorum, that missed a vote.
  claim every moment, note in meeting.notes {
    if note.event is :vote(_) and plain.is_heard_at(meeting.notes, moment, item.id) {
      result.has(moment)
    }
  }

  own = meeting.moments().filter(moment => meeting.scenes[moment].item_heard() == item.id)
  counted = own.filter(moment => {
    meeting.span_of(moment).minutes() > 0
      or meeting.notes[moment].event is :vote(_) | :speaks(_) | :moves(_) | :amends(_)
  })

  if counted.is_empty() { [own[own.size - 1]] } else { counted }
}

// Some of the meeting's moments, in order.
pub spec fn are_moments(moments: [Size], meeting: Meeting) -> Bool {
  moments.size > 0 and every later, moment in moments {
    moment < meeting.notes.size and every earlier in 0..later { moments[earlier] < moment }
  }
}

fn timing_sentence(item: Item) -> Text {
  title = if item.title.is_empty() { "" } else { " ({item.title})" }
  length = if item.minutes == 0 {
    "under a minute"
  } else {
    item.minutes.with_noun("minute", "minutes")
  }

  total = if item.sittings.size > 1 { " in all" } else { "" }
  considered = if item.numbers.size == 1 { "was considered" } else { "were considered together" }
  "{heading_for(item.numbers)}{title} {considered} {in_a_list(item.sittings.map(span => span.in_words()))}, for {length}{total}."
}

type Presence = throughout | partly(times: Text) | not_at_all

fn Presence.whereabouts(self) -> Text {
  match self {
    :throughout => "remained in the room"
    :partly(times) => "was in the room {times}"
    :not_at_all => "was out of the room"
  }
}

fn presence(meeting: Meeting, member: Person, moments: [Size]) -> Presence {
  proved require are_moments(moments, meeting)
  claim (result is :throughout) == every moment in moments { was_present(meeting, moment, member) }
  claim (result is :not_at_all)
    == every moment in moments { not was_present(meeting, moment, member) }

  attended = moments.count(moment => meeting.scenes[moment].present.has(member))
  if attended == moments.size { return :throughout }
  if attended == 0 { return :not_at_all }

  stays = runs_of(meeting, moments, moment => {
    if meeting.scenes[moment].present.has(member) { true } else { none }
  })

  :partly(in_a_list(stays.map(stay => stay_text(stay, moments[0], moments[moments.size - 1]))))
}

spec fn was_present(meeting: Meeting, moment: Size, member: Person) -> Bool {
  plain.is_present_at(meeting.notes, meeting.member_count, moment, member)
}

fn stay_text(stay: Run<Bool>, first: Size, last: Size) -> Text {
  if stay.first == first { return "until {time_text(stay.span.to)}" }
  if stay.last == last { "from {time_text(stay.span.from)}" } else { stay.span.in_words() }
}

table Group  | label: Str {
  throughout | "Present throughout"
  partly     | "Present for part"
  absent     | "Absent"
  excused    | "Apologies"
}

// A member, and the list that they're in.
data Listed { member: Person, group: Group, text: Text }

fn presence_sentences(record: Record, item: Item, moments: [Size]) -> List<Text> {
  proved require are_moments(moments, record.meeting)

  members = listed_members(record, item, moments)
  Group.all.flat_map(group => {
    listing(group.label, members.filter(listed => listed.group == group).map(listed => listed.text))
  })
}

// A member who stood aside is left out of these lists, and has a sentence of their own.
fn listed_members(record: Record, item: Item, moments: [Size]) -> List<Listed> {
  proved require are_moments(moments, record.meeting)
  claim every member: Person {
    is_due = member < record.meeting.member_count
      and not plain.stood_aside(record.meeting.notes, member, item.id)
    result.count(listed => listed.member == member) == if is_due { 1 } else { 0 }
  }

  claim every listed in result {
    listed.group == group_for(record.meeting, listed.member, moments)
  }

  var members = List<Listed>()
  for member in 0..record.meeting.member_count {
    if record.meeting.has_stood_aside(member, item.id) { continue }
    name = record.name(member)
    has_apologised = record.meeting.notes.any(note => note.event == :apologises(member))
    members.push(match presence(record.meeting, member, moments) {
      :throughout => Listed { member, group: :throughout, text: name }
      :partly(times) => Listed { member, group: :partly, text: "{name} ({times})" }
      :not_at_all if has_apologised => Listed { member, group: :excused, text: name }
      :not_at_all => Listed { member, group: :absent, text: name }
    })
  }

  members
}

spec fn group_for(meeting: Meeting, member: Person, moments: [Size]) -> Group {
  if moments.all(moment => was_present(meeting, moment, member)) { return :throughout }
  if moments.any(moment => was_present(meeting, moment, member)) { return :partly }
  if plain.sent_apologies(meeting.notes, member) { :excused } else { :absent }
}

fn interest_sentences(record: Record, item: Item, moments: [Size]) -> List<Text> {
  proved require are_moments(moments, record.meeting)

  var sentences = List<Text>()
  for person, participant in record.heading.roll.people {
    interest = interest_of(record.meeting, person, item) else continue
    reason = if interest.is_empty() { "" } else { " ({interest})" }
    attended = presence(record.meeting, person, moments)

    // The clerk doesn't note the comings and goings of those who aren't members.
    is_member = record.heading.roll.is_member(person)
    sentences.push(
      if record.meeting.has_stood_aside(person, item.id) {
        place = if is_member { ", {attended.whereabouts()}," } else { "" }
        "{participant.name} stood aside{reason}{place} and was not counted toward the quorum."
      } else if is_member and attended != :throughout {
        "{participant.name} declared an interest{reason} and {attended.whereabouts()}."
      } else {
        "{participant.name} declared an interest{reason} and did not stand aside."
      }
    )
  }

  sentences
}

// What someone said of their interest in an item, or none if they declared none.
fn interest_of(meeting: Meeting, person: Person, item: Item) -> Text? {
  var reasons = List<Text>()
  for moment, note in meeting.notes {
    if not meeting.gives_interest(moment, person, item.id) { continue }
    reason = note.words.trim_suffix(".")
    if not reasons.any(other => other == reason) { reasons.push(reason) }
  }

  if reasons.is_empty() { none } else { reasons.filter(reason => not reason.is_empty()).join("; ") }
}

// The fewest and the most members who were eligible at any of an item's moments.
pub fn eligible_range(meeting: Meeting, moments: [Size]) -> (Int, Int) {
  claim every moment in moments { result.0 <= eligible_at(meeting, moment) <= result.1 }
  claim any moment in moments { eligible_at(meeting, moment) == result.0 }
  claim any moment in moments { eligible_at(meeting, moment) == result.1 }

  counts = moments.map(moment => quorum.eligible_count(meeting, moment)).sorted()
  (counts[0], counts[counts.size - 1])
}

spec fn eligible_at(meeting: Meeting, moment: Size) -> Int {
  plain.eligible_count(meeting.notes, meeting.member_count, moment)
}

spec fn is_ever_short(record: Record, moments: [Size]) -> Bool {
  record.heading.quorum is some(needed)
    and any moment in moments { eligible_at(record.meeting, moment) < needed }
}

pub fn spans_without_quorum(record: Record, moments: [Size]) -> List<Span> {
  claim result.is_empty() == not is_ever_short(record, moments)

  shortfalls = runs_of(record.meeting, moments, moment => {
    is_short = quorum.is_short(record.meeting, moment, record.heading.quorum)

    // The sitting's start is the value, so that no shortfall is said to run through a recess.
    if is_short { sitting_start(record.meeting, moment) } else { none }
  })

  shortfalls.map(run => run.span)
}

fn sitting_start(meeting: Meeting, moment: Size) -> Size {
  item = meeting.scenes[moment].item_heard()
  meeting.scenes[..moment].find_last_where(scene => scene.item_heard() != item) else 0
}

fn quorum_sentence(record: Record, moments: [Size]) -> Text {
  (fewest, most) = eligible_range(record.meeting, moments)
  count = if fewest == most {
    most.with_noun("member was", "members were")
  } else {
    "Between {fewest} and {most} members were"
  }

  "{count} eligible to vote{quorum_verdict(record, moments)}"
}

fn quorum_verdict(record: Record, moments: [Size]) -> Text {
  // The harm to rule out is a clerk who signs for a quorum that wasn't there.
  claim match record.heading.quorum {
    none => result == ". No quorum was given."
    some(needed) if is_ever_short(record, moments) =>
      result.starts_with(", and the quorum of {needed} was not met ")
    some(needed) => result == ", and the quorum of {needed} was met throughout."
  }

  needed = record.heading.quorum else return ". No quorum was given."
  shortfalls = spans_without_quorum(record, moments).map(span => span.in_words())
  verdict = if shortfalls.is_empty() { "met throughout" } else { "not met {in_a_list(shortfalls)}" }
  ", and the quorum of {needed} was {verdict}."
}
