// Everything that the clerk should look at before she signs off the minutes.
import unicode
import ../reading/numbers { has_side }
import ../reading/record { Record }
import ../reading/resuming { is_same_title, resumption_in }
import ../rules/meeting { items_meant }
import ../rules/motions { Question, latest_open }
import ../rules/notes { Event, ItemId, ItemNumber, Note, Person, covers }
import ../rules/plain
import ../rules/quorum
import ../rules/votes
import ./agenda { heading_for, name_for, numbers_of }
import ./phrases { flag_texts, in_a_list }

const ways_to_stand_aside = ["stand aside", "stands aside", "standing aside", "stood aside"]
const ways_to_leave = ["leaves", "left", "withdraws", "withdrew"]
const ways_to_arrive = ["arrives", "arrived", "returns", "returned"]

pub table Kind | label: Str {
  flagged_vote | "Flagged vote"
  bad_line     | "Check this line"
  missing      | "Missing"
  doubt        | "Query"
}

// A check that has a moment can be shown on the timeline, and one that has a line can be edited.
pub data Check { kind: Kind, why: Text, line: Size? = none, moment: Size? = none }

// The most serious come first.
pub fn all_checks(record: Record, questions: [Question]) -> List<Check> {
  // The harm to rule out is minutes signed off with an impossible vote in them.
  spec meeting = record.meeting
  claim every moment, note in meeting.notes {
    eligible = plain.eligible_count(meeting.notes, meeting.member_count, moment)
    if note.event is :vote(:counted(tally))
        and tally.ayes + tally.noes + tally.abstentions > eligible {
      any check in result { check.kind == :flagged_vote and check.moment == moment }
    }
  }

  // Or with a decision that too few members took.
  claim every moment, note in meeting.notes {
    eligible = plain.eligible_count(meeting.notes, meeting.member_count, moment)
    if note.event is :vote(_) and record.heading.quorum is some(needed) and eligible < needed {
      any check in result { check.kind == :flagged_vote and check.moment == moment }
    }
  }

  // Or with a ballot from someone who had no vote, even when the numbers fit.
  claim every moment, note in meeting.notes {
    if note.event is :vote(poll) and any ballot in poll.named() {
      not plain.may_vote_at(meeting.notes, meeting.member_count, moment, ballot.voter)
    } {
      any check in result { check.kind == :flagged_vote and check.moment == moment }
    }
  }

  // Nor is a sound vote ever called into question, or the clerk sent to the wrong line.
  claim every check in result {
    if check.kind == :flagged_vote { points_at_an_unsound_vote(check, record) }
  }

  claim every problem in record.problems {
    any check in result { check.kind == :bad_line and check.line == problem.line }
  }

  bad_lines =
    record.problems.map(problem => Check { kind: :bad_line, why: problem.why, line: problem.line })
  flagged_votes(record) + bad_lines + omissions(record) + doubts(record, questions)
}

spec fn points_at_an_unsound_vote(check: Check, record: Record) -> Bool {
  notes = record.meeting.notes
  check.moment is some(moment)
    and plain.is_unsound_vote(notes, record.meeting.member_count, moment, record.heading.quorum)
    and check.line == notes[moment].line
}

fn flagged_votes(record: Record) -> List<Check> {
  flagged = votes.all_votes(record.meeting, record.heading.quorum).filter(vote => vote.is_flagged())
  flagged.map(
    vote => check_at(
      record,
      vote.moment,
      :flagged_vote,
      flag_texts(record.heading.roll, vote).join(" "),
    )
  )
}

fn check_at(record: Record, moment: Size, kind: Kind, why: Str) -> Check {
  Check { kind, why, line: record.meeting.notes[moment].line, moment }
}

fn omissions(record: Record) -> List<Check> {
  var reasons = List<Text>()
  last = record.meeting.scenes.last() else return []
  if record.meeting.member_count == 0 { reasons.push("Name the members on a “Members:” line.") }
  if record.heading.quorum is none {
    reasons.push("Give a quorum, or attendance can’t be checked against it.")
  }

  if last.item is some(item) {
    numbers = numbers_of(record.meeting, item)
    verb = if numbers.size == 1 { "is" } else { "are" }
    reasons.push(
      "{heading_for(numbers)} {verb} timed only as far as the last note. End with a “Close” line."
    )
  }

  reasons.map(why => Check { kind: :missing, why })
}

fn doubts(record: Record, questions: [Question]) -> List<Check> {
  var found = List<Check>()
  for moment in record.meeting.moments() {
    reasons = [
      presence_doubt(record, moment),
      interest_doubt(record, moment),
      walking_out_doubt(record, moment),
      buried_aside_doubt(record, moment),
      buried_departure_doubt(record, moment),
      speech_doubt(record.meeting.notes[moment]),
      timing_doubt(record, moment),
      resumption_doubt(record, moment),
      joined_number_doubt(record, moment),
      title_doubt(record, moment),
      question_doubt(record.meeting.notes[moment].event, moment, questions),
      seconding_doubt(record, moment, questions),
      casting_doubt(record.meeting.notes[moment].event),
    ]
    for why in reasons.filter_map(reason => reason) + roll_call_doubts(record, moment) {
      found.push(check_at(record, moment, :doubt, why))
    }
  }

  found
}

// Whoever did something that needs them to be in the room.
fn doer(event: Event) -> Person? {
  match event {
    :arrives(person) | :leaves(person) | :speaks(person) => person
    :moves(person) | :amends(person) | :seconds(person) => person
    else => none
  }
}

fn presence_doubt(record: Record, moment: Size) -> Text? {
  meeting = record.meeting
  event = meeting.notes[moment].event
  person = try doer(event)
  name = record.name(person)
  if not record.heading.roll.is_member(person) {
    if event is not (:moves(_) | :amends(_) | :seconds(_)) { return none }
    return "{name} isn’t a member, so can’t move or second."
  }

  was_present = moment > 0 and meeting.scenes[moment - 1].present.has(person)
  match event {
    :arrives(_) if was_present => "{name} is already present. Was a departure missed?"
    :arrives(_) => none
    _ if not was_present => "{name} isn’t noted as present. Was an arrival missed?"
    :leaves(_) => none
    _ if meeting.has_stood_aside(person, meeting.scenes[moment].item) =>
      "{name} takes part in an item that they stood aside for."
    else => none
  }
}

// There's one for each member that a roll call takes out of the room.
fn roll_call_doubts(record: Record, moment: Size) -> List<Text> {
  meeting = record.meeting
  if moment == 0 or meeting.notes[moment].event is not :present(_) { return [] }

  taken_out = meeting.scenes[moment - 1].present.difference(meeting.scenes[moment].present)
  taken_out.keys().sorted().map(member => {
    "{record.name(member)} was present, but isn’t in this roll call. Was a departure missed?"
  })
}

// An interest that's put against the wrong item lets its member count where they shouldn't.
fn interest_doubt(record: Record, moment: Size) -> Text? {
  meeting = record.meeting
  note = meeting.notes[moment]
  (:declares(_, named) | :stands_aside(_, named)) = note.event else return none
  if named is some(whole) {
    is_called = meeting.notes.any(other => {
      other.event is :calls_item(numbers) and numbers.any(number => covers(whole, number))
    })

    return if is_called { none } else { "Item {whole} is never called." }
  }

  item = meeting.scenes[moment].item
    else return "No item is under way. Name one, as in “stands aside for item 5”."

  is_unclear = is_between_items(record, moment) or note.words.lower_ascii().contains("item")
  if not is_unclear { return none }
  "This is taken to be about {name_for(numbers_of(meeting, item))}. If it isn’t, name the item before the colon."
}

// This member counts whenever they're in the room, which is wrong if they left to stand aside.
fn walking_out_doubt(record: Record, moment: Size) -> Text? {
  meeting = record.meeting
  :leaves(person) = meeting.notes[moment].event else return none
  item = try meeting.scenes[moment].item
  if not record.heading.roll.is_member(person) or meeting.has_stood_aside(person, item) {
    return none
  }

  has_declared =
    meeting.moments()[..moment].any(earlier => meeting.gives_interest(earlier, person, item))
  if not has_declared { return none }
  numbers = numbers_of(meeting, item)
  pronoun = if numbers.size == 1 { "it" } else { "them" }
  "{record.name(person)} declared an interest in {name_for(numbers)} and leaves during {pronoun}, but isn’t noted as having stood aside. Did they stand aside?"
}

// Words after the colon are never acted on, which matters most for these ones.
fn buried_aside_doubt(record: Record, moment: Size) -> Text? {
  meeting = record.meeting
  note = meeting.notes[moment]
  if not ways_to_stand_aside.any(phrase => note.words.lower_ascii().contains(phrase)) {
    return none
  }

  scene = meeting.scenes[moment]
  is_noted = match note.event {
    :stands_aside(_, _) => true
    :declares(person, named) => {
      meant = items_meant(named, scene)
      not meant.is_empty() and meant.all(item => meeting.has_stood_aside(person, ItemId.of([item])))
    }
    :speaks(person) | :leaves(person) => meeting.has_stood_aside(person, scene.item)
    else => false
  }

  if is_noted { return none }
  "This doesn’t make anyone stand aside. For that, write “stands aside” before the colon."
}

// A line gives a note for each person, deed and item, and is queried once, at its last interest.
fn buried_departure_doubt(record: Record, moment: Size) -> Text? {
  notes = record.meeting.notes
  note = notes[moment]
  if not is_interest(note.event) or not speaks_of_leaving(note.words) { return none }

  is_noted = notes.any(other => other.line == note.line and other.event is :leaves(_))
  last = notes.find_last_where(other => other.line == note.line and is_interest(other.event))
  if is_noted or last != moment { return none }
  "This takes nobody out of the room. For that, “and leaves” goes before the colon."
}

fn is_interest(event: Event) -> Bool { event is :declares(_, _) | :stands_aside(_, _) }

fn speaks_of_leaving(reason: Str) -> Bool {
  words_in(reason).any(word => ways_to_leave.has(word.lower_ascii()))
}

// "Cole: left the meeting" is only a speech, so Cole is still counted.
fn speech_doubt(note: Note) -> Text? {
  if note.event is not :speaks(_) { return none }
  first = try words_in(note.words).first()
  word = first.lower_ascii()
  if not (ways_to_leave.has(word) or ways_to_arrive.has(word)) { return none }
  "This is taken as a speech that begins “{first}”. If someone came or went, write “arrives” or “leaves” before the colon."
}

fn words_in(text: Str) -> List<Str> {
  parts = unicode.split_where(text, letter => not unicode.is_word_char(letter))
  parts.filter(part => not part.is_empty())
}

fn is_between_items(record: Record, moment: Size) -> Bool {
  notes = record.meeting.notes
  minute_ends = record.meeting.moment_at(notes[moment].at)
  record.meeting.scenes[moment].is_recess
    or notes[moment..=minute_ends].any(note => note.event is :calls_item(_))
}

fn timing_doubt(record: Record, moment: Size) -> Text? {
  scene = record.meeting.scenes[moment]
  match record.meeting.notes[moment].event {
    :speaks(_) | :moves(_) | :amends(_) | :vote(_) if scene.is_recess =>
      "The meeting is still in recess. Was a “Resume” line missed?"
    :moves(_) | :amends(_) | :vote(_) if scene.item is none =>
      "This is outside any item, so nobody is taken to have stood aside."
    :ends_item(some(numbers)) if scene.item is some(item) =>
      ends_nothing(numbers, numbers_of(record.meeting, item))
    :resume if moment == 0 or not record.meeting.scenes[moment - 1].is_recess =>
      "There’s no recess to end. Was a “Recess” line missed?"
    else => none
  }
}

fn ends_nothing(named: [ItemNumber], under_way: [ItemNumber]) -> Text {
  if named.all(number => under_way.has(number)) {
    return "{heading_for(under_way)} are being taken together, so this ends nothing. Give all their numbers, or write “Item ends”."
  }

  state = if named.size == 1 { "isn’t under way" } else { "aren’t under way together" }
  "{heading_for(named)} {state}, so this ends nothing."
}

// A slip in the number would let in the members who stood aside for the item that was meant.
fn resumption_doubt(record: Record, moment: Size) -> Text? {
  notes = record.meeting.notes
  :calls_item(numbers) = notes[moment].event else return none
  scenes = record.meeting.scenes
  was_called = scenes[..moment].any(scene => scene.item == scenes[moment].item)
  if was_called or resumption_in(record.wording_at(moment)) != :stated { return none }
  if numbers.size > 1 {
    return "{heading_for(numbers)} weren’t called together before, so are taken as a new entry. Are their numbers right?"
  }

  if scenes[..moment].any(scene => scene.item is some(item) and item.numbers.has(numbers[0])) {
    return "{heading_for(numbers)} wasn’t called alone before, so is taken as a new entry. Is a number missing?"
  }

  "{heading_for(numbers)} wasn’t called before, so is taken as a new item. Is its number right?"
}

// "Item 5/6" is an item of its own, which lets in the wrong members if items 5 and 6 were meant.
fn joined_number_doubt(record: Record, moment: Size) -> Text? {
  meeting = record.meeting
  :calls_item(numbers) = meeting.notes[moment].event else return none
  asides = quorum.members(meeting).filter_map(member => {
    sides = meeting.asides_of(member).filter(item => numbers.any(number => has_side(number, item)))
    if sides.is_empty() or meeting.has_stood_aside(member, meeting.scenes[moment].item) {
      return none
    }

    some("{record.name(member)} stood aside for {name_for(sides)}")
  })

  if asides.is_empty() { return none }
  "{in_a_list(asides)}, but not for {name_for(numbers)}. A slash or a dash doesn’t take items together. Is the number right?"
}

// A slip in the number would merge two items.
fn title_doubt(record: Record, moment: Size) -> Text? {
  note = record.meeting.notes[moment]
  :calls_item(typed) = note.event else return none
  if note.words.is_empty() or resumption_in(record.wording_at(moment)) == :stated { return none }

  item = ItemId.of(typed)
  titled = try agenda.titled_at(record, item)
  title = record.meeting.notes[titled].words
  if moment < titled or is_same_title(note.words, title) { return none }
  numbers = numbers_of(record.meeting, item)
  if numbers.size > 1 {
    return "{heading_for(numbers)} are already “{title}”, so this is taken as more of them. Are the numbers right?"
  }

  "{heading_for(numbers)} is already “{title}”, so this is taken as more of it. Is the number right?"
}

fn question_doubt(event: Event, moment: Size, questions: [Question]) -> Text? {
  if questions.first_where(question => question.moved == moment) is some(question) {
    if question.is_amendment and question.parent is none {
      return "There’s no motion for this to amend."
    }

    return if question.settled is none { "This is never voted on or withdrawn." } else { none }
  }

  // A vote on the nod often has no formal motion, as when the last minutes are approved.
  needs_a_question = event is :withdrawal | :vote(:counted(_))
  if needs_a_question and not questions.any(question => question.settled == moment) {
    return "No motion is before the meeting."
  }

  none
}

fn seconding_doubt(record: Record, moment: Size, questions: [Question]) -> Text? {
  :seconds(person) = record.meeting.notes[moment].event else return none
  open = latest_open(questions, record.meeting.scenes[moment].item, moment)
    else return "There’s no motion or amendment for this to second."

  question = questions[open]
  if question.seconded != moment and question.seconder is some(first) {
    return "{record.name(first)} has already seconded this, and the first seconder stands."
  }

  if person != question.mover { return none }
  "{record.name(person)} moved this, and also seconds it. Is the name right?"
}

fn casting_doubt(event: Event) -> Text? {
  :vote(:counted(tally)) = event else return none
  if tally.casting is none or tally.ayes == tally.noes { return none }
  "There’s no tie, so the casting vote decides nothing. Is the count right?"
}
