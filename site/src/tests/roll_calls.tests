// What Present lines do to the minutes and to the list of things to check.
import ../rules/clock { time_text }
import ../rules/timing
import ./helpers { listed_for, paragraphs_of, record_of }
import ./models/register { Line, Who, members, room_after, turns_of }

fn taken_out(line: Int, name: Str) -> Text {
  "{line}: {name} was present, but isn’t in this roll call. Was a departure missed?"
}

test "a second roll call takes out the members that it doesn't give" {
  present = each("all except Cole and Dale", "Ash, Birch")
  lines = [
    "18:00 Present: all / 18:00 Item 1 / 18:10 Recess / 18:20 Resume / 18:20 Present: {present}",
    "18:21 Ash moves: Paint it. / 18:25 Vote: 4 for / 18:30 Close",
  ].join(" / ")
  flag = "4 ballots from 2 eligible members present. Taken without a quorum, with 2 eligible members present."
  expect listed_for(lines) == ["7: {flag}", taken_out(5, "Cy Cole"), taken_out(5, "Di Dale")]
  expect paragraphs_of(lines)[0]
    == [
      "Item 1 was considered from 18:00 to 18:10 and from 18:20 to 18:30, for 20 minutes in all.",
      "Present throughout: Ann Ash and Bo Birch.",
      "Present for part: Cy Cole (until 18:10) and Di Dale (until 18:10).",
      "Between 2 and 4 members were eligible to vote, and the quorum of 3 was not met",
      "from 18:20 to 18:30. The vote at 18:25 is flagged. {flag}",
    ].join(" ")
}

test "a roll call can be split, and one that gives no member takes nobody out" {
  lines = "18:00 Present: Ash, Birch / 18:00 Present: Cole / 18:00 Item 1 / 18:05 Present: Elm / 18:10 Close"
  expect listed_for(lines).is_empty()
  expect paragraphs_of(lines)[0]
    .contains("Present throughout: Ann Ash, Bo Birch and Cy Cole. Absent: Di Dale.")
}

test "a roll call brings back a member who stood aside, but not their vote" {
  lines = [
    "18:00 Present: all / 18:00 Item 1 / 18:01 Cole stands aside and leaves / 18:05 Present: all",
    "18:06 Ash moves: Paint it. / 18:07 Vote: 4 for / 18:10 Close",
  ].join(" / ")
  expect listed_for(lines) == ["6: 4 ballots from 3 eligible members present."]
  expect paragraphs_of(lines)[0].contains(
    "Cy Cole stood aside, was in the room until 18:01 and from 18:05, and was not counted toward the quorum."
  )
}

test "Present lines are one roll call only if they follow one another in the same minute" {
  start = "18:00 Present: all / 18:05 Present: Ash, Birch, Cole"
  expect listed_for("{start} / # And / 18:05 Present: Dale").is_empty()
  expect listed_for("{start} / 18:05 Present: Elm") == [taken_out(3, "Di Dale")]
  expect listed_for("{start} / 18:06 Present: Birch, Cole, Dale")
    == [taken_out(2, "Di Dale"), taken_out(3, "Ann Ash")]
  expect listed_for("{start} / 18:05 Note: Again / 18:05 Present: Birch, Cole, Dale")
    == [taken_out(2, "Di Dale"), taken_out(4, "Ann Ash")]
}

test "a Present line that can't be read doesn't cut its roll call in two" {
  expect listed_for("18:00 Present: Ash / 18:00 Present: Brich / 18:00 Present: Cole")
    == ["2: “Brich” isn’t on the Members or Others line."]
}

test "a roll call ends a speech only if it takes the speaker out, or can't be read" {
  (speaker, roll_call, minutes) = each(
    ("Cole", "Present: Ash", 5),
    ("Cole", "Present: Coal", 5),
    ("Cole", "Present: Ash / 18:05 Present: Cole", 10),
    ("Elm", "Present: Ash", 10),
  )
  record =
    record_of("18:00 Present: all / 18:00 {speaker} speaks / 18:05 {roll_call} / 18:10 Close")
  expect timing.speeches(record.meeting).map(speech => speech.span.minutes()) == [minutes]
}

fn with_apologies(before_the_vote: Str) -> Text {
  [
    "18:00 Present: all / 18:00 Item 1 / 18:02 Apologies: Dale / 18:03 Ash moves: Paint it.",
    before_the_vote,
    "18:05 Vote: 4 for / 18:10 Close",
  ].join(" / ")
}

test "all doesn't bring in a member who sent apologies, even on a later line" {
  expect listed_for(with_apologies("")) == ["6: 4 ballots from 3 eligible members present."]
  expect paragraphs_of(with_apologies(""))[0]
    .contains("Present throughout: Ann Ash, Bo Birch and Cy Cole. Apologies: Di Dale.")
  expect paragraphs_of("17:00 Apologies: Dale / 18:00 Present: all except Cole / 18:00 Item 1")[0]
    .contains("Present throughout: Ann Ash and Bo Birch. Absent: Cy Cole. Apologies: Di Dale.")
}

test "a member who sent apologies comes in by name, and all then keeps her there" {
  by_name = each("Dale arrives", "Present: Ash, Birch, Cole, Dale")
  lines = with_apologies("18:04 {by_name} / 18:05 Present: all")
  expect listed_for(lines).is_empty()
  expect paragraphs_of(lines)[0].contains("Present for part: Di Dale (from 18:04).")
}

test "once she has gone again, all doesn't bring her back" {
  gone = each("Dale leaves", "Present: all except Dale")
  lines = with_apologies("18:03 Dale arrives / 18:04 {gone} / 18:05 Present: all")
  expect paragraphs_of(lines)[0].contains("Present for part: Di Dale (from 18:03 to 18:04).")
}

fn misplaced_brackets(name: Str) -> Text {
  "1: Only {name}’s role can go in brackets here. Give a later arrival or a departure a timed line of its own."
}

test "a Present line with a time in brackets is unreadable, and brings nobody in" {
  lines = "18:00 Present: Ash (Chair), Birch, Cole (from 18:30) / 18:00 Item 1 / 18:40 Close"
  expect listed_for(lines) == [misplaced_brackets("Cy Cole")]
  expect paragraphs_of(lines)[0]
    .contains("minutes. Absent: Ann Ash, Bo Birch, Cy Cole and Di Dale.")

  mended = lines.replace(" (from 18:30)", "")
  expect listed_for(mended).is_empty()
  expect paragraphs_of(mended)[0].contains("Present throughout: Ann Ash, Bo Birch and Cy Cole.")
}

test "brackets after all except, and on an Apologies line, may hold anything" {
  lines = "18:00 Present: all except Cole (from 18:30) / 18:00 Apologies: Dale (unwell) / 18:00 Item 1 / 18:40 Close"
  expect listed_for(lines).is_empty()
  expect paragraphs_of(lines)[0].contains("Absent: Cy Cole. Apologies: Di Dale.")
}

table Remark | words: Str {
  chair      | "Chair"
  ranger     | "ranger"
  late       | "from 18:30"
  name       | "Birch"
  title      | "Dr"
}

// The ways that words can follow a name, once a bracket has been opened.
table Shape       | before: Str    | after: Str {
  alone           | " ("           | ")"
  close_up        | "( "           | " )"
  before_more     | " ("           | ", until 19:00)"
  after_role      | " (Chair and " | ")"
  second_brackets | " (Chair) ("   | ")"
  outside         | " (Chair) "    | ""
  unclosed        | " (Chair, "    | ""
}

test "a Present line is read only if its brackets hold no more than that person's role" (
  remark: Remark,
  shape: Shape,
) {
  (name, role) = each(("Ann Ash", some(Remark.chair)), ("Cy Cole", none), ("Ed Elm", Remark.ranger))
  (before, after) = each(("", ""), ("Dale, ", "."), ("", " and Dale"))
  line = "18:00 Present: {before}{name}{shape.before}{remark.words}{shape.after}{after}"
  is_only_the_role = remark == role and shape is :alone | :close_up
  expect listed_for(line) == if is_only_the_role { [] } else { [misplaced_brackets(name)] }
  expect record_of(line).meeting.scenes[0].present.is_empty() == not is_only_the_role
}

test "the room and the queries on roll calls agree with the register" (steps: List<(Line, Bool)>) {
  turns = turns_of(steps)
  text = turns
    .flat_map(turn => turn.lines.map(line => "{time_text(turn.minute)} {line.wording()}"))
    .join(" / ")
  (meeting, listed) = (record_of(text).meeting, listed_for(text))
  var room = List<Who>(), lines_read = 0
  for turn in turns {
    (before, first_line) = (room, lines_read + 1)
    room = room_after(turn, before, steps.map(((line, _)) => line))
    lines_read += turn.lines.size

    last_line = meeting.notes[0].line + lines_read - 1
    moment = meeting.notes.find_last_where(note => note.line == last_line) else panic("no note")
    expect Who.all.filter(who => meeting.scenes[moment].present.has(Int(who))) == room

    if not turn.lines[0].is_roll_call() { continue }
    queries = listed.filter(
      why => first_line <= (why.cut(':').0.to_int() else 0) <= lines_read and why.ends_with("?")
    )
    gone = members.filter(who => before.has(who) and not room.has(who))
    expect queries == gone.map(who => taken_out(lines_read, who.full_name))
  }
}
