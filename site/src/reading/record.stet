// Turns the whole text of the notes into a meeting. A line that's blank or begins with # is
// skipped in silence. Every other line is either understood, or listed as a problem.
import unicode
import ../rules/clock { Minute, TimeOfDay, place_in_meeting, read_time, time_text }
import ../rules/meeting { Meeting }
import ../rules/notes { Note }
import ../rules/quorum { Quorum }
import ./grammar { read_events, unreadable_event }
import ./roll { Participant, Roll, read_participant }
import ./wording { mixes_separators, overruns_brackets, simplified, split_list }

// A longer silence than this is more likely a mistyped time, or a missing "pm".
const longest_likely_gap = 3 * 60

// A word processor writes some of these for a soft return or a new page.
const other_line_breaks = ["\r\n", "\r", "\u{b}", "\u{c}", "\u{85}", "\u{2028}", "\u{2029}"]

// Lines count from 1.
pub data Problem { line: Size, why: Text }

pub data Heading {
  title: Text? = none,
  date: Text? = none,
  quorum: Quorum? = none,
  roll: Roll = Roll(),
}

pub data Record {
  heading: Heading,
  meeting: Meeting,
  // What each timed line says after its time, by the line's number.
  wording: Map<Size, Text>,
  problems: List<Problem>,
}

pub fn Record.name(self, person: notes.Person) -> Str { @heading.roll.name(person) }

pub fn Record.wording_at(self, moment: Size) -> Str { @wording[@meeting.notes[moment].line] }

data TimedLine { number: Size, time: TimeOfDay, text: Text }

// The heading's lines may be anywhere, so they're all read before any timed line.
pub fn read_record(text: Str) -> Record {
  // The harm to rule out is a departure that changes places with a vote in the same minute.
  spec noted = result.meeting.notes
  claim every later in 0..noted.size {
    every earlier in 0..later {
      if noted[earlier].at == noted[later].at { noted[earlier].line <= noted[later].line }
    }
  }

  // Each note comes from the line that it names, and is at that line's time.
  claim every note in noted {
    is_timed(text.lines(), note.line, note.at.floor_mod(clock.minutes_a_day))
  }

  // No line that has a time is lost.
  claim every index, line in text.lines() {
    if time_on(line) is not none {
      any note in noted { note.line == index + 1 }
    }
  }

  // And one that can't be read is listed as a problem.
  claim every note in noted { is_read_or_listed(note, result.problems) }

  var heading = Heading {}, timed = List<TimedLine>(), problems = List<Problem>()
  for index, raw in text.lines() {
    invariant every line in timed { is_timed(text.lines(), line.number, line.time) }
    invariant every above in 0..index {
      if time_on(text.lines()[above]) is not none {
        any line in timed { line.number == above + 1 }
      }
    }

    line = tidied(raw)
    if line.is_empty() or line.starts_with("#") { continue }
    if cut_time(line) is some((time, rest)) {
      timed.push(TimedLine { number: index + 1, time, text: rest })
    } else {
      for why in heading.read_line(line) { problems.push(Problem { line: index + 1, why }) }
    }
  }

  written = read_notes(timed, heading.roll, edit problems)
  Record {
    meeting: Meeting(heading.roll.member_count, written),
    heading,
    wording: Map.of(timed, line => (line.number, line.text)),
    problems: problems.sorted_by(problem => problem.line),
  }
}

spec fn is_timed(lines: [Str], number: Int, time: Int) -> Bool {
  1 <= number <= lines.size and time_on(lines[number - 1]) is some(written) and written == time
}

spec fn time_on(raw: Str) -> TimeOfDay? {
  line = tidied(raw)
  if line.is_empty() or line.starts_with("#") { return none }
  (try cut_time(line)).0
}

spec fn is_read_or_listed(note: Note, problems: [Problem]) -> Bool {
  note.event is not (:unreadable | :present(:unreadable))
    or any problem in problems { problem.line == note.line }
}

// Text from a word processor may have a byte order mark, and spaces that don't break.
fn tidied(line: Str) -> Text {
  unicode.trim(line.replace("\u{feff}", "").replace("\u{a0}", " "))
}

// Takes the time off the front of a line, along with any brackets round it or dash after it.
fn cut_time(line: Str) -> (TimeOfDay, Text)? {
  words = line.words().list()
  first = try words.first()
  stamp = first.trim_prefix("[").trim_suffix("]").trim_suffix(":")
  suffix = (words.get(1) else "").lower_ascii()
  has_suffix = suffix is "am" | "pm" and read_time("{stamp}{suffix}") is not none
  time = try read_time(if has_suffix { "{stamp}{suffix}" } else { Text(stamp) })

  rest = words[if has_suffix { 2 } else { 1 }..]
  (time, rest[if rest is ["-" | "–" | "—", ..] { 1 } else { 0 }..].join(" "))
}

// Returns what's wrong with the line. One bad name doesn't spoil the rest of a list.
fn Heading.read_line(edit self, line: Str) -> List<Text> {
  (label, after) = line.cut(':')
  value = (after else "").trim()
  var faults = List<Text>()
  match simplified(label)[..] {
    "meeting" | "date" if value.is_empty() => {}
    "meeting" if @title is none => @title = value
    "date" if @date is none => @date = value
    "quorum" if @quorum is none => {
      @quorum = Quorum.of(value.trim_suffix(".").to_int() else 0)
      if @quorum is none { faults.push("The quorum is a whole number from 1 to 9999.") }
    }
    "meeting" | "date" | "quorum" => faults.push("This was given above, and the first one stands.")
    "members" | "others" => {
      are_members = simplified(label) == "members"
      if are_members and mixes_separators(value) {
        faults.push(
          "This line has both commas and semicolons, and each of them begins another member. Is that right?"
        )
      }

      for name in split_list(value) {
        if @add_person(read_participant(name), are_members) is some(why) { faults.push(why) }
        if overruns_brackets(name) {
          faults.push("“{name}” is taken as one person. Is a comma or a bracket missing?")
        }
      }
    }
    else => faults.push("This line is left out, as it doesn’t begin with a time such as 18:05.")
  }

  faults
}

// Returns why they were refused, or else any query about them.
fn Heading.add_person(edit self, participant: Participant, is_member: Bool) -> Text? {
  query = if is_member { @roll.query_about(participant) } else { none }
  @roll.add(participant, is_member) catch e { return e.why }
  query
}

// A line that can't be read still becomes a note, so that it shows on the timeline.
fn read_notes(lines: [TimedLine], roll: Roll, edit problems: List<Problem>) -> List<Note> {
  proved require every later in 0..lines.size {
    every earlier in 0..later { lines[earlier].number < lines[later].number }
  }

  claim every later in 0..result.size {
    every earlier in 0..later { result[earlier].line <= result[later].line }
  }

  claim every line in lines {
    any note in result { note.line == line.number }
  }

  claim every note in result {
    any line in lines {
      note.line == line.number and note.at.floor_mod(clock.minutes_a_day) == line.time
    }
  }

  claim every note in result { is_read_or_listed(note, problems) }

  var written = List<Note>()
  for line in lines {
    at = place_in_meeting(line.time, lines[0].time)
    if written.last() is some(previous) and time_query(at, previous.at) is some(why) {
      problems.push(Problem { line: line.number, why })
    }

    (head, after) = line.text.cut(':')
    words = (after else "").trim()
    events = read_events(head, words, roll) catch e {
      problems.push(Problem { line: line.number, why: e.why })
      [unreadable_event(head)]
    }

    for event in events { written.push(Note { at, event, line: line.number, words }) }
  }

  written
}

fn time_query(at: Minute, previous: Minute) -> Text? {
  if at < previous {
    return "{time_text(at)} is earlier than the line above, so the two were put in order of time."
  }

  if at - previous <= longest_likely_gap { return none }
  "{time_text(at)} comes {clock.duration_text(at - previous)} after the line above. Is it right?"
}

// The reader and the notes' field end a line only at a line feed.
pub fn with_line_feeds(text: Str) -> Text {
  var plain = Text(text)
  for line_break in other_line_breaks { plain = plain.replace(line_break, "\n") }
  plain
}

// The quorum is kept in the notes and nowhere else, so to change it is to rewrite its line.
pub fn with_quorum(text: Str, needed: Quorum) -> Text {
  var lines = text.split('\n').list().map(line => Text(line))
  line = "Quorum: {needed}"
  match lines.find_where(other => simplified(tidied(other).cut(':').0) == "quorum") {
    some(index) => lines[index] = line
    none => lines.insert(0, line)
  }

  lines.join("\n")
}
