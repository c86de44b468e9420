// Takes a short meeting from its text to what the page says of it. Its lines may be separated by
// " / ". They go below a heading, `above`, which is empty if they have their own.
import ../reading/record { Record, read_record }
import ../report/agenda
import ../report/attendance
import ../report/checks { Check, all_checks }
import ../report/minutes { minutes_text }
import ../report/proposals { Proposal, describe }
import ../rules/motions

pub const four_members = "Quorum: 3\nMembers: Ann Ash (Chair), Bo Birch, Cy Cole, Di Dale"
const heading = "{four_members}\nOthers: Ed Elm (Ranger)"

// Five members and a clerk, with item 4 under way.
pub const planning = [
  "Quorum: 3",
  "Members: Ann Ash (Chair), Bo Birch, Cy Cole, Di Dale, Ed Elm",
  "Others: Oz Oak (Clerk)",
  "18:00 Present: all",
  "18:00 Item 4: Planning",
].join("\n")

// Puts the lines in a meeting of half an hour, which begins with every member present.
pub fn sitting(lines: Str) -> Text { "18:00 Present: all / {lines} / 18:30 Close" }

pub fn notes_of(lines: Str, above: Str = heading) -> Text {
  (if above.is_empty() { Text(lines) } else { "{above} / {lines}" }).replace(" / ", "\n")
}

pub fn record_of(lines: Str, above: Str = heading) -> Record {
  read_record(notes_of(lines, above: above))
}

// Each entry's heading and minutes, in a `sitting` of these lines.
pub fn entries_in(lines: Str) -> List<Text> {
  agenda.items(record_of(sitting(lines))).map(item => "{item.label()} = {item.minutes}")
}

// A paragraph for each item.
pub fn paragraphs_of(lines: Str, above: Str = heading) -> List<Text> {
  record = record_of(lines, above: above)
  agenda.items(record).map(item => attendance.paragraph(record, item))
}

pub fn proposals_in(record: Record) -> List<Proposal> {
  motions.questions(record.meeting).map(question => describe(record, question))
}

pub fn minutes_of(lines: Str, above: Str = heading) -> Text {
  record = record_of(lines, above: above)
  minutes_text(record, agenda.items(record), proposals_in(record))
}

pub fn checks_of(lines: Str, above: Str = heading) -> List<Check> {
  record = record_of(lines, above: above)
  all_checks(record, motions.questions(record.meeting))
}

// Each thing to check, after the number of its line. The first line after the heading is 1.
pub fn listed_for(lines: Str, above: Str = heading) -> List<Text> {
  checks_of(lines, above: above).map(check => {
    if check.line is some(line) { "{line - above.lines().size}: {check.why}" } else { check.why }
  })
}

// A thing to check, after the whole of its line in `text`.
pub fn with_its_line(check: Check, text: Str) -> Text {
  "{text.lines()[(check.line else panic("no line")) - 1]} / {check.why}"
}

pub const item_refusal = "Write an item as “Item 4: Its title”, “Item 4 resumed” or “Item 4 ends”."

pub fn range_refusal(typed: Str) -> Text {
  "“{typed}” is a range. Give each number, as in “Items 5, 6 and 7”."
}
