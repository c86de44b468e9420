// Reads a short meeting of four members and an officer, whose lines are separated by " / ". A
// meeting of other people gives its own heading, as `above`.
import ../reading/record { Record, read_record }
import ../rules/motions
import ./agenda
import ./attendance
import ./checks { all_checks }
import ./minutes { minutes_text }
import ./proposals { describe }

const heading =
  "Quorum: 3\nMembers: Ann Ash (Chair), Bo Birch, Cy Cole, Di Dale\nOthers: Ed Elm (Ranger)"

pub fn record_of(lines: Str, above: Str = heading) -> Record {
  read_record("{above} / {lines}".replace(" / ", "\n"))
}

// A paragraph for each item.
pub fn paragraphs_of(lines: Str, above: Str = heading) -> List<Text> {
  record = record_of(lines, above: above)
  agenda.items(record).map(item => attendance.paragraph(record, item))
}

pub fn minutes_of(lines: Str, above: Str = heading) -> Text {
  record = record_of(lines, above: above)
  described = motions.questions(record.meeting).map(question => describe(record, question))
  minutes_text(record, agenda.items(record), described)
}

// Each thing to check, after the number of its line. The first line after the heading is 1.
pub fn listed_for(lines: Str, above: Str = heading) -> List<Text> {
  record = record_of(lines, above: above)
  all_checks(record, motions.questions(record.meeting)).map(check => {
    if check.line is some(line) { "{line - above.lines().size}: {check.why}" } else { check.why }
  })
}
