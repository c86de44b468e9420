// Follows each vote of a drawn meeting from its text to the checks and the minutes.
import ../reading/record { read_record }
import ../rules/motions
import ./agenda
import ./by_hand { work_through }
import ./checks { all_checks }
import ./drawn { Length, clock_text, draw }
import ./minutes { minutes_text }
import ./proposals { describe }

test "just the unsound votes are listed, in order, each with its line and its reasons" (
  seed: u32,
  length: Length,
) {
  meeting = draw(seed, length)
  (record, sheet) = (read_record(meeting.text), work_through(meeting))
  listed = all_checks(record, motions.questions(record.meeting))
    .filter(check => check.kind == :flagged_vote)
    .map(check => "{meeting.text.lines()[(check.line else panic("no line")) - 1]} / {check.why}")
  expect listed == sheet.rows.filter_map(row => some("{row.line.text} / {try sheet.flag(row)}"))
}

test "just the unsound votes are flagged in the minutes, each once" (seed: u32, length: Length) {
  meeting = draw(seed, length)
  (record, sheet) = (read_record(meeting.text), work_through(meeting))
  described = motions.questions(record.meeting).map(question => describe(record, question))
  text = minutes_text(record, agenda.items(record), described)
  expected = sheet.rows.filter_map(row => {
    place = if row.item is none { ", outside any item," } else { "" }
    some("{clock_text(row.line.at)}{place} is flagged. {try sheet.flag(row)}")
  })

  flags = text.split_text("The vote at ").list()[1..].map(rest => Text(rest.cut('\n').0.trim()))
  expect flags.sorted() == expected.sorted()
}

test "the drawn meetings have many votes that are just inside and just outside each limit" {
  sheets = List.filled_by(100, seed => work_through(draw(u32(seed), 30)))
  margins = sheets.flat_map(sheet => sheet.rows.filter_map(row => {
    :counted(count) = row.line.deed else return none
    eligible = sheet.eligible(row)
    some((eligible - count.ayes - count.noes - count.abstentions, eligible - try sheet.quorum))
  }))

  edge = (each(0, -1), each(0, -1))
  expect margins.count(margin => margin == edge) >= 5
}

test "the drawn meetings have many sound recorded votes, and many that only a name gives away" {
  sheets = List.filled_by(100, seed => work_through(draw(u32(seed), 30)))
  flags = sheets.flat_map(sheet => {
    recorded = sheet.rows.filter(row => row.line.deed is :recorded(_))
    recorded.map(row => sheet.flag(row) else "")
  })

  expect flags.count(flag => flag.is_empty()) >= 10
  objection = each("is not a member", "had stood aside", "was not in the room")
  expect flags.count(flag => flag.contains(objection) and not flag.contains("present.")) >= 2
}
