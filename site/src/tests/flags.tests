// Follows each vote of a drawn meeting from its text to the checks and the minutes.
import ../tests/models/by_hand { work_through }
import ../tests/models/drawn { Length, clock_text, draw }
import ../tests/helpers { checks_of, minutes_of, with_its_line }

test "just the unsound votes are listed, in order, each with its line and its reasons" (
  seed: u32,
  length: Length,
) {
  meeting = draw(seed, length)
  sheet = work_through(meeting)
  listed = checks_of(meeting.text, above: "")
    .filter(check => check.kind == :flagged_vote)
    .map(check => with_its_line(check, meeting.text))
  expect listed == sheet.rows.filter_map(row => some("{row.line.text} / {try sheet.flag(row)}"))
}

test "just the unsound votes are flagged in the minutes, each once" (seed: u32, length: Length) {
  meeting = draw(seed, length)
  sheet = work_through(meeting)
  text = minutes_of(meeting.text, above: "")
  expected = sheet.rows.filter_map(row => {
    place = if row.item is none { ", outside any item," } else { "" }
    some("{clock_text(row.line.at)}{place} is flagged. {try sheet.flag(row)}")
  })

  flags = text.split_text("The vote at ").list()[1..].map(rest => Text(rest.cut('\n').0.trim()))
  expect flags.sorted() == expected.sorted()
}

test "the drawn meetings have many votes that are just inside and just outside each limit" {
  sheets = List.filled_by(100, seed => work_through(draw(u32(seed), 30)))
  margins = sheets.flat_map(sheet => sheet.rows.filter_map(row => {
    :counted(count) = row.line.deed else return none
    eligible = sheet.eligible(row)
    some((eligible - count.ayes - count.noes - count.abstentions, eligible - try sheet.quorum))
  }))

  edge = (each(0, -1), each(0, -1))
  expect margins.count(margin => margin == edge) >= 5
}

test "the drawn meetings have many sound recorded votes, and many that only a name gives away" {
  sheets = List.filled_by(100, seed => work_through(draw(u32(seed), 30)))
  flags = sheets.flat_map(sheet => {
    recorded = sheet.rows.filter(row => row.line.deed is :recorded(_))
    recorded.map(row => sheet.flag(row) else "")
  })

  expect flags.count(flag => flag.is_empty()) >= 10
  objection = each("is not a member", "had stood aside", "was not in the room")
  expect flags.count(flag => flag.contains(objection) and not flag.contains("present.")) >= 2
}
