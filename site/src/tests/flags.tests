// Follows each unsound vote from its text to the checks and the minutes.
import ../rules/clock { time_text }
import ./helpers { checks_of, entries_in, minutes_of, paragraphs_of, sitting, with_its_line }
import ./models/by_hand { work_through }
import ./models/drawn { Length, clock_text, draw }

test "a flag in a recess is in its item's paragraph, and one outside any item ends the minutes" {
  lines = [
    "18:00 Item 1 / 18:01 Cole stands aside / 18:02 Recess / 18:03 Vote: 4 for / 18:04 Resume",
    "18:05 Vote: 4 for / 18:06 Item ends / 18:07 Dale and Birch leave / 18:08 Vote: agreed",
  ].join(" / ")
  flag = "is flagged. 4 ballots from 3 eligible members present."
  expect entries_in(lines) == ["Item 1 = 4"]
  expect paragraphs_of(sitting(lines))[0]
    .ends_with("The vote at 18:03 {flag} The vote at 18:05 {flag}")
  expect minutes_of(sitting(lines)).ends_with("""
    Outside any item

    Vote at 18:08, with no motion. Carried without a count.

    The vote at 18:08, outside any item, is flagged. Taken without a quorum, with 2 eligible members present.

    """)
}

test "just the unsound votes are listed, in order, each with its line and its reasons" (
  seed: u32,
  length: Length,
) {
  meeting = draw(seed, length)
  sheet = work_through(meeting)
  listed = checks_of(meeting.text, above: "")
    .filter(check => check.kind == :flagged_vote)
    .map(check => with_its_line(check, meeting.text))
  expect listed == sheet.rows.filter_map(row => some("{row.line.text} / {try sheet.flag(row)}"))
}

test "just the unsound votes are flagged in the minutes, each once" (seed: u32, length: Length) {
  meeting = draw(seed, length)
  sheet = work_through(meeting)
  text = minutes_of(meeting.text, above: "")
  expected = sheet.rows.filter_map(row => {
    place = if row.item is none { ", outside any item," } else { "" }
    some("{clock_text(row.line.at)}{place} is flagged. {try sheet.flag(row)}")
  })

  flags = text.split_text("The vote at ").list()[1..].map(rest => Text(rest.cut('\n').0.trim()))
  expect flags.sorted() == expected.sorted()
}

test "the drawn meetings have many votes that are just inside and just outside each limit" {
  sheets = List.filled_by(100, seed => work_through(draw(u32(seed), 30)))
  margins = sheets.flat_map(sheet => sheet.rows.filter_map(row => {
    :counted(count) = row.line.deed else return none
    eligible = sheet.eligible(row)
    some((eligible - count.ayes - count.noes - count.abstentions, eligible - try sheet.quorum))
  }))

  edge = (each(0, -1), each(0, -1))
  expect margins.count(margin => margin == edge) >= 5
}

test "the drawn meetings have many sound recorded votes, and many that only a name gives away" {
  sheets = List.filled_by(100, seed => work_through(draw(u32(seed), 30)))
  flags = sheets.flat_map(sheet => {
    recorded = sheet.rows.filter(row => row.line.deed is :recorded(_))
    recorded.map(row => sheet.flag(row) else "")
  })

  expect flags.count(flag => flag.is_empty()) >= 10
  objection = each("is not a member", "had stood aside", "was not in the room")
  expect flags.count(flag => flag.contains(objection) and not flag.contains("present.")) >= 2
}

table Line    | wording: Str {
  item_one    | "Item 1"
  item_two    | "Item 2"
  item_ends   | "Item ends"
  recess      | "Recess"
  resume      | "Resume"
  ash_arrives | "Ash arrives"
  ash_leaves  | "Ash leaves"
  ash_aside   | "Ash stands aside for item 1"
  motion      | "Birch moves: This"
  amendment   | "Ash amends: That"
  withdrawn   | "Withdrawn"
  vote        | "Vote: 1 for, 1 against"
  nonsense    | "Ash levaes"
}

// Birch is always there, so a vote of two is sound just when Ash is eligible too.
fn unsound_votes(lines: [Line]) -> Int {
  var count = 0, is_ash_in = false, is_item_one = false
  for line in lines {
    if line is :ash_arrives | :ash_leaves { is_ash_in = line == :ash_arrives }
    if line is :item_one | :item_two | :item_ends { is_item_one = line == :item_one }
    is_eligible = is_ash_in and not (is_item_one and lines.has(:ash_aside))
    if line == :vote and not is_eligible { count += 1 }
  }

  count
}

test "from any notes, each unsound vote is flagged once in the checks and in the minutes" (
  steps: List<(Line, Bool)>,
) {
  var text = "Members: Ash, Birch\n23:55 Birch arrives", now = 23 * 60 + 55
  for (line, is_a_minute_later) in steps {
    if is_a_minute_later { now += 1 }
    text.add("\n{time_text(now)} {line.wording}")
  }

  expected = unsound_votes(steps.map(((line, _)) => line))
  expect checks_of(text, above: "").count(check => check.kind == :flagged_vote) == expected
  expect minutes_of(text, above: "").count("is flagged.") == expected
}
