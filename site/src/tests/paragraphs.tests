// An item's attendance paragraph: some examples, and then a model that writes it word for word.
import ../reading/record { read_record }
import ../report/agenda
import ../report/attendance
import ./helpers { paragraphs_of, record_of }
import ./models/by_hand { Row, Sheet, excuses, joined, plural, work_through }
import ./models/drawn { Length, Numbers, Who, clock_text, draw }

const surnames = "Members: Ash, Birch, Cole, Dale"

test "the paragraph says who was there for which part of an interrupted item" {
  notes = """
    Quorum: 2
    10:00 Present: Ash, Birch
    10:00 Apologies: Dale
    10:00 Item 1: Dues
    10:05 Cole arrives
    10:08 Birch leaves
    10:10 Item 2
    10:15 Birch returns
    10:20 Item 1 resumed
    10:25 Close
    """
  expect record_of(notes, above: surnames).problems.is_empty()
  expect paragraphs_of(notes, above: surnames)[0]
    == [
      "Item 1 (Dues) was considered from 10:00 to 10:10 and from 10:20 to 10:25, for 15 minutes in all.",
      "Present throughout: Ash.",
      "Present for part: Birch (until 10:08 and from 10:20) and Cole (from 10:05).",
      "Apologies: Dale.",
      "Between 2 and 3 members were eligible to vote, and the quorum of 2 was met throughout.",
    ].join(" ")
}

test "standing aside can cost the quorum, and each shortfall leaves out the recess" {
  notes = """
    Quorum: 3
    10:00 Item 1
    10:00 Present: all
    10:02 Ash stands aside: owns the field.
    10:03 Birch declares an interest: walks there
    10:04 Dale leaves
    10:06 Recess
    10:16 Resume
    10:18 Vote: 3 for
    10:18 Close
    """
  expect record_of(notes, above: surnames).problems.is_empty()
  expect paragraphs_of(notes, above: surnames)[0]
    == [
      "Item 1 was considered from 10:00 to 10:06 and from 10:16 to 10:18, for 8 minutes in all.",
      "Present throughout: Birch and Cole. Present for part: Dale (until 10:04).",
      "Ash stood aside (owns the field), remained in the room, and was not counted toward the quorum.",
      "Birch declared an interest (walks there) and did not stand aside.",
      "Between 2 and 3 members were eligible to vote, and the quorum of 3 was not met",
      "from 10:04 to 10:06 and from 10:16 to 10:18.",
      "The vote at 10:18 is flagged. 3 ballots from 2 eligible members present.",
      "Taken without a quorum, with 2 eligible members present.",
    ].join(" ")
}

test "leaving as an item is called, or just for its recess, changes nothing about it" {
  notes = """
    10:00 Present: Ash, Birch
    10:01 Item 1
    10:01 Birch leaves
    10:05 Recess
    10:06 Ash leaves
    10:09 Ash returns
    10:10 Resume
    10:11 Close
    """
  expect record_of(notes, above: surnames).problems.is_empty()
  expect paragraphs_of(notes, above: surnames)[0].ends_with(
    "Present throughout: Ash. Absent: Birch, Cole and Dale. 1 member was eligible to vote. No quorum was given."
  )
}

test "someone who slips out just before the closing vote wasn't there throughout" {
  notes = "10:00 Present: all\n10:00 Item 1\n10:09 Ash leaves\n10:09 Vote: 3 for\n10:09 Close"
  expect record_of(notes, above: surnames).problems.is_empty()
  expect paragraphs_of(notes, above: surnames)[0].contains("Present for part: Ash (until 10:09).")
}

test "an item that's over at once still has its attendance" {
  notes = "10:00 Present: all\n10:00 Item 1"
  expect record_of(notes, above: surnames).problems.is_empty()
  expect paragraphs_of(notes, above: surnames)[0].starts_with(
    "Item 1 was considered at 10:00, for under a minute. Present throughout: Ash, Birch, Cole and Dale."
  )
}

test "every paragraph says what the notes do" (seed: u32, length: Length) {
  meeting = draw(seed, length)
  (record, sheet) = (read_record(meeting.text), work_through(meeting))
  items = agenda.items(record)
  expect items.map(item => item.numbers) == Set.of(sheet.rows.filter_map(row => row.item)).keys()
  for item in items {
    expect attendance.paragraph(record, item) == paragraph(sheet, item.numbers)
  }
}

test "the drawn meetings often take items together, in another order, and with someone aside" {
  sheets = List.filled_by(100, seed => work_through(draw(u32(seed), 60)))
  rows = sheets.flat_map(sheet => sheet.rows)
  expect rows.count(row => row.line.deed is :calls(numbers) and row.item != numbers) >= 10
  asides = sheets.flat_map(sheet => sheet.rows.filter_map(row => {
    :calls([_, _, ..]) = row.line.deed else return none
    some(sheet.members.count(who => sheet.stood_aside(who, row.item)))
  }))

  expect asides.count(count => count > 0) >= 10 and asides.count(count => count == 0) >= 10
}

fn paragraph(sheet: Sheet, item: Numbers) -> Text {
  sittings = stretches(sheet.rows, row => row.item == item and not row.is_recess)
  minutes = sittings.flatten().sum(row => row.until - row.line.at)
  length = if minutes == 0 { "under a minute" } else { plural(minutes, "minute") }
  total = if sittings.size == 1 { length } else { "{length} in all" }

  opening = match item {
    [number] => "Item {number} was considered"
    else => "Items {joined(item)} were considered together"
  }

  attended = rows_that_count(sittings)
  sentences = ["{opening} {joined(sittings.map(rows => times(rows)))}, for {total}."]
    + lists(sheet, item, attended.flatten())
    + Who.all.filter_map(who => interest(sheet, item, who, attended.flatten()))
    + [quorum(sheet, attended)]
    + sheet.rows.filter(row => row.item == item).filter_map(row => {
      some("The vote at {clock_text(row.line.at)} is flagged. {try sheet.flag(row)}")
    })

  sentences.join(" ")
}

// The rows of each sitting at which attendance is taken.
fn rows_that_count(sittings: [List<Row>]) -> List<List<Row>> {
  kept = sittings.map(rows => rows.filter(row => {
    row.until > row.line.at
      or row.line.deed is :counted(_)
        | :recorded(_)
        | :uncounted(_)
        | :speaks(_)
        | :moves(_)
        | :amends(_)
  }))

  if kept.flatten().is_empty() { [[sittings.flatten().reversed()[0]]] } else { kept }
}

fn lists(sheet: Sheet, item: Numbers, rows: [Row]) -> List<Text> {
  members = sheet.members.filter(who => not sheet.stood_aside(who, item))
  always = members.filter(who => rows.all(row => row.room.has(who)))
  away = members.filter(who => rows.all(row => not row.room.has(who)))
  partly = members.filter(who => not always.has(who) and not away.has(who))
  excused = away.filter(who => sheet.rows.any(row => excuses(row.line.deed, who)))
  [
    "Present throughout: {names(always)}.",
    "Present for part: {joined(partly.map(who => "{who.full_name} ({stays(who, rows)})"))}.",
    "Absent: {names(away.filter(who => not excused.has(who)))}.",
    "Apologies: {names(excused)}.",
  ].filter(sentence => not sentence.ends_with(": ."))
}

fn stays(who: Who, rows: [Row]) -> Text {
  inside = stretches(rows, row => row.room.has(who))
  var words = inside.map(stay => times(stay))
  last = inside.size - 1
  if rows[0].room.has(who) { words[0] = "until {clock_text(end_of(inside[0]))}" }
  if rows[rows.size - 1].room.has(who) {
    words[last] = "from {clock_text(inside[last][0].line.at)}"
  }

  joined(words)
}

fn interest(sheet: Sheet, item: Numbers, who: Who, rows: [Row]) -> Text? {
  missed = rows.count(row => not row.room.has(who))
  whereabouts = match missed {
    0 => "remained in the room"
    _ if missed == rows.size => "was out of the room"
    else => "was in the room {stays(who, rows)}"
  }

  if sheet.stood_aside(who, item) {
    place = if sheet.members.has(who) { ", {whereabouts}," } else { "" }
    return "{who.full_name} stood aside{place} and was not counted toward the quorum."
  }

  has_declared = sheet.rows.any(row => {
    row.line.deed is :declares(person, named) and person == who and row.reaches(named, item)
  })

  if not has_declared { return none }
  ending = if missed > 0 and sheet.members.has(who) { whereabouts } else { "did not stand aside" }
  "{who.full_name} declared an interest and {ending}."
}

fn quorum(sheet: Sheet, sittings: [List<Row>]) -> Text {
  counts = sittings.flatten().map(row => sheet.eligible(row))
  count = match (counts.min() else panic("no rows"), counts.max() else panic("no rows")) {
    (1, 1) => "1 member was"
    (fewest, most) if fewest < most => "Between {fewest} and {most} members were"
    (only, _) => "{only} members were"
  }

  needed = sheet.quorum else return "{count} eligible to vote. No quorum was given."
  short = sittings.flat_map(rows => stretches(rows, row => sheet.is_short(row)))
  verdict = if short.is_empty() {
    "met throughout"
  } else {
    "not met {joined(short.map(rows => times(rows)))}"
  }

  "{count} eligible to vote, and the quorum of {needed} was {verdict}."
}

// The unbroken stretches of rows for which something holds.
fn stretches(rows: [Row], holds: fn(Row) -> Bool) -> List<List<Row>> {
  var found: List<List<Row>> = [[]]
  for row in rows {
    if holds(row) { found[found.size - 1].push(row) } else { found.push([]) }
  }

  found.filter(stretch => not stretch.is_empty())
}

fn end_of(rows: [Row]) -> Int { rows[rows.size - 1].until }

fn times(rows: [Row]) -> Text {
  (from, to) = (clock_text(rows[0].line.at), clock_text(end_of(rows)))
  if from == to { "at {from}" } else { "from {from} to {to}" }
}

fn names(people: [Who]) -> Text { joined(people.map(who => Text(who.full_name))) }
