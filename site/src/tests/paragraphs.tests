// Writes each item's paragraph by hand from a drawn meeting, and compares it word for word.
import ../reading/record { read_record }
import ../report/agenda
import ../report/attendance
import ../tests/models/by_hand { Row, Sheet, excuses, joined, plural, work_through }
import ../tests/models/drawn { Length, Numbers, Who, clock_text, draw }

test "every paragraph says what the notes do" (seed: u32, length: Length) {
  meeting = draw(seed, length)
  (record, sheet) = (read_record(meeting.text), work_through(meeting))
  items = agenda.items(record)
  expect items.map(item => item.numbers) == Set.of(sheet.rows.filter_map(row => row.item)).keys()
  for item in items {
    expect attendance.paragraph(record, item) == paragraph(sheet, item.numbers)
  }
}

test "the drawn meetings often take items together, in another order, and with someone aside" {
  sheets = List.filled_by(100, seed => work_through(draw(u32(seed), 60)))
  rows = sheets.flat_map(sheet => sheet.rows)
  expect rows.count(row => row.line.deed is :calls(numbers) and row.item != numbers) >= 10
  asides = sheets.flat_map(sheet => sheet.rows.filter_map(row => {
    :calls([_, _, ..]) = row.line.deed else return none
    some(sheet.members.count(who => sheet.stood_aside(who, row.item)))
  }))

  expect asides.count(count => count > 0) >= 10 and asides.count(count => count == 0) >= 10
}

fn paragraph(sheet: Sheet, item: Numbers) -> Text {
  sittings = stretches(sheet.rows, row => row.item == item and not row.is_recess)
  minutes = sittings.flatten().sum(row => row.until - row.line.at)
  length = if minutes == 0 { "under a minute" } else { plural(minutes, "minute") }
  total = if sittings.size == 1 { length } else { "{length} in all" }

  opening = match item {
    [number] => "Item {number} was considered"
    else => "Items {joined(item)} were considered together"
  }

  attended = rows_that_count(sittings)
  sentences = ["{opening} {joined(sittings.map(rows => times(rows)))}, for {total}."]
    + lists(sheet, item, attended.flatten())
    + Who.all.filter_map(who => interest(sheet, item, who, attended.flatten()))
    + [quorum(sheet, attended)]
    + sheet.rows.filter(row => row.item == item).filter_map(row => {
      some("The vote at {clock_text(row.line.at)} is flagged. {try sheet.flag(row)}")
    })

  sentences.join(" ")
}

// The rows of each sitting at which attendance is taken.
fn rows_that_count(sittings: [List<Row>]) -> List<List<Row>> {
  kept = sittings.map(rows => rows.filter(row => {
    row.until > row.line.at
      or row.line.deed is :counted(_)
        | :recorded(_)
        | :uncounted(_)
        | :speaks(_)
        | :moves(_)
        | :amends(_)
  }))

  if kept.flatten().is_empty() { [[sittings.flatten().reversed()[0]]] } else { kept }
}

fn lists(sheet: Sheet, item: Numbers, rows: [Row]) -> List<Text> {
  members = sheet.members.filter(who => not sheet.stood_aside(who, item))
  always = members.filter(who => rows.all(row => row.room.has(who)))
  away = members.filter(who => rows.all(row => not row.room.has(who)))
  partly = members.filter(who => not always.has(who) and not away.has(who))
  excused = away.filter(who => sheet.rows.any(row => excuses(row.line.deed, who)))
  [
    "Present throughout: {names(always)}.",
    "Present for part: {joined(partly.map(who => "{who.full_name} ({stays(who, rows)})"))}.",
    "Absent: {names(away.filter(who => not excused.has(who)))}.",
    "Apologies: {names(excused)}.",
  ].filter(sentence => not sentence.ends_with(": ."))
}

fn stays(who: Who, rows: [Row]) -> Text {
  inside = stretches(rows, row => row.room.has(who))
  var words = inside.map(stay => times(stay))
  last = inside.size - 1
  if rows[0].room.has(who) { words[0] = "until {clock_text(end_of(inside[0]))}" }
  if rows[rows.size - 1].room.has(who) {
    words[last] = "from {clock_text(inside[last][0].line.at)}"
  }

  joined(words)
}

fn interest(sheet: Sheet, item: Numbers, who: Who, rows: [Row]) -> Text? {
  missed = rows.count(row => not row.room.has(who))
  whereabouts = match missed {
    0 => "remained in the room"
    _ if missed == rows.size => "was out of the room"
    else => "was in the room {stays(who, rows)}"
  }

  if sheet.stood_aside(who, item) {
    place = if sheet.members.has(who) { ", {whereabouts}," } else { "" }
    return "{who.full_name} stood aside{place} and was not counted toward the quorum."
  }

  has_declared = sheet.rows.any(row => {
    row.line.deed is :declares(person, named) and person == who and row.reaches(named, item)
  })

  if not has_declared { return none }
  ending = if missed > 0 and sheet.members.has(who) { whereabouts } else { "did not stand aside" }
  "{who.full_name} declared an interest and {ending}."
}

fn quorum(sheet: Sheet, sittings: [List<Row>]) -> Text {
  counts = sittings.flatten().map(row => sheet.eligible(row))
  count = match (counts.min() else panic("no rows"), counts.max() else panic("no rows")) {
    (1, 1) => "1 member was"
    (fewest, most) if fewest < most => "Between {fewest} and {most} members were"
    (only, _) => "{only} members were"
  }

  needed = sheet.quorum else return "{count} eligible to vote. No quorum was given."
  short = sittings.flat_map(rows => stretches(rows, row => sheet.is_short(row)))
  verdict = if short.is_empty() {
    "met throughout"
  } else {
    "not met {joined(short.map(rows => times(rows)))}"
  }

  "{count} eligible to vote, and the quorum of {needed} was {verdict}."
}

// The unbroken stretches of rows for which something holds.
fn stretches(rows: [Row], holds: fn(Row) -> Bool) -> List<List<Row>> {
  var found: List<List<Row>> = [[]]
  for row in rows {
    if holds(row) { found[found.size - 1].push(row) } else { found.push([]) }
  }

  found.filter(stretch => not stretch.is_empty())
}

fn end_of(rows: [Row]) -> Int { rows[rows.size - 1].until }

fn times(rows: [Row]) -> Text {
  (from, to) = (clock_text(rows[0].line.at), clock_text(end_of(rows)))
  if from == to { "at {from}" } else { "from {from} to {to}" }
}

fn names(people: [Who]) -> Text { joined(people.map(who => Text(who.full_name))) }
