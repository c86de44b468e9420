// Compares each cell of the voting record with what a drawn meeting says.
import csv
import ../reading/record { Record, read_record }
import ../report/voting_record { voting_record }
import ../rules/votes
import ./helpers { record_of }
import ./models/by_hand { Row, Sheet, joined, work_through }
import ./models/drawn { Length, Names, Who, clock_text, draw }

// The rows of the file, as a spreadsheet would read them.
fn file_for(record: Record) -> List<List<Text>> {
  recorded = votes.all_votes(record.meeting, none).filter(vote => not vote.poll.named().is_empty())
  text = voting_record(record, recorded).csv_text()
  csv.rows(text.strip_prefix("\u{feff}") else panic("no byte order mark"), ',')
}

test "every cell says what the notes do" (seed: u32, length: Length) {
  meeting = draw(seed, length)
  sheet = work_through(meeting)
  var headings: List<Text> = [""]
  var rows = sheet.members.map(who => List.filled(1, Text(who.full_name)))
  for row in sheet.rows {
    :recorded(names) = row.line.deed else continue
    place = match row.item {
      none => "outside any item"
      some([number]) => "item {number}"
      some(numbers) => "items {joined(numbers)}"
    }

    headings.push("{clock_text(row.line.at)}, {place}")
    for index, who in sheet.members { rows[index].push(by_hand_cell(sheet, row, names, who)) }
  }

  expect file_for(read_record(meeting.text)) == [headings] + rows
}

fn by_hand_cell(sheet: Sheet, row: Row, names: Names, who: Who) -> Text {
  remark = if sheet.may_vote(who, row) { "" } else { " (not entitled)" }
  if names.ayes.has(who) { return "For{remark}" }
  if names.noes.has(who) { return "Against{remark}" }
  if names.abstentions.has(who) { return "Abstained{remark}" }
  if sheet.stood_aside(who, row.item) { return "Stood aside" }
  if row.room.has(who) { "Did not vote" } else { "Absent" }
}

test "a name may have quotes, and a spreadsheet won't run one as a formula" {
  record = record_of("18:05 Recorded vote: for Zoë", above: `Members: Zoë "Zed" Ash, =1+1`)
  expect file_for(record)[1..] == [[`Zoë "Zed" Ash`, "For (not entitled)"], ["'=1+1", "Absent"]]
}
