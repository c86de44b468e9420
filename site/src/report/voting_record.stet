// How each member voted in each recorded vote, as a table.
import csv
import ../reading/record { Record }
import ../rules/clock { time_text }
import ../rules/meeting { Meeting }
import ../rules/notes { Person, Side }
import ../rules/quorum
import ../rules/votes { Vote }
import ./agenda { name_for, numbers_of }

// There's a heading for each vote, and each row has a cell for each.
pub data VotingRecord { headings: List<Text>, rows: List<MemberRow> }

pub data MemberRow { name: Text, cells: List<Cell> }

pub data Cell { text: Text, is_unentitled: Bool = false }

pub fn voting_record(record: Record, recorded: [Vote]) -> VotingRecord {
  meeting = record.meeting
  VotingRecord {
    headings: recorded.map(vote => heading(meeting, vote)),
    rows: quorum.members(meeting).map(member => MemberRow {
      name: record.name(member),
      cells: recorded.map(vote => cell(meeting, vote, member)),
    }),
  }
}

fn heading(meeting: Meeting, vote: Vote) -> Text {
  time = time_text(meeting.notes[vote.moment].at)
  item = meeting.scenes[vote.moment].item else return "{time}, outside any item"
  "{time}, {name_for(numbers_of(meeting, item))}"
}

fn cell(meeting: Meeting, vote: Vote, member: Person) -> Cell {
  if vote.poll.side_of(member) is some(side) {
    if not vote.objects_to(member) { return Cell { text: side_text(side) } }
    return Cell { text: "{side_text(side)} (not entitled)", is_unentitled: true }
  }

  text = match quorum.standing(meeting, vote.moment, member) {
    :aside_in_room | :aside_outside => "Stood aside"
    :absent => "Absent"
    :eligible => "Did not vote"
  }

  Cell { text }
}

table side_text(side: Side) -> Str {
  :ayes        => "For"
  :noes        => "Against"
  :abstentions => "Abstained"
}

// It begins with a byte order mark, without which Excel garbles a name such as Zoë.
pub fn VotingRecord.csv_text(self) -> Text {
  var sheet = csv.Writer.for_people(',')
  sheet.write_row([Text("")] + @headings)
  for row in @rows {
    sheet.write_row([row.name] + row.cells.map(found => found.text))
  }

  "\u{feff}{sheet.take_text()}"
}
