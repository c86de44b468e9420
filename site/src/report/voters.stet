// Who voted which way in a recorded vote.
import ../reading/record { Record }
import ../rules/notes { Person, Poll, Side }
import ../rules/plain
import ../rules/quorum
import ./phrases { listing }

// Gives "For: Ann Ash and Bo Birch. Against: Cy Cole.", if the note at this moment is a recorded
// vote.
pub fn names_text(record: Record, moment: Size) -> Text? {
  require moment < record.meeting.notes.size
  claim (result is not none)
    == (record.meeting.notes[moment].event is :vote(poll) and not poll.named().is_empty())

  :vote(poll) = record.meeting.notes[moment].event else return none
  if poll.named().is_empty() { return none }

  sides = Side.all.flat_map(side => listing(side.label, names_of(record, voters_on(poll, side))))
  rest = listing("Did not vote", names_of(record, non_voters(record, moment, poll)))
  (sides + rest).join(" ")
}

fn names_of(record: Record, people: [Person]) -> List<Text> {
  people.map(person => Text(record.name(person)))
}

fn voters_on(poll: Poll, side: Side) -> List<Person> {
  claim every voter: Person {
    result.has(voter) == poll.named().has(notes.Ballot { voter, side })
  }

  claim result.size == poll.named().count(ballot => ballot.side == side)

  poll.named().filter(ballot => ballot.side == side).map(ballot => ballot.voter)
}

fn non_voters(record: Record, moment: Size, poll: Poll) -> List<Person> {
  require moment < record.meeting.notes.size
  claim every person: Person {
    result.has(person)
      == (plain.may_vote_at(record.meeting.notes, record.meeting.member_count, moment, person)
        and every ballot in poll.named() { ballot.voter != person })
  }

  quorum.members(record.meeting).filter(member => {
    poll.side_of(member) is none and quorum.standing(record.meeting, moment, member) == :eligible
  })
}
