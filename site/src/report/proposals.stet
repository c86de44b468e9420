// Motions and amendments, in the words that the page and the minutes use for them.
import ../reading/record { Record }
import ../rules/clock { time_text }
import ../rules/motions { Question }
import ../rules/notes { ItemId, Poll }
import ../rules/votes
import ./flags { flag_text }
import ./phrases { poll_text }
import ./voters { names_text }

pub data Proposal {
  question: Question,
  kind: Text,
  // Such as "Amendment by Ivy Shaw, seconded by Tom Reyes".
  heading: Text,
  words: Text,
  // Such as "Lost: 4 for, 6 against".
  outcome: Text,
  // Who voted which way, if that was recorded.
  names: Text?,
  is_carried: Bool,
  // Why its vote is flagged, if it is.
  flag: Text?,
}

pub fn describe(record: Record, question: Question) -> Proposal {
  claim result.question == question
  claim if question.settled is some(moment) and record.meeting.notes[moment].event is :vote(poll) {
    result.outcome == poll_text(poll) and result.names == names_text(record, moment)
  }

  vote = if question.settled is some(moment) {
    votes.vote_at(record.meeting, moment, record.heading.quorum)
  } else {
    none
  }

  kind = if question.is_amendment { "Amendment" } else { "Motion" }
  seconded = if question.seconder is some(person) {
    ", seconded by {record.name(person)}"
  } else {
    ""
  }

  unvoted = if question.settled is none { "Not decided" } else { "Withdrawn" }
  Proposal {
    question,
    kind,
    heading: "{kind} by {record.name(question.mover)}{seconded}",
    words: record.meeting.notes[question.moved].words,
    outcome: vote.map(taken => poll_text(taken.poll)) else unvoted,
    names: if vote is some(taken) { names_text(record, taken.moment) } else { none },
    is_carried: vote is some(taken) and votes.result_of(taken.poll) == :carried,
    flag: if vote is some(taken) { flag_text(record.heading.roll, taken) } else { none },
  }
}

// A vote that had no formal motion, such as one to approve the last minutes.
pub data OtherVote { outcome: Text, names: Text? }

pub fn other_votes(record: Record, proposals: [Proposal], item: read ItemId?) -> List<OtherVote> {
  meeting = record.meeting
  meeting.moments().filter_map(moment => {
    :vote(poll) = meeting.notes[moment].event else return none
    has_motion = proposals.any(proposal => proposal.question.settled == moment)
    if has_motion or meeting.scenes[moment].item != item { return none }
    some(other_vote(record, moment, poll))
  })
}

pub fn other_vote(record: Record, moment: Size, poll: Poll) -> OtherVote {
  time = time_text(record.meeting.notes[moment].at)
  OtherVote {
    outcome: "Vote at {time}, with no motion. {poll_text(poll)}.",
    names: names_text(record, moment),
  }
}
