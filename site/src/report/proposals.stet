// Motions and amendments, in the words that the page and the minutes use for them.
import ../reading/record { Record }
import ../rules/motions { Question }
import ../rules/votes
import ./phrases { poll_text }

pub data Proposal {
  question: Question,
  kind: Text,
  // Such as "Amendment by Ivy Shaw, seconded by Tom Reyes".
  heading: Text,
  words: Text,
  // Such as "Lost: 4 for, 6 against".
  outcome: Text,
  is_carried: Bool,
  flags: List<Text>,
}

pub fn describe(record: Record, question: Question) -> Proposal {
  vote = if question.settled is some(moment) {
    votes.vote_at(record.meeting, moment, record.heading.quorum)
  } else {
    none
  }

  kind = if question.is_amendment { "Amendment" } else { "Motion" }
  seconded = if question.seconder is some(person) {
    ", seconded by {record.name(person)}"
  } else {
    ""
  }

  unvoted = if question.settled is none { "Not decided" } else { "Withdrawn" }
  Proposal {
    question,
    kind,
    heading: "{kind} by {record.name(question.mover)}{seconded}",
    words: record.meeting.notes[question.moved].words,
    outcome: vote.map(taken => poll_text(taken.poll)) else unvoted,
    is_carried: vote is some(taken) and votes.result_of(taken.poll) == :carried,
    flags: vote.map(taken => phrases.flag_texts(taken)) else [],
  }
}
