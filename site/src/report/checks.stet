// Everything that the clerk should look at before she signs off the minutes.
import ../reading/record { Record }
import ../rules/motions { Question }
import ../rules/plain
import ../rules/votes
import ./agenda { heading_for, numbers_of }
import ./flags { flag_text }
import ./queries/all { queries_at }

pub table Kind | label: Str {
  flagged_vote | "Flagged vote"
  bad_line     | "Check this line"
  missing      | "Missing"
  query        | "Query"
}

// A check that has a moment can be shown on the timeline, and one that has a line can be edited.
pub data Check { kind: Kind, why: Text, line: Size? = none, moment: Size? = none }

// The most serious come first.
pub fn all_checks(record: Record, questions: [Question]) -> List<Check> {
  // The harm to rule out is minutes signed off with an impossible vote in them.
  spec meeting = record.meeting
  claim every moment, note in meeting.notes {
    eligible = plain.eligible_count(meeting.notes, meeting.member_count, moment)
    if note.event is :vote(:counted(tally))
        and tally.ayes + tally.noes + tally.abstentions > eligible {
      any check in result { check.kind == :flagged_vote and check.moment == moment }
    }
  }

  // Or with a decision that too few members took.
  claim every moment, note in meeting.notes {
    eligible = plain.eligible_count(meeting.notes, meeting.member_count, moment)
    if note.event is :vote(_) and record.heading.quorum is some(needed) and eligible < needed {
      any check in result { check.kind == :flagged_vote and check.moment == moment }
    }
  }

  // Or with a ballot from someone who had no vote, even when the numbers fit.
  claim every moment, note in meeting.notes {
    if note.event is :vote(poll) and any ballot in poll.named() {
      not plain.may_vote_at(meeting.notes, meeting.member_count, moment, ballot.voter)
    } {
      any check in result { check.kind == :flagged_vote and check.moment == moment }
    }
  }

  // Nor is a sound vote ever called into question, or the clerk sent to the wrong line.
  claim every check in result {
    if check.kind == :flagged_vote { points_at_an_unsound_vote(check, record) }
  }

  claim every problem in record.problems {
    any check in result { check.kind == :bad_line and check.line == problem.line }
  }

  bad_lines =
    record.problems.map(problem => Check { kind: :bad_line, why: problem.why, line: problem.line })
  flagged_votes(record) + bad_lines + omissions(record) + queries(record, questions)
}

spec fn points_at_an_unsound_vote(check: Check, record: Record) -> Bool {
  notes = record.meeting.notes
  check.moment is some(moment)
    and plain.is_unsound_vote(notes, record.meeting.member_count, moment, record.heading.quorum)
    and check.line == notes[moment].line
}

fn flagged_votes(record: Record) -> List<Check> {
  votes.all_votes(record.meeting, record.heading.quorum).filter_map(vote => {
    some(check_at(record, vote.moment, :flagged_vote, try flag_text(record.heading.roll, vote)))
  })
}

fn check_at(record: Record, moment: Size, kind: Kind, why: Str) -> Check {
  Check { kind, why, line: record.meeting.notes[moment].line, moment }
}

fn omissions(record: Record) -> List<Check> {
  var reasons = List<Text>()
  last = record.meeting.scenes.last() else return []
  if record.meeting.member_count == 0 { reasons.push("Name the members on a “Members:” line.") }
  if record.heading.quorum is none {
    reasons.push("Give a quorum, or attendance can’t be checked against it.")
  }

  if last.item is some(item) {
    numbers = numbers_of(record.meeting, item)
    verb = if numbers.size == 1 { "is" } else { "are" }
    reasons.push(
      "{heading_for(numbers)} {verb} timed only as far as the last note. End with a “Close” line."
    )
  }

  reasons.map(why => Check { kind: :missing, why })
}

fn queries(record: Record, questions: [Question]) -> List<Check> {
  var found = List<Check>()
  for moment in record.meeting.moments() {
    for why in queries_at(record, moment, questions) {
      found.push(check_at(record, moment, :query, why))
    }
  }

  found
}
