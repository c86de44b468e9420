// Wording that the page and the minutes share.
import ../reading/roll { Roll }
import ../rules/notes { Poll }
import ../rules/votes { Objection, Vote }

// Gives "A", "A and B" or "A, B and C".
pub fn in_a_list(parts: [Text]) -> Text {
  if parts.size < 2 { return parts.join("") }
  "{parts[..parts.size - 1].join(", ")} and {parts[parts.size - 1]}"
}

// An empty list gets no sentence.
pub fn listing(label: Str, names: [Text]) -> List<Text> {
  if names.is_empty() { [] } else { ["{label}: {in_a_list(names)}."] }
}

pub fn poll_text(poll: Poll) -> Text {
  result = votes.result_of(poll).label
  :counted(tally) = poll else return "{result} without a count"

  abstentions = if tally.abstentions > 0 { ", {tally.abstentions} abstaining" } else { "" }
  casting = if tally.ayes == tally.noes and tally.casting is not none {
    " on the casting vote"
  } else {
    ""
  }

  "{result}{casting}: {tally.ayes} for, {tally.noes} against{abstentions}"
}

// Says why a vote is flagged, in a sentence for each reason.
pub fn flag_texts(roll: Roll, vote: Vote) -> List<Text> {
  claim result.is_empty() == not vote.is_flagged()

  var reasons = List<Text>()
  eligible = vote.eligible.with_noun("eligible member", "eligible members")
  if vote.has_too_many_ballots {
    ballots = if vote.poll is :counted(tally) { tally.ballots() } else { 0 }
    reasons.push("{ballots.with_noun("ballot", "ballots")} from {eligible} present.")
  }

  if vote.lacks_quorum {
    reasons.push("Taken without a quorum, with {eligible} present.")
  }

  for found in vote.unentitled {
    reasons.push("{roll.name(found.voter)} voted, but {objection_text(found.why)}.")
  }

  if vote.recount() is some(tally) {
    reasons.push(
      "Counting only eligible members, it would be {poll_text(:counted(tally)).lower_ascii()}."
    )
  }

  reasons
}

table objection_text(why: Objection) -> Str {
  :not_a_member => "is not a member"
  :stood_aside  => "had stood aside"
  :not_in_room  => "was not in the room"
}
