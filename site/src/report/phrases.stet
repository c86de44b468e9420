// Wording that the page and the minutes share.
import ../reading/roll { Roll }
import ../rules/notes { Poll }
import ../rules/votes { Objection, Unentitled, Vote }

// Gives "A", "A and B" or "A, B and C".
pub fn in_a_list(parts: [Text]) -> Text {
  if parts.size < 2 { return parts.join("") }
  "{parts[..parts.size - 1].join(", ")} and {parts[parts.size - 1]}"
}

// An empty list gets no sentence.
pub fn listing(label: Str, names: [Text]) -> List<Text> {
  if names.is_empty() { [] } else { ["{label}: {in_a_list(names)}."] }
}

pub fn poll_text(poll: Poll) -> Text {
  result = votes.result_of(poll).label
  :counted(tally) = poll else return "{result} without a count"

  abstentions = if tally.abstentions > 0 { ", {tally.abstentions} abstaining" } else { "" }
  casting = if tally.ayes == tally.noes and tally.casting is not none {
    " on the casting vote"
  } else {
    ""
  }

  "{result}{casting}: {tally.ayes} for, {tally.noes} against{abstentions}"
}

// Says why a vote is flagged, in a sentence for each reason.
pub fn flag_texts(roll: Roll, vote: Vote) -> List<Text> {
  claim result.is_empty() == not vote.is_flagged()

  // After the count's reasons there's a sentence for each person objected to, and only a recount
  // more.
  spec counted = Int(vote.has_too_many_ballots) + Int(vote.lacks_quorum)
  claim result.size == counted + vote.unentitled.size + Int(vote.recount() is not none)
  claim every index, found in vote.unentitled {
    result[counted + index] == unentitled_text(roll, found)
  }

  var reasons = List<Text>()
  eligible = vote.eligible.with_noun("eligible member", "eligible members")
  if vote.has_too_many_ballots {
    ballots = if vote.poll is :counted(tally) { tally.ballots() } else { 0 }
    reasons.push("{ballots.with_noun("ballot", "ballots")} from {eligible} present.")
  }

  if vote.lacks_quorum {
    reasons.push("Taken without a quorum, with {eligible} present.")
  }

  reasons.append(vote.unentitled.map(found => unentitled_text(roll, found)))
  if vote.recount() is some(tally) {
    reasons.push(
      "Counting only eligible members, it would be {poll_text(:counted(tally)).lower_ascii()}."
    )
  }

  reasons
}

fn unentitled_text(roll: Roll, found: Unentitled) -> Text {
  claim result.starts_with("{roll.name(found.voter)} voted, but ")

  "{roll.name(found.voter)} voted, but {objection_text(found.why)}."
}

table objection_text(why: Objection) -> Str {
  :not_a_member => "is not a member"
  :stood_aside  => "had stood aside"
  :not_in_room  => "was not in the room"
}
