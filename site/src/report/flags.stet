// Says why a vote is flagged, wherever the page or the minutes do.
import ../reading/record { Record }
import ../reading/roll { Roll }
import ../rules/clock { time_text }
import ../rules/notes { ItemId }
import ../rules/votes { Objection, Unentitled, Vote }
import ./phrases { poll_text }

// What the minutes say of each flagged vote in an item, or with none of each outside any item.
pub fn flag_sentences(record: Record, item: read ItemId?) -> List<Text> {
  meeting = record.meeting
  place = if item is none { ", outside any item," } else { "" }
  meeting.moments().filter_map(moment => {
    if meeting.scenes[moment].item != item { return none }
    vote = try votes.vote_at(meeting, moment, record.heading.quorum)
    why = try flag_text(record.heading.roll, vote)
    some("The vote at {time_text(meeting.notes[moment].at)}{place} is flagged. {why}")
  })
}

pub fn flag_text(roll: Roll, vote: Vote) -> Text? {
  claim (result is not none) == vote.is_flagged()

  if vote.is_flagged() { reasons_for(roll, vote).join(" ") } else { none }
}

// A sentence for each reason.
fn reasons_for(roll: Roll, vote: Vote) -> List<Text> {
  claim result.is_empty() == not vote.is_flagged()

  // After the count's reasons there's a sentence for each person objected to, and only a recount
  // more.
  spec counted = Int(vote.has_too_many_ballots) + Int(vote.lacks_quorum)
  claim result.size == counted + vote.unentitled.size + Int(vote.recount() is not none)
  claim every index, found in vote.unentitled {
    result[counted + index] == unentitled_text(roll, found)
  }

  var reasons = List<Text>()
  eligible = vote.eligible.with_noun("eligible member", "eligible members")
  if vote.has_too_many_ballots {
    ballots = if vote.poll is :counted(tally) { tally.ballots() } else { 0 }
    reasons.push("{ballots.with_noun("ballot", "ballots")} from {eligible} present.")
  }

  if vote.lacks_quorum {
    reasons.push("Taken without a quorum, with {eligible} present.")
  }

  reasons.append(vote.unentitled.map(found => unentitled_text(roll, found)))
  if vote.recount() is some(tally) {
    reasons.push(
      "Counting only eligible members, it would be {poll_text(:counted(tally)).lower_ascii()}."
    )
  }

  reasons
}

fn unentitled_text(roll: Roll, found: Unentitled) -> Text {
  claim result.starts_with("{roll.name(found.voter)} voted, but ")

  "{roll.name(found.voter)} voted, but {objection_text(found.why)}."
}

table objection_text(why: Objection) -> Str {
  :not_a_member => "is not a member"
  :stood_aside  => "had stood aside"
  :not_in_room  => "was not in the room"
}
