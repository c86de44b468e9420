// Wording that the page and the minutes share.
import ../rules/notes { Poll }
import ../rules/votes

// Gives "A", "A and B" or "A, B and C".
pub fn in_a_list(parts: [Text]) -> Text {
  if parts.size < 2 { return parts.join("") }
  "{parts[..parts.size - 1].join(", ")} and {parts[parts.size - 1]}"
}

// An empty list gets no sentence.
pub fn listing(label: Str, names: [Text]) -> List<Text> {
  if names.is_empty() { [] } else { ["{label}: {in_a_list(names)}."] }
}

pub fn poll_text(poll: Poll) -> Text {
  result = votes.result_of(poll).label
  :counted(tally) = poll else return "{result} without a count"

  abstentions = if tally.abstentions > 0 { ", {tally.abstentions} abstaining" } else { "" }
  casting = if tally.ayes == tally.noes and tally.casting is not none {
    " on the casting vote"
  } else {
    ""
  }

  "{result}{casting}: {tally.ayes} for, {tally.noes} against{abstentions}"
}
