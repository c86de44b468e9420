// The whole meeting's attendance and decisions, as text to paste into the minutes.
import ../reading/record { Record }
import ../rules/clock { time_text }
import ../rules/notes { ItemNumber }
import ../rules/votes
import ./agenda { Item }
import ./attendance
import ./phrases { flag_texts }
import ./proposals { Proposal, other_votes }

pub fn minutes_text(record: Record, items: [Item], proposals: [Proposal]) -> Text {
  heading = [record.heading.title, record.heading.date].filter_map(line => line).join("\n")
  sections = items.map(item => {
    decided = decisions(proposals, item.number) + other_votes(record, proposals, item.number)
    parts = [item.label(), attendance.paragraph(record, item)] + decided
    parts.join("\n\n")
  })

  parts = [heading] + sections + stray_flags(record)
  "{parts.filter(part => not part.is_empty()).join("\n\n")}\n"
}

// They're in the order that they were moved, so an amendment need only be indented.
fn decisions(proposals: [Proposal], item: ItemNumber) -> List<Text> {
  proposals.filter(proposal => proposal.question.item == item).map(proposal => {
    indent = "    ".repeat(nesting(proposals, proposal))
    flags = if proposal.flags.is_empty() { "" } else { " Flagged. {proposal.flags.join(" ")}" }
    words = if proposal.words.is_empty() { "" } else { ": {proposal.words}" }
    "{indent}{proposal.heading}{words}\n{indent}{proposal.outcome}.{flags}"
  })
}

fn nesting(proposals: [Proposal], proposal: Proposal) -> Int {
  if proposal.question.parent is some(parent) {
    1 + nesting(proposals, proposals[parent])
  } else {
    0
  }
}

// A vote outside any item is in no item's paragraph, and its flag mustn't be lost for that.
pub fn stray_flags(record: Record) -> List<Text> {
  meeting = record.meeting
  flagged = votes.all_votes(meeting, record.heading.quorum).filter(vote => vote.is_flagged())
  flagged.filter(vote => meeting.scenes[vote.moment].item is none).map(vote => {
    time = time_text(meeting.notes[vote.moment].at)
    "The vote at {time}, outside any item, is flagged. {flag_texts(vote).join(" ")}"
  })
}
