// The whole meeting's attendance and decisions, as text to paste into the minutes.
import ../reading/record { Record }
import ../rules/meeting { an_item_under_way_was_called }
import ../rules/motions
import ../rules/notes { ItemId }
import ./agenda { Item }
import ./attendance
import ./flags { flag_sentences }
import ./outline { outline }
import ./phrases { poll_text }
import ./proposals { OtherVote, Proposal, describe, other_vote, other_votes }
import ./voters { names_text }

pub const outside_label = "Outside any item"

pub fn minutes_text(record: Record, items: [Item], proposals: [Proposal]) -> Text {
  heading = [record.heading.title, record.heading.date].filter_map(line => line).join("\n")
  parts = [heading] + blocks(record, items, proposals)
  "{parts.filter(part => not part.is_empty()).join("\n\n")}\n"
}

// Each label, paragraph and decision, in order.
fn blocks(record: Record, items: [Item], proposals: [Proposal]) -> List<Text> {
  claim every item in items { omits_no_decision(result, record, proposals, item.id) }
  claim omits_no_decision(result, record, proposals, none)

  var found = List<Text>()
  for index, item in items {
    invariant every done in items[..index] { omits_no_decision(found, record, proposals, done.id) }

    found.extend([item.label(), attendance.paragraph(record, item)])
    found.append(decisions(record, proposals, item.id))
  }

  outside = decisions(record, proposals, none)
  if outside.is_empty() {
    found
  } else {
    // A vote outside any item is in no item's paragraph, and its flag mustn't be lost for that.
    found + [Text(outside_label)] + outside + flag_sentences(record, none)
  }
}

// An item's decisions, or with none those that were taken outside any item.
fn decisions(record: Record, proposals: [Proposal], item: read ItemId?) -> List<Text> {
  claim omits_no_decision(result, record, proposals, item)
  claim every place, row in outline(proposals, item) {
    result.get(place) == proposal_text(proposals[row.position], row.steps)
  }

  own = outline(proposals, item).map(row => proposal_text(proposals[row.position], row.steps))
  own + other_votes(record, proposals, item).map(other_vote_text)
}

spec fn omits_no_decision(
  texts: [Text],
  record: Record,
  proposals: [Proposal],
  item: read ItemId?,
) -> Bool {
  has_proposals = every proposal in proposals {
    if proposal.question.item == item { has_proposal(texts, proposal) }
  }

  has_indents = every row in outline(proposals, item) {
    texts.has(proposal_text(proposals[row.position], row.steps))
  }

  has_proposals and has_indents and every moment, note in record.meeting.notes {
    if note.event is :vote(poll) and record.meeting.scenes[moment].item == item {
      texts.has(other_vote_text(other_vote(record, moment, poll)))
        or any proposal in proposals { proposal.question.settled == moment }
    }
  }
}

spec fn has_proposal(texts: [Text], proposal: Proposal) -> Bool {
  any steps: Size { texts.has(proposal_text(proposal, steps)) }
}

fn proposal_text(proposal: Proposal, steps: Size) -> Text {
  indent = "    ".repeat(steps)
  names = if proposal.names is some(listed) { "\n{indent}{listed}" } else { "" }

  // After a long list of names, a flag is easier to see on a line of its own.
  gap = if proposal.names is none { " " } else { "\n{indent}" }
  flag = if proposal.flag is some(why) { "{gap}Flagged. {why}" } else { "" }
  words = if proposal.words.is_empty() { "" } else { ": {proposal.words}" }
  "{indent}{proposal.heading}{words}\n{indent}{proposal.outcome}.{names}{flag}"
}

fn other_vote_text(vote: OtherVote) -> Text {
  if vote.names is some(listed) { "{vote.outcome}\n{listed}" } else { vote.outcome }
}

// The harm to rule out is a decision that was taken, and that the minutes don't have.
pub proof fn every_decision_is_minuted(record: Record, proposals: [Proposal], moment: Size) {
  spec questions = motions.questions(record.meeting)

  require moment < record.meeting.notes.size and proposals.size == questions.size
  require every index, question in questions {
    describe(record, question) returns _ and proposals[index] == describe(record, question)
  }

  claim if agenda.items(record) returns items and blocks(record, items, proposals) returns minuted {
    has_note(minuted, record, moment, proposals)
  }

  an_item_under_way_was_called(record.meeting, moment)
  item = record.meeting.scenes[moment].item
  prove every question in questions {
    if question.moved == moment or question.settled == moment { question.item == item }
  }

  // These two steps make the proof quick.
  prove if agenda.items(record) returns items and blocks(record, items, proposals) returns minuted {
    omits_no_decision(minuted, record, proposals, item)
  }

  prove every proposal in proposals {
    if proposal.question.moved == moment or proposal.question.settled == moment {
      proposal.question.item == item
    }
  }
}

// A vote is there as the outcome of its question, or else by itself.
spec fn has_note(texts: [Text], record: Record, moment: Size, proposals: [Proposal]) -> Bool {
  require moment < record.meeting.notes.size

  match record.meeting.notes[moment].event {
    :moves(_) | :amends(_) => any proposal in proposals {
      proposal.question.moved == moment and has_proposal(texts, proposal)
    }
    :vote(poll) => texts.has(other_vote_text(other_vote(record, moment, poll)))
      or any proposal in proposals {
        proposal.question.settled == moment
          and proposal.outcome == poll_text(poll)
          and proposal.names == names_text(record, moment)
          and has_proposal(texts, proposal)
      }
    else => true
  }
}
