// What an item decided: its motions, each with its amendments inside it, and any other votes.
import ../report/proposals { Proposal, other_votes }
import ../rules/notes { ItemId }
import ../state/findings

// With no item, it shows what was decided outside any.
pub view Decisions(item: read ItemId?) {
  live others = other_votes(findings.record, findings.proposals, item)

  <ProposalList item={item}/>
  for index, vote in @others key index {
    <p class="other-vote">{vote.outcome}</p>
    if vote.names is some(names) { <p class="voters">{names}</p> }
  }
}

// Lists what amends the question at position `parent`, or with none the item's own motions.
view ProposalList(item: read ItemId?, parent: Size? = none) {
  live positions = findings.proposals_under(item, parent)

  if not @positions.is_empty() {
    <ol class="proposals">
      for position in @positions {
        proposal = findings.proposals.get(position) else continue
        <li>
          <Summary proposal={proposal}/>
          <ProposalList item={item} parent={position}/>
        </li>
      }
    </ol>
  }
}

view Summary(proposal: Proposal) {
  <p class="muted">{proposal.heading}</p>
  if not proposal.words.is_empty() { <p class="wording">{proposal.words}</p> }
  <p class="outcome">{proposal.outcome}</p>
  if proposal.names is some(names) { <p class="voters">{names}</p> }
  if not proposal.flags.is_empty() { <p class="flag">"Flagged. {proposal.flags.join(" ")}"</p> }
}
