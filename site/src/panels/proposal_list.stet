// An item's motions, each with its amendments inside it.
import ../report/proposals { Proposal }
import ../rules/notes { ItemNumber }
import ../state/findings

// Lists what amends the question at position `parent`, or with none the item's own motions.
pub view ProposalList(item: ItemNumber, parent: Size? = none) {
  live positions = findings.proposals_under(item, parent)

  if not @positions.is_empty() {
    <ol class="proposals">
      for position in @positions {
        proposal = findings.proposals.get(position) else continue
        <li>
          <Summary proposal={proposal}/>
          <ProposalList item={item} parent={position}/>
        </li>
      }
    </ol>
  }
}

view Summary(proposal: Proposal) {
  <p class="muted">{proposal.heading}</p>
  if not proposal.words.is_empty() { <p class="wording">{proposal.words}</p> }
  <p class="outcome">{proposal.outcome}</p>
  if not proposal.flags.is_empty() { <p class="flag">"Flagged. {proposal.flags.join(" ")}"</p> }
}
