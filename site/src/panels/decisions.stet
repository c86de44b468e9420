// What an item decided: its motions, each with its amendments inside it, and any other votes.
import ../report/outline { Row, branches, outline }
import ../report/proposals { Proposal, other_votes }
import ../rules/notes { ItemId }
import ../state/findings

// With no item, it shows what was decided outside any.
pub view Decisions(item: read ItemId?) {
  live rows = outline(findings.proposals, item)
  live others = other_votes(findings.record, findings.proposals, item)

  <ProposalList rows={@rows}/>
  for index, vote in @others key index {
    <p class="other-vote">{vote.outcome}</p>
    if vote.names is some(names) { <p class="voters">{names}</p> }
  }
}

view ProposalList(rows: [Row]) {
  if not rows.is_empty() {
    <ol class="proposals">
      for branch in branches(rows) {
        proposal = findings.proposals.get(branch.position) else continue
        <li>
          <Summary proposal={proposal}/>
          <ProposalList rows={branch.under}/>
        </li>
      }
    </ol>
  }
}

view Summary(proposal: Proposal) {
  <p class="muted">{proposal.heading}</p>
  if not proposal.words.is_empty() { <p class="wording">{proposal.words}</p> }
  <p class="outcome">{proposal.outcome}</p>
  if proposal.names is some(names) { <p class="voters">{names}</p> }
  if proposal.flag is some(why) { <p class="flag">"Flagged. {why}"</p> }
}
