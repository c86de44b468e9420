// The meeting's totals, and its items as a tree of motions and amendments.
import extra/tree_view
import ../report/agenda { Item }
import ../report/outline { Row, branches, outline }
import ../rules/clock { duration_text }
import ../rules/timing
import ../state/findings
import ../state/selection

pub view AgendaPanel() {
  live tree = findings.items.map(item => branch_for(item))

  <dl class="figures">
    <div><dt>"Meeting"</dt><dd>{duration_text(findings.whole_span.minutes())}</dd></div>
    <div><dt>"In recess"</dt><dd>{duration_text(timing.recess_minutes(findings.meeting))}</dd></div>
    <div><dt>"Speeches"</dt><dd>{findings.speeches.size}</dd></div>
    <div><dt>"Votes"</dt><dd>{findings.votes.size}</dd></div>
  </dl>
  if @tree.is_empty() {
    <p class="hint">
      "No item has been called. Begin one with a note such as “18:05 Item 1: Budget”."
    </p>
  } else {
    <p class="hint">"Select an item for its speaking times and attendance paragraph."</p>
    <tree_view.Tree
      class="agenda-tree"
      items={@tree}
      label="Agenda"
      selects_branches={true}
      on.select={select_row(value)}
    />
  }
}

fn select_row(row: Str) {
  position = row.cut(' ').0.to_int() else panic("a row's id begins with its item's position")
  selection.select_item(findings.items[position].id)
}

fn branch_for(item: Item) -> tree_view.Item {
  tree_view.Item {
    id: "{item.position}",
    label: row_label(item),
    detail: duration_text(item.minutes),
    children: proposal_branches(item, outline(findings.proposals, item.id)),
  }
}

fn row_label(item: Item) -> Text {
  [number] = item.numbers else return item.label()
  "{number}. {if item.title.is_empty() { "Untitled item" } else { item.title }}"
}

fn proposal_branches(item: Item, rows: [Row]) -> List<tree_view.Item> {
  branches(rows).map(branch => {
    proposal = findings.proposals[branch.position]
    tree_view.Item {
      id: "{item.position} {branch.position}",
      label: "{proposal.kind}: {proposal.words}",
      detail: if proposal.flag is none { proposal.outcome.cut(':').0 } else { "Flagged" },
      children: proposal_branches(item, branch.under),
      starts_open: true,
    }
  })
}
