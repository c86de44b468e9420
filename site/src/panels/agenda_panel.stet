// The meeting's totals, and its items as a tree of motions and amendments.
import extra/tree_view
import ../report/agenda { Item }
import ../rules/clock { duration_text }
import ../rules/timing
import ../state/findings
import ../state/selection

pub view AgendaPanel() {
  live branches = findings.items.map(item => branch_for(item))

  <dl class="figures">
    <div><dt>"Meeting"</dt><dd>{duration_text(findings.whole_span.minutes())}</dd></div>
    <div><dt>"In recess"</dt><dd>{duration_text(timing.recess_minutes(findings.meeting))}</dd></div>
    <div><dt>"Speeches"</dt><dd>{findings.speeches.size}</dd></div>
    <div><dt>"Votes"</dt><dd>{findings.votes.size}</dd></div>
  </dl>
  if @branches.is_empty() {
    <p class="hint">
      "No item has been called. Begin one with a note such as “18:05 Item 1: Budget”."
    </p>
  } else {
    <p class="hint">"Select an item for its speaking times and attendance paragraph."</p>
    <tree_view.Tree
      class="agenda-tree"
      items={@branches}
      label="Agenda"
      selects_branches={true}
      on.select={select_row(value)}
    />
  }
}

fn select_row(row: Str) {
  position = row.cut(' ').0.to_int() else panic("a row's id begins with its item's position")
  selection.select_item(findings.items[position].id)
}

fn branch_for(item: Item) -> tree_view.Item {
  tree_view.Item {
    id: "{item.position}",
    label: row_label(item),
    detail: duration_text(item.minutes),
    children: proposal_branches(item, none),
  }
}

fn row_label(item: Item) -> Text {
  [number] = item.numbers else return item.label()
  "{number}. {if item.title.is_empty() { "Untitled item" } else { item.title }}"
}

fn proposal_branches(item: Item, parent: Size?) -> List<tree_view.Item> {
  findings.proposals_under(item.id, parent).map(position => {
    proposal = findings.proposals[position]
    tree_view.Item {
      id: "{item.position} {position}",
      label: "{proposal.kind}: {proposal.words}",
      detail: if proposal.flags.is_empty() { proposal.outcome.cut(':').0 } else { "Flagged" },
      children: proposal_branches(item, position),
      starts_open: true,
    }
  })
}
