// What the clerk should look at, with the way to each.
import icons { Icon }
import ../report/checks { Check }
import ../rules/clock { time_text }
import ../state/findings
import ../state/navigation

// A page of text that isn't notes at all would otherwise give a problem for every line.
const most_besides_flags = 50

pub view CheckList() {
  live limit = findings.checks.count(check => check.kind == :flagged_vote) + most_besides_flags

  if findings.checks.is_empty() {
    <p class="all-clear"><Icon name={icons.circle_check}/>"Nothing to check."</p>
  }
  <ul class="checks">
    for index, check in findings.checks[..min(@limit, findings.checks.size)] key index {
      <Row check={check}/>
    }
  </ul>
  if findings.checks.size > @limit {
    <p class="hint">
      "{findings.checks.size - @limit} more will be listed as these are dealt with."
    </p>
  }
}

pub view CheckCount() {
  <span class="badge" class.danger={not findings.checks.is_empty()}>{findings.checks.size}</span>
}

// A departure that couldn't be read makes a paragraph wrong, so this goes wherever one is offered.
pub view BadLineWarning() {
  live count = Set.of(findings.record.problems.map(problem => problem.line)).size

  if findings.record.problems.first() is some(first) {
    <p class="alert warning">
      <span>
        "{@count.with_noun("line of the notes needs", "lines of the notes need")} checking, so this may be wrong. "
        <button class="link" on.click={navigation.edit_line(first.line)}>
          "Go to line {first.line}"
        </button>
      </span>
    </p>
  }
}

view Row(check: Check) {
  <li data-kind={check.kind.name}>
    <div class="check-heading">
      <b>{check.kind.label}</b>
      if check.moment is some(moment) and findings.meeting.notes.get(moment) is some(note) {
        <button class="link" on.click={navigation.show_moment(moment)}>
          "Show {time_text(note.at)}"
        </button>
      }
      if check.line is some(line) {
        <button class="link" on.click={navigation.edit_line(line)}>"Edit line {line}"</button>
      }
    </div>
    <p>{check.why}</p>
  </li>
}
