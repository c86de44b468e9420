// Motions with their amendments inside them, and under those the votes.
import icons { Icon }
import ../report/flags { flag_text }
import ../report/phrases { poll_text }
import ../report/proposals { Proposal }
import ../rules/clock { time_text }
import ../rules/votes { Vote }
import ../state/camera
import ../state/findings
import ./parts { Bar, Lane, Pin }
import ./stage { StageButton }

const vote_pixels = 22.0

pub view MotionLane() {
  live deepest = findings.proposals.map(proposal => proposal.question.depth).max() else 0

  <Lane label="Motions" class="motion-lane" style.--deepest={@deepest}>
    for proposal in findings.proposals key proposal.question.moved {
      <ProposalBars proposal={proposal}/>
    }
  </Lane>
}

view ProposalBars(proposal: Proposal) {
  live spans = proposal.question.spans(findings.meeting)

  for index, span in @spans key index {
    <Bar
      span={span}
      class="proposal tone-{findings.tone_of(proposal.question.item)}"
      class.amendment={proposal.question.is_amendment}
      class.fallen={not proposal.is_carried}
      style.--depth={proposal.question.depth}
      data-tip="{proposal.heading}. {proposal.words} {proposal.outcome}."
    >
      <p><b>{proposal.kind}</b>" {proposal.words}"</p>
    </Bar>
  }
}

pub view VoteLane() {
  live rows = stagger(findings.votes.map(vote => F64(findings.meeting.notes[vote.moment].at)))

  <Lane label="Votes" class="vote-lane">
    for index, vote in findings.votes key vote.moment {
      <Pin
        minute={F64(findings.meeting.notes[vote.moment].at)}
        class.lower={@rows[index]}
        class.flagged={vote.is_flagged()}
      >
        <VoteMark vote={vote}/>
      </Pin>
    }
  </Lane>
}

// Says which marks go in the lower row, so as not to cover the one before.
fn stagger(minutes: [F64]) -> List<Bool> {
  crowded = vote_pixels / camera.width * camera.shown.length
  var is_lower = List<Bool>()
  for index, minute in minutes {
    is_lower.push(index > 0 and not is_lower[index - 1] and minute - minutes[index - 1] < crowded)
  }

  is_lower
}

view VoteMark(vote: Vote) {
  kind = if vote.is_flagged() { "Flagged vote" } else { "Vote" }
  result = votes.result_of(vote.poll)

  <StageButton
    moment={vote.moment}
    class="vote-mark"
    data-result={result.name}
    aria-label="{kind} at {time_text(findings.meeting.notes[vote.moment].at)}"
    data-tip="{poll_text(vote.poll)}. {flag_text(findings.roll, vote) else ""}"
  >
    match result {
      _ if vote.is_flagged() => <Icon name={icons.flag}/>
      :carried => <Icon name={icons.check}/>
      :lost => <Icon name={icons.x}/>
      :tied => <Icon name={icons.equal}/>
    }
  </StageButton>
}
