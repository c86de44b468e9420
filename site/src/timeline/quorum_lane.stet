// A chart of the members who are eligible, against the quorum and against those in the room.
import ../rules/clock { Span }
import ../rules/quorum
import ../rules/runs { runs_of }
import ../state/findings
import ./parts { Bar }

// A bar that's a smaller percentage of the chart than this has no room for its figure.
const lowest_with_room = 20.0

data Attendance { eligible: Int, present: Int, is_short: Bool, is_idle: Bool }

live steps =
  runs_of(findings.meeting, findings.meeting.moments(), moment => some(attendance_at(moment)))

// The chart leaves room above the highest thing in it.
live scale = max(findings.meeting.member_count, findings.needed else 0) + 1

// A quorum is only needed for business, so a recess or an early arrival isn't short of one.
fn attendance_at(moment: Size) -> Attendance {
  meeting = findings.meeting
  is_sitting = meeting.scenes[moment].item_heard() is not none
  Attendance {
    eligible: quorum.eligible_count(meeting, moment),
    present: quorum.present_count(meeting, moment),
    is_short: is_sitting and quorum.is_short(meeting, moment, findings.needed),
    is_idle: not is_sitting,
  }
}

fn percent(count: Int) -> F64 { F64(count) / F64(@scale) * 100.0 }

pub view QuorumLane() {
  <div class="lane quorum-lane">
    <div class="lane-name">
      "Eligible to vote"
      if findings.needed is some(needed) {
        <small class="quorum-label">"Quorum " <b>{needed}</b></small>
      }
    </div>
    <div class="track">
      for step in @steps {
        if step.span.minutes() > 0 { <Step span={step.span} attendance={step.value}/> }
      }
      if findings.needed is some(needed) {
        <div class="quorum-line" style.bottom="{percent(needed).round_to(1)}%"></div>
      }
    </div>
  </div>
}

view Step(span: Span, attendance: Attendance) {
  aside = attendance.present - attendance.eligible

  <Bar span={span} class="step" class.short={attendance.is_short} class.idle={attendance.is_idle}>
    if aside > 0 {
      <div class="step-aside" style.height="{percent(aside).round_to(1)}%"></div>
    }
    <div
      class="step-eligible"
      class.low={percent(attendance.eligible) < lowest_with_room}
      style.height="{percent(attendance.eligible).round_to(1)}%"
    >
      <span>{attendance.eligible}</span>
    </div>
  </Bar>
}
