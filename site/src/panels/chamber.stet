// The chamber at one moment: who is in their seat, who may vote, and what the notes say.
import icons { Icon }
import ../report/flags { flag_text }
import ../rules/clock { time_text }
import ../rules/notes { Person, Side }
import ../rules/quorum { Standing }
import ../rules/votes { Vote, vote_at }
import ../state/cursor
import ../state/findings
import ../timeline/viewport { whole_minute }
import ./abridged { Abridged }
import ./ballot_marks { BallotKey, BallotMark, SeatShape }
import ./buttons { IconButton }
import ./seating { Seat, seats }

// With more members than this, a seat in the usual drawing is too small to show a ballot clearly.
const most_for_small_drawing = 24

table describe(standing: Standing) -> Str {
  :eligible      => "eligible"
  :aside_in_room => "stood aside, in the room"
  :aside_outside => "stood aside, out of the room"
  :absent        => "not present"
}

table describe_ballot(side: Side) -> Str {
  :ayes        => "voted for"
  :noes        => "voted against"
  :abstentions => "abstained"
}

pub view Chamber() {
  // Once the clerk has seen the moment that it opens on, an edit mustn't move it to another.
  task stay_put {
    run while not cursor.is_pinned

    cursor.pin_opening()
  }

  shown = cursor.shown else return
  scene = findings.meeting.scenes[shown.moment]
  business = findings.item_with(scene.item)?.label() else "No item under way"
  vote = findings.recorded_vote_at(shown.moment)
  shows_ballots = not findings.recorded_votes.is_empty()
  is_roomy = shows_ballots and findings.meeting.member_count > most_for_small_drawing

  <section class="chamber" class.roomy={is_roomy} aria-label="The chamber">
    <header>
      <time>{time_text(whole_minute(shown.minute))}</time>
      <span>
        if scene.is_recess { "Recess" } else { {business} }
      </span>
      <StepButton label="Previous note" step={-1}><Icon name={icons.step_back}/></StepButton>
      <StepButton label="Next note" step={1}><Icon name={icons.step_forward}/></StepButton>
    </header>
    <Seats moment={shown.moment} vote={vote}/>
    <Exceptions moment={shown.moment}/>
    if shows_ballots { <BallotKey is_shown={vote is not none}/> }
    <LatestNote moment={shown.moment}/>
  </section>
}

view StepButton(label: Str, step: Int, children: view()) {
  <IconButton
    label={label}
    disabled={cursor.neighbor(step) is none}
    on.click={cursor.step_by(step)}
  >
    children()
  </IconButton>
}

// `vote` is the recorded vote at this moment, if there is one.
view Seats(moment: Size, vote: Vote?) {
  live laid = seats(findings.meeting.member_count)
  scene = findings.meeting.scenes[moment]
  is_short = quorum.is_short(findings.meeting, moment, findings.needed)

  <svg
    class="seats tone-{findings.tone_of(scene.item)}"
    class.short={is_short}
    viewBox="0 0 200 136"
    role="group"
    aria-label="Seats"
  >
    // A bench under the outer row keeps the horseshoe's shape when there are only a few seats.
    <path class="bench" d="M 16.9 122.3 A 86 86 0 1 1 183.1 122.3"/>
    for member, seat in @laid key member {
      <MemberSeat member={member} seat={seat} moment={moment} vote={vote}/>
    }
    <text class="eligible-count" x="100" y="84">
      {quorum.eligible_count(findings.meeting, moment)}
    </text>
    <text class="caption" x="100" y="107">"eligible"</text>
    if findings.needed is some(needed) {
      <text class="caption verdict" x="100" y="122">
        if is_short { "short of {needed}" } else { "quorum is {needed}" }
      </text>
    }
  </svg>
}

view MemberSeat(member: Person, seat: Seat, moment: Size, vote: Vote?) {
  participant = findings.roll.people[member]
  standing = quorum.standing(findings.meeting, moment, member)
  side = if vote is some(taken) { taken.poll.side_of(member) } else { none }
  is_unentitled = vote is some(taken) and taken.objects_to(member)
  ballot = match side {
    some(cast) => ", {describe_ballot(cast)}{if is_unentitled { " (not entitled)" } else { "" }}"
    none if vote is not none and standing == :eligible => ", did not vote"
    none => ""
  }

  label = "{participant.name}: {describe(standing)}{ballot}"
  has_initials = seat.radius > 8.0

  <g
    class="seat"
    class.has-floor={findings.meeting.scenes[moment].speaker == member}
    class.unentitled={is_unentitled}
    data-seat={standing.name}
    data-ballot={side?.name}
    role="img"
    aria-label={label}
    data-tip={label}
  >
    <SeatShape seat={seat} is_square={is_unentitled}/>
    match side {
      some(cast) if has_initials => {
        <text x={seat.x} y={seat.y - seat.radius * 0.36} font-size={seat.radius * 0.68}>
          {participant.initials()}
        </text>
        <BallotMark
          side={cast}
          x={seat.x}
          y={seat.y + seat.radius * 0.42}
          size={seat.radius * 0.32}
        />
      }
      some(cast) => <BallotMark side={cast} x={seat.x} y={seat.y} size={seat.radius * 0.54}/>
      none => if has_initials {
        <text x={seat.x} y={seat.y} font-size={seat.radius * 0.82}>{participant.initials()}</text>
      }
    }
  </g>
}

fn names_standing(moment: Size, standings: [Standing]) -> Text {
  members = quorum.members(findings.meeting)
    .filter(member => standings.has(quorum.standing(findings.meeting, moment, member)))
  names = members.map(member => Text(findings.roll.name(member)))
  if names.is_empty() { "Nobody" } else { names.join(", ") }
}

// Most members can vote most of the time, so it's those who can't that are named.
view Exceptions(moment: Size) {
  aside = names_standing(moment, [:aside_in_room, :aside_outside])
  absent = names_standing(moment, [:absent])

  <dl class="exceptions">
    <dt>"Stood aside"</dt>
    <dd>
      <Abridged key={aside} id="aside-names" label="More of those who stood aside">
        {aside}
      </Abridged>
    </dd>
    <dt>"Not present"</dt>
    <dd>
      <Abridged key={(aside, absent)} id="absent-names" label="More of those not present">
        {absent}
      </Abridged>
    </dd>
  </dl>
}

view LatestNote(moment: Size) {
  live all_flags = findings.votes.filter_map(vote => flag_text(findings.roll, vote))
  live longest_flag = @all_flags.max_by(text => text.size) else ""
  taken = vote_at(findings.meeting, moment, findings.needed)
  flag = if taken is some(vote) { flag_text(findings.roll, vote) } else { none }

  <div class="latest-note" class.flagged={flag is not none} data-longest-flag={@longest_flag}>
    <div class="note-wording">
      <Abridged key={moment} id="note-text" label="More of this note">
        <time>{time_text(findings.meeting.notes[moment].at)}</time>
        " {findings.record.wording_at(moment)}"
      </Abridged>
    </div>
    if flag is some(why) { <p class="flag">{why}</p> }
  </div>
}
