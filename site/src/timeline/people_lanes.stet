// A lane for each person, with when they were there and when they spoke.
import ../reading/roll { Participant }
import ../rules/notes { Person }
import ../rules/quorum
import ../rules/runs { runs_of }
import ../state/findings
import ./parts { Bar, Pin }

pub view PeopleLanes() {
  <div class="people">
    for person, participant in findings.roll.people key person {
      <PersonLane person={person} participant={participant}/>
    }
  </div>
}

view PersonLane(person: Person, participant: Participant) {
  live speeches = findings.speeches.filter(speech => speech.speaker == person)
  live is_member = findings.roll.is_member(person)

  <div class="lane person" class.other={not @is_member} role="group" aria-label={participant.name}>
    <div
      class="lane-name"
      data-tip={if participant.role.is_empty() { none } else { some(participant.role) }}
    >
      <Name name={participant.name}/>
    </div>
    <div class="track">
      if @is_member { <Presence member={person}/> }
      for speech in @speeches {
        <Bar span={speech.span} class="speech tone-{findings.tone_of(speech.item)}">
          <p>{findings.meeting.notes[speech.moment].words}</p>
        </Bar>
      }
      <Interests person={person}/>
    </div>
  </div>
}

// A phone has room for only the last name.
view Name(name: Str) {
  (given, last) = name.cut_last(' ')

  if last is some(family) { <span class="given-names">"{given} "</span>{family} } else { {name} }
}

view Presence(member: Person) {
  live stays = runs_of(findings.meeting, findings.meeting.moments(), moment => {
    some(quorum.standing(findings.meeting, moment, member))
  })

  for stay in @stays {
    if stay.value != :absent and stay.span.minutes() > 0 {
      <Bar span={stay.span} class="stay" data-standing={stay.value.name}/>
    }
  }
}

view Interests(person: Person) {
  live moments = findings.meeting.moments().filter(moment => {
    findings.meeting.notes[moment].event is (:declares(who, _) | :stands_aside(who, _))
      and who == person
  })

  for moment in @moments {
    <Pin
      minute={F64(findings.meeting.notes[moment].at)}
      class="interest"
      data-tip={findings.record.wording_at(moment)}
    />
  }
}
