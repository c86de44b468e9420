// Checks each vote against the members who were entitled to take part in it.
import ./meeting { Meeting }
import ./notes { Person, Poll, Tally }
import ./plain
import ./quorum { Quorum }

// Why someone isn't entitled to vote.
pub type Objection = not_a_member | stood_aside | not_in_room

pub data Unentitled { voter: Person, why: Objection }

pub data Vote {
  moment: Size,
  poll: Poll,
  eligible: Int,
  has_too_many_ballots: Bool,
  lacks_quorum: Bool,
  // Those whom a recorded vote names, though they weren't eligible.
  unentitled: List<Unentitled>,
}

pub fn Vote.is_flagged(self) -> Bool {
  @has_too_many_ballots or @lacks_quorum or not @unentitled.is_empty()
}

pub fn Vote.objects_to(self, person: Person) -> Bool {
  @unentitled.any(found => found.voter == person)
}

// A recorded vote's count without the ballots that nobody was entitled to, if it has any.
pub fn Vote.recount(self) -> Tally? {
  claim (result is not none) == (@poll is :counted(_) and not @unentitled.is_empty())

  :counted(tally) = @poll else return none
  if @unentitled.is_empty() { return none }
  Tally.of(tally.named.filter(ballot => not @objects_to(ballot.voter)), tally.casting)
}

// Gives the vote that was taken at a moment, if one was.
pub fn vote_at(meeting: Meeting, moment: Size, needed: Quorum?) -> Vote? {
  require moment < meeting.notes.size
  claim (result is not none) == (meeting.notes[moment].event is :vote(_))
  claim if result is some(vote) {
    vote.moment == moment and is_judged_rightly(vote, meeting, needed)
  }

  :vote(poll) = meeting.notes[moment].event else return none
  eligible = quorum.eligible_count(meeting, moment)
  Vote {
    moment,
    poll,
    eligible,
    has_too_many_ballots: poll is :counted(tally) and tally.ballots() > eligible,
    lacks_quorum: quorum.is_short(meeting, moment, needed),
    unentitled: poll.named().filter_map(ballot => {
      some(Unentitled { voter: ballot.voter, why: try objection_to(meeting, moment, ballot.voter) })
    }),
  }
}

// The first that applies.
pub fn objection_to(meeting: Meeting, moment: Size, person: Person) -> Objection? {
  require moment < meeting.notes.size
  claim (result is none) == plain.may_vote_at(meeting.notes, meeting.member_count, moment, person)
  claim result == first_objection(meeting, moment, person)

  if person >= meeting.member_count { return :not_a_member }
  match quorum.standing(meeting, moment, person) {
    :eligible => none
    :aside_in_room | :aside_outside => :stood_aside
    :absent => :not_in_room
  }
}

spec fn first_objection(meeting: Meeting, moment: Int, person: Person) -> Objection? {
  notes = meeting.notes
  if person >= meeting.member_count { return :not_a_member }
  if plain.item_at(notes, moment) is some(item) and plain.stood_aside(notes, person, item) {
    return :stood_aside
  }

  if plain.is_present_at(notes, meeting.member_count, moment, person) { none } else { :not_in_room }
}

spec fn is_judged_rightly(vote: Vote, meeting: Meeting, needed: Quorum?) -> Bool {
  eligible = plain.eligible_count(meeting.notes, meeting.member_count, vote.moment)
  is_over = vote.poll is :counted(tally) and tally.ayes + tally.noes + tally.abstentions > eligible

  vote.moment < meeting.notes.size
    and meeting.notes[vote.moment].event == :vote(vote.poll)
    and vote.eligible == eligible
    and vote.has_too_many_ballots == is_over
    and vote.lacks_quorum == (needed is some(least) and eligible < least)
    and objects_rightly(vote, meeting)
    and vote.is_flagged()
      == plain.is_unsound_vote(meeting.notes, meeting.member_count, vote.moment, needed)
}

// It objects to everyone who is named and wasn't eligible, and to nobody else.
spec fn objects_rightly(vote: Vote, meeting: Meeting) -> Bool {
  are_real = every found in vote.unentitled {
    first_objection(meeting, vote.moment, found.voter) == found.why
      and any ballot in vote.poll.named() { ballot.voter == found.voter }
  }

  are_real and every ballot in vote.poll.named() {
    vote.objects_to(ballot.voter)
      == not plain.may_vote_at(meeting.notes, meeting.member_count, vote.moment, ballot.voter)
  }
}

// The harm to rule out is a recount that rests on someone who had no vote, or drops someone who
// had.
pub proof fn a_recount_is_of_the_eligible(meeting: Meeting, moment: Size, needed: Quorum?) {
  require moment < meeting.notes.size
  claim if vote_at(meeting, moment, needed) is some(vote)
      and vote.poll is :counted(tally)
      and vote.recount() returns some(recount) {
    recount.casting == tally.casting
      and (recount.counts_its_names() or not tally.counts_its_names())
      and every ballot: notes.Ballot {
        recount.named.has(ballot)
          == (tally.named.has(ballot)
            and plain.may_vote_at(meeting.notes, meeting.member_count, moment, ballot.voter))
      }
  }
}

// No vote is left out, even one that's taken in a recess or with no motion before the meeting.
pub fn all_votes(meeting: Meeting, needed: Quorum?) -> List<Vote> {
  claim every vote in result { is_judged_rightly(vote, meeting, needed) }
  claim every moment, note in meeting.notes {
    if note.event is :vote(_) {
      any vote in result { vote.moment == moment }
    }
  }

  var votes = List<Vote>()
  for moment in 0..meeting.notes.size {
    if vote_at(meeting, moment, needed) is some(vote) { votes.push(vote) }
  }

  votes
}

pub table Result | label: Str {
  carried        | "Carried"
  lost           | "Lost"
  tied           | "Tied"
}

pub fn result_of(poll: Poll) -> Result {
  claim result == match poll {
    :uncounted(:carried) => Result.carried
    :uncounted(:lost) => :lost
    :counted(tally) => if lead(tally) > 0 {
      :carried
    } else if lead(tally) < 0 {
      :lost
    } else {
      :tied
    }
  }

  decision = match poll {
    :uncounted(decision) => decision
    :counted(tally) if tally.ayes > tally.noes => :carried
    :counted(tally) if tally.ayes < tally.noes => :lost
    :counted(tally) => tally.casting else return :tied
  }

  if decision == :carried { :carried } else { :lost }
}

// How far the ayes are ahead. A casting vote weighs half a ballot, so it decides only a tie.
spec fn lead(tally: Tally) -> Int {
  casting = if tally.casting == :carried { 1 } else if tally.casting == :lost { -1 } else { 0 }
  2 * (tally.ayes - tally.noes) + casting
}
