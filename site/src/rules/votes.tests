import ./helpers { meeting_of }
import ./notes { Tally }

test "abstentions are ballots, and a casting vote isn't" {
  meeting = meeting_of([
    (0, :arrives(0)),
    (0, :arrives(1)),
    (1, :vote(:counted(Tally { ayes: 1, noes: 1, casting: :carried }))),
    (2, :vote(:counted(Tally { ayes: 1, noes: 1, abstentions: 1 }))),
  ])
  expect all_votes(meeting, 2).map(vote => vote.has_too_many_ballots) == [false, true]
}

test "within a minute, it matters whether someone left before the vote or after it" {
  vote = notes.Event.vote(:counted(Tally { ayes: 1, noes: 0 }))
  meeting = meeting_of([(0, :arrives(0)), (5, vote), (5, :leaves(0)), (5, vote)])
  expect all_votes(meeting, none).map(taken => taken.is_flagged()) == [false, true]
}

test "a vote on the nod still needs a quorum" {
  meeting = meeting_of([(0, :arrives(0)), (1, :vote(:uncounted(:carried)))])
  expect all_votes(meeting, 2)[0].lacks_quorum and not all_votes(meeting, 1)[0].is_flagged()
}

test "a casting vote decides only a tie" {
  expect result_of(:counted(Tally { ayes: 2, noes: 2, abstentions: 5 })) == :tied
  expect result_of(:counted(Tally { ayes: 2, noes: 2, casting: :carried })) == :carried
  expect result_of(:counted(Tally { ayes: 1, noes: 2, casting: :carried })) == :lost
}
