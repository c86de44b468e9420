test "a count is read in any of its usual forms" (
  ayes: Ballots,
  noes: Ballots,
  abstentions: Ballots,
) {
  text = each(
    "{ayes} for, {noes} against, {abstentions} abstaining",
    "Against {noes}; abstentions {abstentions} and in favour {ayes}.",
    "{ayes}-{noes}-{abstentions}",
    "{ayes} – {noes}, {abstentions} abstained",
  )
  expect read_poll(text) == :counted(Tally { ayes, noes, abstentions })
}

test "a vote may have no count, a result beside its count, or a casting vote" {
  expect read_poll("Agreed") == :uncounted(:carried) and read_poll("lost") == :uncounted(:lost)
  expect read_poll("9 for, none against, carried") == :counted(Tally { ayes: 9, noes: 0 })
  expect read_poll("4-4, casting vote against")
    == :counted(Tally { ayes: 4, noes: 4, casting: :lost })
}

test "a count that's only partly understood is refused" {
  text = each(
    "",
    "7",
    "7 for, 3 agianst",
    "7 for, 2 for",
    "3 against, carried",
    "2-5, carried",
    "1-2-3-4",
    "-1 for",
    "7 for 3 against",
    "99999999999999999999 for",
    "casting vote for",
    "1,000 for",
  )
  expect read_poll(text) fails Unreadable { .. }
}
