test "a count is read in any of its usual forms" (
  ayes: Ballots,
  noes: Ballots,
  abstentions: Ballots,
) {
  text = each(
    "{ayes} for, {noes} against, {abstentions} abstaining",
    "Against {noes}; abstentions {abstentions} and in favour {ayes}.",
    "{ayes}-{noes}-{abstentions}",
    "{ayes} – {noes}, {abstentions} abstained",
  )
  expect read_poll(text) == :counted(Tally { ayes, noes, abstentions })
}

test "a vote may have no count, a result beside its count, or a casting vote" {
  expect read_poll("Agreed") == :uncounted(:carried) and read_poll("lost") == :uncounted(:lost)
  expect read_poll("9 for, none against, carried") == :counted(Tally { ayes: 9, noes: 0 })
  expect read_poll("4-4, casting vote against")
    == :counted(Tally { ayes: 4, noes: 4, casting: :lost })
}

test "a count that's only partly understood is refused" {
  text = each(
    "",
    "7",
    "7 for, 3 agianst",
    "7 for, 2 for",
    "3 against, carried",
    "2-5, carried",
    "1-2-3-4",
    "-1 for",
    "7 for 3 against",
    "99999999999999999999 for",
    "casting vote for",
    "1,000 for",
  )
  expect read_poll(text) fails Unreadable { .. }
}

test "every word for a side gives its number to that side, before the word or after it" {
  (words, beside, tally) = each(
    ("for/in favour/in favor/ayes", "2 against", Tally { ayes: 17, noes: 2 }),
    ("against/noes", "2 for", Tally { ayes: 2, noes: 17 }),
    (
      "abstaining/abstained/abstain/abstention/abstentions",
      "nil for",
      Tally { ayes: 0, noes: 0, abstentions: 17 },
    ),
  )
  for word in words.split('/') {
    expect read_poll("17 {word}, {beside}") == :counted(tally)
    expect read_poll("{beside} & {word} 17") == :counted(tally)
  }
}

test "every word for a result stands alone, or beside a count that agrees with it" {
  (words, decision, agreeing, contrary) = each(
    ("carried/agreed/passed/unanimous/carried unanimously", Decision.carried, "3-0", "0-3"),
    ("lost/defeated", :lost, "2-2, casting vote against", "2-2"),
  )
  for word in words.split('/') {
    expect read_poll(word) == :uncounted(decision)
    expect read_poll("{word}, {agreeing}") == read_poll(agreeing)
    expect read_poll("{word}, {contrary}") fails Unreadable { .. }
  }
}

// Each number has a digit of its own, so that no two slips can cancel out.
table Scrap   | wording: Str       | ballots: Int {
  ayes        | "1 for"            | 1
  noes        | "AGAINST 10"       | 10
  abstentions | "100 abstained"    | 100
  dashed      | "1000 – 10000"     | 11000
  bare        | "100000"           | 100000
  casting     | "casting vote for" | 0
  carried     | "carried"          | 0
}

table Gap   | wording: Str {
  comma     | ","
  semicolon | "; "
  word      | " and "
  space     | " "
  stop      | ". "
  dash      | "-"
  opening   | " ("
  closing   | "), "
}

// The proofs begin with the pieces between the commas, so this covers the cutting.
test "however a count is punctuated, it's refused or has every ballot that was written" {
  (first, gap) = (Scrap.all[each(0..Scrap.all.size)], Gap.all[each(0..Gap.all.size)])
  for second in Scrap.all {
    for other_gap in Gap.all {
      for third in Scrap.all {
        text =
          [first.wording, gap.wording, second.wording, other_gap.wording, third.wording].join("")
        poll = read_poll(text) catch _ { continue }
        ballots = if poll is :counted(tally) { tally.ballots() } else { 0 }
        expect ballots == first.ballots + second.ballots + third.ballots
      }
    }
  }
}

test "a vote with a ballot against it isn't unanimous" {
  expect read_poll("3 for, 1 against, unanimous") fails Unreadable {
    why: "The count doesn’t agree with “unanimous”.",
  }

  expect read_poll("3 for, 1 abstaining, unanimous")
    == :counted(Tally { ayes: 3, noes: 0, abstentions: 1 })
}
