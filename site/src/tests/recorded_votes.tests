// Follows recorded votes from their lines to the checks and the minutes.
import ../rules/quorum
import ./helpers { listed_for, minutes_of, paragraphs_of, planning, record_of }

fn minutes(lines: Str) -> Text { minutes_of("{lines} / 18:10 Close", above: planning) }

fn checks(lines: Str) -> List<Text> { listed_for("{lines} / 18:10 Close", above: planning) }

test "a recorded vote that can't be read decides nothing" {
  sides = each(
    "for Ash, Birch; against Ash",
    "for Ash, Chair",
    "for Ash; for Birch",
    "for Ash, Fox",
    "Ash, Birch",
    "for none",
    "for Ash (by proxy)",
  )
  lines = "18:03 Ash moves: Paint it. / 18:05 Recorded vote: {sides}"
  expect minutes(lines).ends_with("Paint it.\nNot decided.\n")
  expect checks(lines).size == 2 and checks(lines)[0].starts_with("2: ")
  expect checks(lines)[1] == "1: This is never voted on or withdrawn."
}

test "a recorded vote needs nobody for it" {
  lines = "18:03 Ash moves: Paint it. / 18:05 Recorded vote: against Ash (Chair), Birch"
  expect minutes(lines).contains("Paint it.\nLost: 0 for, 2 against.\n")
  expect checks(lines).is_empty()
}

test "a recorded vote is queried as its count would be" {
  (before, sides, count) = each(
    ("18:01 Cole stands aside / 18:02 Item ends", "for Ash, Birch, Cole", "3 for"),
    ("18:01 Ash moves / 18:02 Recess", "for Ash; casting vote for", "1 for, casting vote for"),
  )
  listed = checks("{before} / 18:05 Recorded vote: {sides}")
  expect listed.size == 2 and listed == checks("{before} / 18:05 Vote: {count}")
}

const declared = [
  "18:01 Cole declares an interest / 18:02 Ash moves: Paint it.",
  "18:05 Recorded vote: against Dale; for Cole, Chair and Birch; abstaining none",
].join(" / ")

test "a member who only declared may vote" { expect checks(declared).is_empty() }

const in_a_part =
  "18:02 Item 4a / 18:03 Ash moves: Paint it. / 18:05 Recorded vote: for Ash, Cole; against Birch"

const aside_flag = "Cy Cole voted, but had stood aside. Counting only eligible members, it would be tied: 1 for, 1 against."

test "a member who stood aside and voted is flagged, though the numbers fit" {
  (lines, line) =
    each(("18:01 Cole stands aside / {in_a_part}", 4), ("{in_a_part} / 18:06 Cole stands aside", 3))
  expect checks(lines) == ["{line}: {aside_flag}"]
  expect paragraphs_of("{lines} / 18:10 Close", above: planning)[1]
    .ends_with("The vote at 18:05 is flagged. {aside_flag}")
  expect minutes(lines).contains("Paint it.\nCarried: 2 for, 1 against.")
    and minutes(lines).ends_with("Flagged. {aside_flag}\n")
}

const all_wrong = [
  "18:01 Cole stands aside / 18:02 Cole, Dale and Elm leave / 18:03 Ash moves: Paint it.",
  "18:05 Recorded vote: for Oak, Dale, Cole; against Ash; abstaining Birch",
].join(" / ")

const long_flag = [
  "5 ballots from 2 eligible members present. Taken without a quorum, with 2 eligible members present.",
  "Cy Cole voted, but had stood aside. Di Dale voted, but was not in the room.",
  "Oz Oak voted, but is not a member.",
  "Counting only eligible members, it would be lost: 0 for, 1 against, 1 abstaining.",
].join(" ")

test "each person gets one reason, after those of the count, and nobody is brought in" {
  expect checks(all_wrong)[0] == "4: {long_flag}"
  meeting = record_of(all_wrong, above: planning).meeting
  expect quorum.eligible_count(meeting, meeting.moment_at(18 * 60 + 6)) == 2
}

test "within a minute, it matters whether a voter left before the vote or after it" {
  vote = "18:05 Recorded vote: for Ash, Birch; against Cole, Dale; casting vote against"
  (after, before) = (
    "18:03 Ash moves: Paint it. / {vote} / 18:05 Dale leaves",
    "18:03 Ash moves: Paint it. / 18:05 Dale leaves / {vote}",
  )
  expect minutes(each(after, before)).contains("\nLost on the casting vote: 2 for, 2 against.")
  expect checks(after).is_empty()
  expect checks(before) == [
    "3: Di Dale voted, but was not in the room. Counting only eligible members, it would be carried: 2 for, 1 against.",
  ]
}

test "abstaining is voting, and a casting vote decides a tied recount" {
  vote = "18:05 Recorded vote: for Ash; against Birch; abstaining Oak; casting vote for"
  expect checks("18:03 Ash moves / {vote}") == [
    "2: Oz Oak voted, but is not a member. Counting only eligible members, it would be carried on the casting vote: 1 for, 1 against.",
  ]
}

test "a recorded vote that only lacks a quorum has no recount" {
  lines = "18:02 Cole, Dale and Elm leave / 18:03 Ash moves / 18:05 Recorded vote: for Ash"
  expect checks(lines) == ["3: Taken without a quorum, with 2 eligible members present."]
}

test "the names follow the result, in the order of the Members and Others lines" {
  expect minutes(declared).ends_with(
    "Carried: 3 for, 1 against.\nFor: Ann Ash, Bo Birch and Cy Cole. Against: Di Dale. Did not vote: Ed Elm.\n"
  )
  expect minutes(all_wrong).ends_with(
    "Carried: 3 for, 1 against, 1 abstaining.\nFor: Cy Cole, Di Dale and Oz Oak. Against: Ann Ash. Abstaining: Bo Birch.\nFlagged. {long_flag}\n"
  )
}

test "a member who stood aside is minuted as they voted" {
  lines = each("18:01 Cole stands aside / {in_a_part}", "{in_a_part} / 18:06 Cole stands aside")
  expect minutes(lines).contains(
    "Carried: 2 for, 1 against.\nFor: Ann Ash and Cy Cole. Against: Bo Birch. Did not vote: Di Dale and Ed Elm.\n"
  )
}

test "outside any item, a vote with no motion has its names, and nobody has stood aside" {
  lines = "18:01 Cole stands aside / 18:02 Item ends / 18:05 Recorded vote: for Ash, Birch, Cole"
  expect minutes(lines).ends_with(
    "Outside any item\n\nVote at 18:05, with no motion. Carried: 3 for, 0 against.\nFor: Ann Ash, Bo Birch and Cy Cole. Did not vote: Di Dale and Ed Elm.\n"
  )
}
