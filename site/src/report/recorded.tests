// Follows recorded votes from their lines to the checks and the minutes.
import ./helpers { listed_for, minutes_of }

const heading = [
  "Quorum: 3",
  "Members: Ann Ash (Chair), Bo Birch, Cy Cole, Di Dale, Ed Elm",
  "Others: Oz Oak (Clerk)",
  "18:00 Present: all",
  "18:00 Item 4: Planning",
].join("\n")

fn minutes(lines: Str) -> Text { minutes_of("{lines} / 18:10 Close", above: heading) }

fn checks(lines: Str) -> List<Text> { listed_for("{lines} / 18:10 Close", above: heading) }

test "a recorded vote that can't be read decides nothing" {
  sides = each(
    "for Ash, Birch; against Ash",
    "for Ash, Chair",
    "for Ash; for Birch",
    "for Ash, Fox",
    "Ash, Birch",
    "for none",
    "for Ash (by proxy)",
  )
  lines = "18:03 Ash moves: Paint it. / 18:05 Recorded vote: {sides}"
  expect minutes(lines).ends_with("Paint it.\nNot decided.\n")
  expect checks(lines).size == 2 and checks(lines)[0].starts_with("2: ")
  expect checks(lines)[1] == "1: This is never voted on or withdrawn."
}

test "a recorded vote needs nobody for it" {
  lines = "18:03 Ash moves: Paint it. / 18:05 Recorded vote: against Ash (Chair), Birch"
  expect minutes(lines).contains("Paint it.\nLost: 0 for, 2 against.\n")
  expect checks(lines).is_empty()
}

test "a recorded vote is queried as its count would be" {
  (before, sides, count) = each(
    ("18:01 Cole stands aside / 18:02 Item ends", "for Ash, Birch, Cole", "3 for"),
    ("18:01 Ash moves / 18:02 Recess", "for Ash; casting vote for", "1 for, casting vote for"),
  )
  listed = checks("{before} / 18:05 Recorded vote: {sides}")
  expect listed.size == 2 and listed == checks("{before} / 18:05 Vote: {count}")
}
