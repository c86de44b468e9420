// The list of things to check as a whole. A query that belongs to one rule is tested with that
// rule.
import ./helpers { checks_of, listed_for, sitting }

// The start of a meeting that's in order.
const start =
  "Quorum: 1\nMembers: Ash, Birch, Cole\nOthers: Dale\n10:00 Present: Ash, Birch\n10:00 Item 1"

test "a meeting that's in order has nothing to check" {
  lines = "10:01 Dale: report / 10:02 Ash moves / 10:03 Birch seconds / 10:04 Vote: 1-1"
  expect listed_for("{lines} / 11:00 Close", above: start).is_empty()
  expect listed_for("", above: "").is_empty()
}

test "each slip of the pen is queried" {
  (lines, why) = each(
    ("10:01 Ash arrives", "1: Ash is already present. Was a departure missed?"),
    ("10:01 Cole leaves", "1: Cole isn’t noted as present. Was an arrival missed?"),
    ("10:01 Cole: hello", "1: Cole isn’t noted as present. Was an arrival missed?"),
    (
      "10:01 Ash moves / 10:01 Dale seconds / 10:02 Withdrawn",
      "2: Dale isn’t a member, so can’t move or second.",
    ),
    (
      "10:01 Ash: hello / 10:02 Ash stands aside",
      "1: Ash takes part in an item that they stood aside for.",
    ),
    ("10:01 Ash stands aside for item 9", "1: Item 9 is never called."),
    (
      "10:01 Item ends / 10:02 Ash stands aside",
      "2: No item is under way. Name one, as in “stands aside for item 5”.",
    ),
    (
      "10:01 Ash stands aside / 10:01 Item 2",
      "1: This is taken to be about item 1. If it isn’t, name the item before the colon.",
    ),
    (
      "10:01 Ash declares an interest: will stand aside",
      "1: This doesn’t make anyone stand aside. For that, write “stands aside” before the colon.",
    ),
    (
      "10:01 Recess / 10:09 Ash: hello",
      "2: The meeting is still in recess. Was a “Resume” line missed?",
    ),
    (
      "10:01 Item ends / 10:02 Vote: agreed",
      "2: This is outside any item, so nobody is taken to have stood aside.",
    ),
    ("10:01 Item 2 deferred", "1: Item 2 isn’t under way, so this ends nothing."),
    ("10:01 Ash amends / 10:02 Vote: lost", "1: There’s no motion for this to amend."),
    (
      "10:01 Ash stands aside: for item 2",
      "1: This is taken to be about item 1. If it isn’t, name the item before the colon.",
    ),
    (
      "10:01 Ash: Stands aside as a trustee",
      "1: This doesn’t make anyone stand aside. For that, write “stands aside” before the colon.",
    ),
    ("10:01 Resume", "1: There’s no recess to end. Was a “Recess” line missed?"),
    ("10:01 Ash moves", "1: This is never voted on or withdrawn."),
    ("10:01 Vote: 2-0", "1: No motion is before the meeting."),
  )
  expect listed_for("{lines} / 11:00 Close", above: start) == [why]
}

test "a line's queries keep their order" {
  lines = [
    "18:00 Item 1 / 18:01 Dale leaves / 18:02 Recess",
    "18:03 Dale: Left early, and will stand aside. / 18:05 Resume",
  ].join(" / ")
  expect checks_of(sitting(lines)).all(check => check.kind.label == "Query")
  expect listed_for(sitting(lines)) == [
    "5: Di Dale isn’t noted as present. Was an arrival missed?",
    "5: This doesn’t make anyone stand aside. For that, write “stands aside” before the colon.",
    "5: This is taken as a speech that begins “Left”. If someone came or went, write “arrives” or “leaves” before the colon.",
    "5: The meeting is still in recess. Was a “Resume” line missed?",
  ]
}

test "a vote with too many ballots is flagged wherever it falls, and comes first" {
  before = each("10:01 Ash moves", "10:01 Recess", "10:01 Close", "10:01 gibberish")
  expect listed_for("{before} / 10:02 Vote: 2-0-1 / 11:00 Close", above: start)[0]
    == "2: 3 ballots from 2 eligible members present."
}

test "what the notes leave out is pointed out" {
  expect checks_of("10:00 Item 1", above: "").map(check => check.kind)
    == [:missing, :missing, :missing]
}
