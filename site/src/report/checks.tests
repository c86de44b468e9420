import ../reading/record { read_record }

fn checks_of(text: Str) -> List<Check> {
  record = read_record(text)
  all_checks(record, motions.questions(record.meeting))
}

// The lines go in the middle of a meeting that's otherwise in order.
fn reasons_for(lines: Str) -> List<Text> {
  start =
    "Quorum: 1\nMembers: Ash, Birch, Cole\nOthers: Dale\n10:00 Present: Ash, Birch\n10:00 Item 1"
  checks_of("{start}\n{lines}\n11:00 Close").map(check => check.why)
}

test "a meeting that's in order has nothing to check" {
  expect reasons_for("10:01 Dale: report\n10:02 Ash moves\n10:03 Birch seconds\n10:04 Vote: 1-1")
    .is_empty()
  expect checks_of("").is_empty()
}

test "each slip of the pen is queried" {
  (lines, why) = each(
    ("10:01 Ash arrives", "Ash is already present. Was a departure missed?"),
    ("10:01 Cole leaves", "Cole isn’t noted as present. Was an arrival missed?"),
    ("10:01 Cole: hello", "Cole isn’t noted as present. Was an arrival missed?"),
    (
      "10:01 Ash moves\n10:01 Dale seconds\n10:02 Withdrawn",
      "Dale isn’t a member, so can’t move or second.",
    ),
    (
      "10:01 Ash: hello\n10:02 Ash stands aside",
      "Ash takes part in an item that they stood aside for.",
    ),
    ("10:01 Ash stands aside for item 9", "Item 9 is never called."),
    (
      "10:01 Item ends\n10:02 Ash stands aside",
      "No item is under way. Name one, as in “stands aside for item 5”.",
    ),
    (
      "10:01 Ash stands aside\n10:01 Item 2",
      "This is taken to be about item 1. If it isn’t, name the item before the colon.",
    ),
    (
      "10:01 Ash declares an interest: will stand aside",
      "This doesn’t make anyone stand aside. For that, write “stands aside” before the colon.",
    ),
    (
      "10:01 Recess\n10:09 Ash: hello",
      "The meeting is still in recess. Was a “Resume” line missed?",
    ),
    (
      "10:01 Item ends\n10:02 Vote: agreed",
      "This is outside any item, so nobody is taken to have stood aside.",
    ),
    ("10:01 Item 2 deferred", "Item 2 isn’t under way, so this ends nothing."),
    ("10:01 Ash amends\n10:02 Vote: lost", "There’s no motion for this to amend."),
    (
      "10:01 Ash stands aside: for item 2",
      "This is taken to be about item 1. If it isn’t, name the item before the colon.",
    ),
    (
      "10:01 Ash: Stands aside as a trustee",
      "This doesn’t make anyone stand aside. For that, write “stands aside” before the colon.",
    ),
    ("10:01 Resume", "There’s no recess to end. Was a “Recess” line missed?"),
    ("10:01 Ash moves", "This is never voted on or withdrawn."),
    ("10:01 Vote: 2-0", "No motion is before the meeting."),
  )
  expect reasons_for(lines) == [why]
}

test "a vote with too many ballots is flagged wherever it falls, and comes first" {
  before = each("10:01 Ash moves", "10:01 Recess", "10:01 Close", "10:01 gibberish")
  expect reasons_for("{before}\n10:02 Vote: 2-0-1")[0]
    == "3 ballots from 2 eligible members present."
}

test "what the notes leave out is pointed out" {
  expect checks_of("10:00 Item 1").map(check => check.kind) == [:missing, :missing, :missing]
}
