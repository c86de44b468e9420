import ../tests/helpers { paragraphs_of, record_of }

const surnames = "Members: Ash, Birch, Cole, Dale"

test "the paragraph says who was there for which part of an interrupted item" {
  notes = """
    Quorum: 2
    10:00 Present: Ash, Birch
    10:00 Apologies: Dale
    10:00 Item 1: Dues
    10:05 Cole arrives
    10:08 Birch leaves
    10:10 Item 2
    10:15 Birch returns
    10:20 Item 1 resumed
    10:25 Close
    """
  expect record_of(notes, above: surnames).problems.is_empty()
  expect paragraphs_of(notes, above: surnames)[0]
    == [
      "Item 1 (Dues) was considered from 10:00 to 10:10 and from 10:20 to 10:25, for 15 minutes in all.",
      "Present throughout: Ash.",
      "Present for part: Birch (until 10:08 and from 10:20) and Cole (from 10:05).",
      "Apologies: Dale.",
      "Between 2 and 3 members were eligible to vote, and the quorum of 2 was met throughout.",
    ].join(" ")
}

test "standing aside can cost the quorum, and each shortfall leaves out the recess" {
  notes = """
    Quorum: 3
    10:00 Item 1
    10:00 Present: all
    10:02 Ash stands aside: owns the field.
    10:03 Birch declares an interest: walks there
    10:04 Dale leaves
    10:06 Recess
    10:16 Resume
    10:18 Vote: 3 for
    10:18 Close
    """
  expect record_of(notes, above: surnames).problems.is_empty()
  expect paragraphs_of(notes, above: surnames)[0]
    == [
      "Item 1 was considered from 10:00 to 10:06 and from 10:16 to 10:18, for 8 minutes in all.",
      "Present throughout: Birch and Cole. Present for part: Dale (until 10:04).",
      "Ash stood aside (owns the field), remained in the room, and was not counted toward the quorum.",
      "Birch declared an interest (walks there) and did not stand aside.",
      "Between 2 and 3 members were eligible to vote, and the quorum of 3 was not met",
      "from 10:04 to 10:06 and from 10:16 to 10:18.",
      "The vote at 10:18 is flagged. 3 ballots from 2 eligible members present.",
      "Taken without a quorum, with 2 eligible members present.",
    ].join(" ")
}

test "leaving as an item is called, or just for its recess, changes nothing about it" {
  notes = """
    10:00 Present: Ash, Birch
    10:01 Item 1
    10:01 Birch leaves
    10:05 Recess
    10:06 Ash leaves
    10:09 Ash returns
    10:10 Resume
    10:11 Close
    """
  expect record_of(notes, above: surnames).problems.is_empty()
  expect paragraphs_of(notes, above: surnames)[0].ends_with(
    "Present throughout: Ash. Absent: Birch, Cole and Dale. 1 member was eligible to vote. No quorum was given."
  )
}

test "someone who slips out just before the closing vote wasn't there throughout" {
  notes = "10:00 Present: all\n10:00 Item 1\n10:09 Ash leaves\n10:09 Vote: 3 for\n10:09 Close"
  expect record_of(notes, above: surnames).problems.is_empty()
  expect paragraphs_of(notes, above: surnames)[0].contains("Present for part: Ash (until 10:09).")
}

test "an item that's over at once still has its attendance" {
  notes = "10:00 Present: all\n10:00 Item 1"
  expect record_of(notes, above: surnames).problems.is_empty()
  expect paragraphs_of(notes, above: surnames)[0].starts_with(
    "Item 1 was considered at 10:00, for under a minute. Present throughout: Ash, Birch, Cole and Dale."
  )
}
