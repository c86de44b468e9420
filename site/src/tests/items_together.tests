// Items that are taken together have one entry, with one debate and one vote.
import ./helpers {
  entries_in, item_refusal, listed_for, minutes_of, paragraphs_of, range_refusal, record_of,
  sitting,
}

const everyone = "Present throughout: Ann Ash, Bo Birch, Cy Cole and Di Dale. 4 members were eligible to vote, and the quorum of 3 was met throughout."

test "they have one heading, one paragraph and one vote" {
  lines = sitting(
    "18:00 Items 5 and 6: The mill / 18:02 Ash moves: Approve both. / 18:05 Vote: 3 for, 1 against"
  )
  expect minutes_of(lines) == """
    Items 5 and 6: The mill

    Items 5 and 6 (The mill) were considered together from 18:00 to 18:30, for 30 minutes. {everyone}

    Motion by Ann Ash: Approve both.
    Carried: 3 for, 1 against.

    """
  expect listed_for(lines).is_empty()
}

test "the same numbers in another order continue the entry, and its motion waits for it" {
  lines = [
    "18:00 Items 5 and 6: The mill / 18:02 Ash moves: Approve both. / 18:04 Recess / 18:06 Resume",
    "18:10 Item 7 / 18:20 Items 6 and 5 {each("resumed", "resume", "continued", "")}",
    "18:25 Vote: 4 for",
  ].join(" / ")
  expect minutes_of(sitting(lines)) == """
    Items 5 and 6: The mill

    Items 5 and 6 (The mill) were considered together from 18:00 to 18:04, from 18:06 to 18:10 and from 18:20 to 18:30, for 18 minutes in all. {everyone}

    Motion by Ann Ash: Approve both.
    Carried: 4 for, 0 against.

    Item 7

    Item 7 was considered from 18:10 to 18:20, for 10 minutes. {everyone}

    """
  expect listed_for(sitting(lines)).is_empty()
}

test "an entry keeps the order and the title that it was first given" {
  expect entries_in(
    "18:00 Items 9, 10 and 2 / 18:10 Items 2, 9 and 10: Dues / 18:20 Items 10 & 2 & 9"
  ) == ["Items 9, 10 and 2: Dues = 30"]
}

test "an item that's called alone, or with other numbers, gets another entry" {
  lines =
    "18:00 Item 5: The wheel / 18:04 Items 5 and 6 / 18:10 Items 5, 6 and 7a / 18:18 Item 5 resumed"
  expect entries_in(lines)
    == ["Item 5: The wheel = 16", "Items 5 and 6 = 6", "Items 5, 6 and 7a = 8"]
  expect listed_for(sitting(lines)).is_empty()
}

const form = "Write items that are taken together as “Items 5 and 6: Their title”."
const too_few = "“Items” needs two numbers or more, as in “Items 5 and 6”. For one, write “Item 5”."

fn no_number(typed: Str) -> Text { "“{typed}” isn’t an item’s number. {form}" }

test "a list that can't be read says why, and calls or ends nothing" {
  (line, why) = each(
    ("Items 5", Text(too_few)),
    ("Items 4 end", Text(too_few)),
    ("Items end", Text(too_few)),
    ("Items: The mill", Text(too_few)),
    ("Items five and six: The mill", Text(too_few)),
    ("Items 5 and 5", Text("Item 5 is given twice.")),
    ("Items 5a, 6 and 5A", Text("Item 5a is given twice.")),
    ("Items 5 to 7", range_refusal("5 to 7")),
    ("Items 5-7: The mill", range_refusal("5-7")),
    ("Items 5 – 7 and 9", range_refusal("5 – 7")),
    ("Items 3 and 5–7 end", range_refusal("5–7")),
    ("Items 5a-c and 6", range_refusal("5a-c")),
    ("Items 5..7, 9", range_refusal("5..7")),
    ("Items 5 and the mill", no_number("the mill")),
    ("Items 5 and 6 The mill", no_number("6 the mill")),
    ("Items 5 and 6 - The mill", no_number("6 - the mill")),
    ("Items 5. and 6", no_number("5.")),
    ("Items 5 and 6(resumed)", no_number("6(resumed)")),
    ("Items 5 and 6(end)", no_number("6(end)")),
    ("Items 5, 6 and", Text("The list has to end with a number. {form}")),
    ("Items 5 and 6, resumed", Text("The list has to end with a number. {form}")),
    ("Items 5 and 6: end", Text("Leave out the colon, as in “Items 5 and 6 end”.")),
    ("Item 5 and 6", Text("{item_refusal} {form}")),
  )
  lines = "18:00 Item 4 / 18:10 {line}"
  expect listed_for(sitting(lines)) == ["3: {why}"] and entries_in(lines) == ["Item 4 = 30"]
}

test "a number may have its own punctuation, and the list is written as a list of names is" {
  (line, heading) = each(
    ("ITEMS 4.1,4(B); 4-b & 4-appendix.", "Items 4.1, 4(b), 4-b and 4-appendix"),
    (
      "Items 27/0123/FUL, 7, and 7a: Deferred payments",
      "Items 27/0123/ful, 7 and 7a: Deferred payments",
    ),
  )
  expect entries_in("18:00 {line}") == ["{heading} = 30"]
}

test "a line that takes no items together is read as it would be without them" {
  expect entries_in("18:00 Item 5/6 / 18:10 Item 5-7 / 18:15 Item 5-7 end / 18:20 Items 5,6")
    == ["Item 5/6 = 10", "Item 5-7 = 10", "Items 5 and 6 = 10"]

  above = "Quorum: 1\nMembers: Ann Ash\nOthers: Jo Fox (Items Officer)"
  lines = "18:00 Items Officer arrives / 18:01 Items Officer: Hello."
  expect record_of(lines, above: above).meeting.notes.map(note => note.event)
    == [:arrives(1), :speaks(1)]
}

test "a member who stood aside for one of them isn't counted while they're taken" {
  lines = sitting(
    [
      "18:00 Cole stands aside for item 5: owns the mill / 18:00 Items 6 and {each("5", "5a")}",
      "18:02 Ash moves: Approve both. / 18:05 Vote: 4 for / 18:20 Item 6",
    ].join(" / ")
  )
  [together, alone] = paragraphs_of(lines) else panic("expected two entries")
  expect together.contains(
    "Present throughout: Ann Ash, Bo Birch and Di Dale. Cy Cole stood aside (owns the mill), remained in the room, and was not counted toward the quorum. 3 members were eligible to vote"
  )
  expect alone.ends_with(everyone)
  expect listed_for(lines) == ["5: 4 ballots from 3 eligible members present."]
}

test "an interest that names no item is in each of them, wherever else it's called" {
  lines = sitting(
    [
      "18:00 Item 5 / 18:05 Items 5 and 6 / 18:06 Cole stands aside: owns it",
      "18:07 Dale declares an interest: lives near / 18:10 Items 6a and 7 / 18:20 Item 7",
    ].join(" / ")
  )
  sentences = "Cy Cole stood aside (owns it), remained in the room, and was not counted toward the quorum. Di Dale declared an interest (lives near) and did not stand aside. 3 members were"
  expect paragraphs_of(lines).map(text => text.contains(sentences)) == [true, true, true, false]
  expect listed_for(lines).is_empty()
}

test "a member with an interest in several of them has one sentence" {
  lines = "18:00 Items 5 and 6 / 18:01 Cole declares an interest in item 6: lives near / 18:02 Cole stands aside for items 5 and 6: owns it"
  text = paragraphs_of(sitting(lines))[0]
  expect text.contains("Cy Cole stood aside (lives near; owns it),") and text.count("Cy Cole") == 1
}

test "each query names them in the order that they were first given" {
  lines = [
    "18:00 Present: all / 18:00 Items 6 and 5: The mill / 18:05 Items 5 and 6: The weir",
    "18:06 Cole declares an interest: for item 5 / 18:07 Cole leaves",
  ].join(" / ")
  expect listed_for(lines) == [
    "Items 6 and 5 are timed only as far as the last note. End with a “Close” line.",
    "3: Items 6 and 5 are already “The mill”, so this is taken as more of them. Are the numbers right?",
    "4: This is taken to be about items 6 and 5. If it isn’t, name the item before the colon.",
    "5: Cy Cole declared an interest in items 6 and 5 and leaves during them, but isn’t noted as having stood aside. Did they stand aside?",
  ]
}

test "an item is called if it's taken with others, and its interests are queried if it isn't" {
  lines = "18:00 Cole stands aside for items 4, 6 and 7 / 18:00 Items 4a and 6"
  expect listed_for(sitting(lines)) == ["2: Item 7 is never called."]
}
