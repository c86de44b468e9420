// An interest in an item is also an interest in each of its parts, such as 4a or 4.1.
import ../rules/quorum
import ../report/agenda
import ../tests/helpers { listed_for, paragraphs_of, record_of }

test "a member who stood aside for item 4 isn't counted in 4a" {
  lines = [
    "18:00 Present: all / 18:00 Item 4: Planning / 18:01 Cole stands aside: owns it",
    "18:02 Item 4a: The kiosk / 18:03 Ash moves: Paint it. / 18:05 Vote: 4 for / 18:10 Close",
  ].join(" / ")
  expect paragraphs_of(lines)[1].contains(
    "Present throughout: Ann Ash, Bo Birch and Di Dale. Cy Cole stood aside (owns it), remained in the room, and was not counted toward the quorum. 3 members were eligible to vote"
  )
  expect listed_for(lines) == ["6: 4 ballots from 3 eligible members present."]
  expect agenda.items(record_of(lines)).map(item => item.minutes) == [2, 8]
}

test "4.1 and 4(b) are parts of 4, but 40 isn't, and 4.10 is no part of 4.1" {
  lines = [
    "18:00 Present: all / 18:00 Item 1 / 18:01 Cole stands aside for item 4",
    "18:01 Dale stands aside for item 4.1 / 18:02 Item 4(b) / 18:03 Item 4.1 / 18:04 Item 4.10",
    "18:05 Item 40 / 18:10 Close",
  ].join(" / ")
  record = record_of(lines)
  expect agenda.items(record).map(item => quorum.eligible_count(record.meeting, item.called))
    == [4, 3, 2, 3, 4]
  expect listed_for(lines).is_empty()
}

// Whether Cole, who stands aside for the first item, is left out of the second.
fn is_aside_in(item: Str, called: Str) -> Bool {
  lines = "18:00 Present: all / 18:00 Cole stands aside for item {item} / 18:01 Item {called}"
  paragraphs_of(lines)[0].contains("3 members were eligible")
}

test is_aside_in {
  "4", "4A"        => true
  "4", "4a(i)"     => true
  "4", "4[a]"      => true
  "4", "4é"        => true
  "4a", "4a(i)"    => true
  "4(a)", "4(a).1" => true
  "4.1", "4.1b"    => true
  "4a", "4"        => false
  "4a", "4b"       => false
  "4a", "4ab"      => false
  "4(a)", "4(a)i"  => false
  "4", "14"        => false
  "4", "4–b"       => false
}

test "a declared interest reaches a part, where leaving is queried" {
  lines = "18:00 Present: all / 18:00 Cole declares an interest in item 4: owns it / 18:01 Item 4a / 18:02 Cole leaves / 18:10 Close"
  expect paragraphs_of(lines)[0]
    .contains("Cy Cole declared an interest (owns it) and was in the room until 18:02.")
  expect listed_for(lines) == [
    "4: Cy Cole declared an interest in item 4a and leaves during it, but isn’t noted as having stood aside. Did they stand aside?",
  ]
}

test "a member with an interest in both an item and its part has one sentence in each" {
  [whole, part] = paragraphs_of(
    "18:00 Present: all / 18:00 Item 4 / 18:01 Cole declares an interest: lives near / 18:02 Item 4a / 18:03 Cole stands aside: owns it / 18:10 Close"
  ) else panic("expected two items")
  expect whole.contains("Cy Cole declared an interest (lives near) and did not stand aside.")
  expect part.contains("Cy Cole stood aside (lives near; owns it),") and part.count("Cy Cole") == 1
}

test "an item is still never called if only its whole, or a longer number, is" {
  (named, called) = each(("4a", "4"), ("4a", "4b"), ("4", "40"))
  expect listed_for("18:00 Cole stands aside for item {named} / 18:01 Item {called} / 18:10 Close")
    == ["1: Item {named} is never called."]
}
