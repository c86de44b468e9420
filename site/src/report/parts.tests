// An interest in an item is also an interest in each of its parts, such as 4a or 4.1.
import ../rules/quorum
import ./agenda
import ./helpers { listed_for, paragraphs_of, record_of }

test "a member who stood aside for item 4 isn't counted in 4a" {
  lines = [
    "18:00 Present: all / 18:00 Item 4: Planning / 18:01 Cole stands aside: owns it",
    "18:02 Item 4a: The kiosk / 18:03 Ash moves: Paint it. / 18:05 Vote: 4 for / 18:10 Close",
  ].join(" / ")
  expect paragraphs_of(lines)[1].contains(
    "Present throughout: Ann Ash, Bo Birch and Di Dale. Cy Cole stood aside (owns it), remained in the room, and was not counted toward the quorum. 3 members were eligible to vote"
  )
  expect listed_for(lines) == ["6: 4 ballots from 3 eligible members present."]
  expect agenda.items(record_of(lines).meeting).map(item => item.minutes) == [2, 8]
}

test "4.1 and 4(b) are parts of 4, but 40 isn't, and 4.10 is no part of 4.1" {
  lines = [
    "18:00 Present: all / 18:00 Item 1 / 18:01 Cole stands aside for item 4",
    "18:01 Dale stands aside for item 4.1 / 18:02 Item 4(b) / 18:03 Item 4.1 / 18:04 Item 4.10",
    "18:05 Item 40 / 18:10 Close",
  ].join(" / ")
  meeting = record_of(lines).meeting
  expect agenda.items(meeting).map(item => quorum.eligible_count(meeting, item.called))
    == [4, 3, 2, 3, 4]
  expect listed_for(lines).is_empty()
}
