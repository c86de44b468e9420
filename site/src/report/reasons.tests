// An interest's reason, after the colon, is never acted on. If it speaks of leaving, it's queried.
import ./helpers { listed_for, paragraphs_of }

const query = "3: This takes nobody out of the room. For that, “and leaves” goes before the colon."

fn meeting_with(line: Str) -> Text {
  "18:00 Present: all / 18:00 Item 1 / 18:02 {line} / 18:10 Close"
}

test "a departure after the colon is queried, and the member is still counted" {
  lines = meeting_with(
    "Cole declares an interest: owns the kiosk. Leaves the room. / 18:03 Ash moves: Paint it. / 18:05 Vote: 4 for"
  )
  expect listed_for(lines) == [query]
  expect paragraphs_of(lines)[0]
    == [
      "Item 1 was considered from 18:00 to 18:10, for 10 minutes.",
      "Present throughout: Ann Ash, Bo Birch, Cy Cole and Di Dale.",
      "Cy Cole declared an interest (owns the kiosk. Leaves the room) and did not stand aside.",
      "4 members were eligible to vote, and the quorum of 3 was met throughout.",
    ].join(" ")
}

test "a line that stands aside is queried too, once however many it names" {
  line = each(
    "Cole stands aside: owns the kiosk, and leaves the room",
    "Cole and Dale stand aside: trustees, and withdrew",
  )
  expect listed_for(meeting_with(line)) == [query]
}

test "a line that does leave, a longer word, and words that aren't a reason are not queried" {
  line = each(
    "Cole stands aside and leaves: his aunt left it to him",
    "Cole declares an interest: lives at Leftwich",
    "Cole: That leaves £20.",
  )
  expect listed_for(meeting_with(line)).is_empty()
}
