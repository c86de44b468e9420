// Mr, Mrs and Ms tell people apart. Other titles are ignored.
import ../tests/helpers { listed_for, paragraphs_of }

const heading = "Quorum: 3\nMembers: Ann Ash, Bo Birch, Mr Jo Fox"

const flag = "5: 3 ballots from 2 eligible members present. Taken without a quorum, with 2 eligible members present."

fn arrival_of(name: Str) -> Text {
  "18:00 Present: Ash, Birch / 18:00 Item 1 / 18:01 {name} arrives / 18:03 Ash moves: Paint it. / 18:05 Vote: 3 for / 18:10 Close"
}

test "Mrs Fox's arrival doesn't bring in Mr Fox" {
  expect listed_for(arrival_of("Mrs Fox"), above: heading)
    == [flag, "3: “Mrs Fox” isn’t on the Members or Others line."]
}

test "if Mrs Fox is listed too, the line is hers" {
  above = "{heading}\nOthers: Mrs Al Fox"
  expect listed_for(arrival_of("Mrs Fox"), above: above) == [flag]
  expect paragraphs_of(arrival_of("Mrs Fox"), above: above)[0].contains("Absent: Mr Jo Fox.")
}

test "Cllr Fox is Mr Fox" {
  expect listed_for(arrival_of("Cllr Fox"), above: heading).is_empty()
  expect paragraphs_of(arrival_of("Cllr Fox"), above: heading)[0].contains("Mr Jo Fox (from 18:01)")
}
