// Declaring an interest and standing aside: with a departure, in the minutes, and in an item's
// parts.
import ../report/agenda
import ../rules/clock { time_text }
import ../rules/quorum
import ./helpers { listed_for, paragraphs_of, record_of }

fn walking_out(lines: Str) -> Text {
  [
    "18:00 Present: all / 18:00 Item 1",
    lines,
    "18:03 Ash moves: Paint it. / 18:04 Cole returns / 18:05 Vote: 4 for / 18:10 Close",
  ].join(" / ")
}

fn query(line: Int) -> Text {
  "{line}: Cy Cole declared an interest in item 1 and leaves during it, but isn’t noted as having stood aside. Did they stand aside?"
}

test "declaring an interest and leaving on one line is standing aside" {
  lines = walking_out("18:02 Cole declares an interest and leaves: owns it")
  expect paragraphs_of(lines)[0].contains(
    "Cy Cole stood aside (owns it), was in the room until 18:02 and from 18:04, and was not counted toward the quorum."
  )
  expect listed_for(lines) == ["6: 4 ballots from 3 eligible members present."]
}

test "on separate lines it stays a declaration, and the leaving is queried" {
  lines = walking_out("18:02 Cole declares an interest: owns it / 18:02 Cole leaves")
  expect paragraphs_of(lines)[0]
    == [
      "Item 1 was considered from 18:00 to 18:10, for 10 minutes.",
      "Present throughout: Ann Ash, Bo Birch and Di Dale.",
      "Present for part: Cy Cole (until 18:02 and from 18:04).",
      "Cy Cole declared an interest (owns it) and was in the room until 18:02 and from 18:04.",
      "Between 3 and 4 members were eligible to vote, and the quorum of 3 was met throughout.",
    ].join(" ")
  expect listed_for(lines) == [query(4)]
}

test "a member who only declared and went out still counts once they're back" {
  lines = walking_out("18:02 Cole declares an interest / 18:02 Cole leaves")
  expect paragraphs_of(lines)[0]
    .contains("Cy Cole declared an interest and was in the room until 18:02 and from 18:04.")
  expect listed_for(lines) == [query(4)]
}

const declared_at_the_start = [
  "18:00 Present: all / 18:00 Item 1 / 18:02 Cole declares an interest in item 2: owns it",
  "18:06 Cole leaves / 18:06 Item 2 / 18:07 Ash moves: Paint it. / 18:08 Vote: 3 for / 18:10 Close",
].join(" / ")

test "a member who declared, and went out before the item, was out of the room" {
  expect paragraphs_of(declared_at_the_start)[1].contains(
    "Absent: Cy Cole. Cy Cole declared an interest (owns it) and was out of the room. 3 members were eligible to vote"
  )
  expect listed_for(declared_at_the_start).is_empty()
}

test "a member who declared, and came back after the vote, was in the room from then" {
  lines = declared_at_the_start.replace("18:10 Close", "18:09 Cole returns / 18:10 Close")
  expect paragraphs_of(lines)[1].contains(
    "Present for part: Cy Cole (from 18:09). Cy Cole declared an interest (owns it) and was in the room from 18:09. Between 3 and 4 members were eligible to vote"
  )
  expect listed_for(lines).is_empty()
}

test "a member who declared and stayed did not stand aside, and nor did someone who isn't a member" {
  name = each("Cy Cole", "Ed Elm")
  lines = declared_at_the_start.replace("18:06 Cole leaves / ", "").replace("Cole", name)
  expect paragraphs_of(lines)[1]
    .contains("{name} declared an interest (owns it) and did not stand aside.")
}

fn listed_in_two_items(lines: Str) -> List<Text> {
  listed_for(
    "18:00 Present: all / 18:00 Item 2 / 18:01 {lines.replace(" / ", " / 18:02 ")} / 18:10 Close"
  )
}

test "leaving is queried whenever it's during an item that the member has declared an interest in" {
  lines = each(
    "Cole declares an interest in item 1 / Item 1 / Note: Rain / Cole leaves",
    "Item 1 / Cole declares an interest / Recess / Cole and Dale leave",
    "Item 1 / Cole declares an interest / Ash stands aside / Cole leaves",
    "Item 1 / Cole declares an interest / Note: Rain / Cole stands aside for item 2 and leaves",
  )
  expect listed_in_two_items(lines) == [query(6)]
}

test "no other leaving is queried for an interest" {
  lines = each(
    "Item 1 / Cole leaves / Cole declares an interest",
    "Item 1 / Ash declares an interest / Cole leaves",
    "Item 1 / Elm declares an interest / Elm leaves",
    "Cole declares an interest / Item 1 / Cole leaves",
    "Cole declares an interest / Item ends / Cole leaves",
    "Item 1 / Cole declares an interest / Cole stands aside / Cole leaves",
    "Item 1 / Cole declares an interest / Cole leaves / Cole stands aside",
  )
  expect listed_in_two_items(lines).is_empty()
}

test "a member with an interest who is taken out by a roll call gets only the roll call's query" {
  expect listed_in_two_items("Cole declares an interest / Present: all except Cole")
    == ["4: Cy Cole was present, but isn’t in this roll call. Was a departure missed?"]
}

table Deed     | wording: Str {
  declares     | "declares an interest"
  declared     | "declared an interest"
  leaves       | "leaves"
  left         | "left the room"
  stands_aside | "stands aside"
  returns      | "returns"
  finishes     | "finishes"
}

type Deeds = List<Deed> where 1 <= it.size <= 4

test "whatever else a line says, the minutes tell who stood aside from who only declared" (
  deeds: Deeds,
) {
  (names, people) = each(("Cole", 1), ("Cole and Dale", 2))
  (named, is_meant) =
    each(("", [true, false]), (" in item 2", [false, true]), (" for items 1 and 2", [true, true]))
  clauses = [deeds[0].wording + named] + deeds[1..].map(deed => Text(deed.wording))
  paragraphs = paragraphs_of(
    "18:00 Present: all / 18:00 Item 1 / 18:02 {names} {clauses.join(" and ")} / 18:05 Item 2"
  )

  has_declared = deeds.any(deed => deed is :declares | :declared)
  has_left = deeds.any(deed => deed is :leaves | :left)
  is_aside = deeds.has(:stands_aside) or (has_declared and has_left)
  for position in 0..2 {
    concerned = if is_meant[position] { people } else { 0 }
    expect paragraphs[position].count("stood aside") == if is_aside { concerned } else { 0 }
    expect paragraphs[position].count("did not stand aside")
      == if has_declared and not is_aside { concerned } else { 0 }
  }
}

table Happening | wording: Str {
  item_one      | "Item 1"
  item_two      | "Item 2"
  recess        | "Recess"
  resume        | "Resume"
  vote          | "Vote: agreed"
  leave         | "Cole and Elm leave"
  arrive        | "Cole and Elm arrive"
  everyone      | "Present: all"
  left_out      | "Present: all except Cole"
  apologies     | "Apologies: Cole"
}

fn followed_by(interest: Str, steps: [(Happening, Bool)]) -> Text {
  var lines = "18:00 Present: all / 18:00 {interest}", now = 18 * 60
  for (happening, is_a_minute_later) in steps {
    if is_a_minute_later { now += 1 }
    lines.add(" / {time_text(now)} {happening.wording}")
  }

  lines
}

// What a paragraph's own lists of who was there allow it to say of Cole.
fn as_listed(paragraph: Str) -> Text {
  listing = paragraph.split_text(". ").list().first_where(sentence => sentence.contains("Cy Cole"))
  (label, some(names)) = (listing else panic("no Cole")).cut(':') else panic("Cole isn't listed")
  match label {
    "Present throughout" => "did not stand aside"
    "Present for part" => "was in the room {(names.cut_text("Cy Cole (").1 else "").cut(')').0}"
    "Absent" | "Apologies" => "was out of the room"
    else => panic("not a list of members")
  }
}

test "whatever happens, what's said of a member who only declared agrees with the lists" (
  steps: List<(Happening, Bool)>,
) {
  lines = followed_by("Cole and Elm declare an interest in items 1 and 2", steps)
  for paragraph in paragraphs_of(lines) {
    expect paragraph.contains("Cy Cole declared an interest and {as_listed(paragraph)}.")
    expect paragraph.count("Cy Cole") == 2
    expect paragraph.contains("Ed Elm declared an interest and did not stand aside.")
  }
}

test "an officer who spoke and then stood aside isn't said to have been out of the room" {
  lines = "18:00 Present: all / 18:00 Item 1 / 18:00 Elm: The report. / 18:05 Elm declares an interest and leaves: owns it / 18:10 Close"
  expect paragraphs_of(lines)[0]
    .contains("Ed Elm stood aside (owns it) and was not counted toward the quorum.")
}

test "no paragraph depends on whether an officer's comings and goings were noted" (
  steps: List<(Happening, Bool)>,
) {
  deed = each("declares an interest", "stands aside", "declares an interest and leaves")
  lines = followed_by("Elm {deed} for items 1 and 2", steps)
  expect paragraphs_of(lines) == paragraphs_of(lines.replace("Cole and Elm", "Cole"))
}

test "a member who stood aside for item 4 isn't counted in 4a" {
  lines = [
    "18:00 Present: all / 18:00 Item 4: Planning / 18:01 Cole stands aside: owns it",
    "18:02 Item 4a: The kiosk / 18:03 Ash moves: Paint it. / 18:05 Vote: 4 for / 18:10 Close",
  ].join(" / ")
  expect paragraphs_of(lines)[1].contains(
    "Present throughout: Ann Ash, Bo Birch and Di Dale. Cy Cole stood aside (owns it), remained in the room, and was not counted toward the quorum. 3 members were eligible to vote"
  )
  expect listed_for(lines) == ["6: 4 ballots from 3 eligible members present."]
  expect agenda.items(record_of(lines)).map(item => item.minutes) == [2, 8]
}

test "4.1 and 4(b) are parts of 4, but 40 isn't, and 4.10 is no part of 4.1" {
  lines = [
    "18:00 Present: all / 18:00 Item 1 / 18:01 Cole stands aside for item 4",
    "18:01 Dale stands aside for item 4.1 / 18:02 Item 4(b) / 18:03 Item 4.1 / 18:04 Item 4.10",
    "18:05 Item 40 / 18:10 Close",
  ].join(" / ")
  record = record_of(lines)
  expect agenda.items(record).map(item => quorum.eligible_count(record.meeting, item.called))
    == [4, 3, 2, 3, 4]
  expect listed_for(lines).is_empty()
}

// Whether Cole, who stands aside for the first item, is left out of the second.
fn is_aside_in(item: Str, called: Str) -> Bool {
  lines = "18:00 Present: all / 18:00 Cole stands aside for item {item} / 18:01 Item {called}"
  paragraphs_of(lines)[0].contains("3 members were eligible")
}

test is_aside_in {
  "4", "4A"        => true
  "4", "4a(i)"     => true
  "4", "4[a]"      => true
  "4", "4é"        => true
  "4a", "4a(i)"    => true
  "4(a)", "4(a).1" => true
  "4.1", "4.1b"    => true
  "4a", "4"        => false
  "4a", "4b"       => false
  "4a", "4ab"      => false
  "4(a)", "4(a)i"  => false
  "4", "14"        => false
  "4", "4–b"       => false
}

test "a declared interest reaches a part, where leaving is queried" {
  lines = "18:00 Present: all / 18:00 Cole declares an interest in item 4: owns it / 18:01 Item 4a / 18:02 Cole leaves / 18:10 Close"
  expect paragraphs_of(lines)[0]
    .contains("Cy Cole declared an interest (owns it) and was in the room until 18:02.")
  expect listed_for(lines) == [
    "4: Cy Cole declared an interest in item 4a and leaves during it, but isn’t noted as having stood aside. Did they stand aside?",
  ]
}

test "a member with an interest in both an item and its part has one sentence in each" {
  [whole, part] = paragraphs_of(
    "18:00 Present: all / 18:00 Item 4 / 18:01 Cole declares an interest: lives near / 18:02 Item 4a / 18:03 Cole stands aside: owns it / 18:10 Close"
  ) else panic("expected two items")
  expect whole.contains("Cy Cole declared an interest (lives near) and did not stand aside.")
  expect part.contains("Cy Cole stood aside (lives near; owns it),") and part.count("Cy Cole") == 1
}

test "an item is still never called if only its whole, or a longer number, is" {
  (named, called) = each(("4a", "4"), ("4a", "4b"), ("4", "40"))
  expect listed_for("18:00 Cole stands aside for item {named} / 18:01 Item {called} / 18:10 Close")
    == ["1: Item {named} is never called."]
}
