// An oddly typed number mustn't make a new item, in which a member who stood aside would count.
import ./helpers { entries_in, item_refusal, listed_for, paragraphs_of, range_refusal, sitting }
import ./models/by_hand { joined }

test "a character that can't be seen doesn't make another item 5" {
  lines = [
    "18:00 Item 5 / 18:01 Cole stands aside / 18:04 Item 6",
    "18:05 Item 5{each("\u{200b}", "\u{200e}")} / 18:06 Ash moves: Approve. / 18:07 Vote: 4 for",
  ].join(" / ")
  expect entries_in(lines) == ["Item 5 = 29", "Item 6 = 1"]
  expect listed_for(sitting(lines)) == ["7: 4 ballots from 3 eligible members present."]
}

fn odd(typed: Str) -> Text {
  "“{typed}” isn’t an item’s number, which may hold only letters, digits, paired brackets, slashes, dashes and single stops. Write items that are taken together as “Items 5 and 6: Their title”."
}

test "an odd number or a range makes its line unreadable, and the message says why" {
  (line, why) = each(
    ("Item 5&6", odd("5&6")),
    ("Item 5,6", odd("5,6")),
    ("Item 5+6", odd("5+6")),
    ("Item 5*", odd("5*")),
    ("Item 5)", odd("5)")),
    ("Item 4) resumed", odd("4)")),
    ("Items 5...7 and 9", range_refusal("5...7")),
    ("Items 5\u{2010}7 and 9", range_refusal("5\u{2010}7")),
    ("Items 5\u{2212}7 and 9", range_refusal("5\u{2212}7")),
    ("Items 5--7 and 9", range_refusal("5--7")),
    ("Cole stands aside for items 5-7", range_refusal("5-7")),
    ("Cole stands aside for item 5&6", odd("5&6")),
  )
  lines = "18:00 Item 4 / 18:10 {line}"
  expect listed_for(sitting(lines)) == ["3: {why}"] and entries_in(lines) == ["Item 4 = 30"]
}

test "a number may have stops, brackets, dashes and slashes" {
  item = each("Item 4.1(a)", "Item 5-a", "Item 27/014")
  lines = "18:00 Item 4 / 18:10 {item}"
  expect entries_in(lines) == ["Item 4 = 10", "{item} = 20"]
  expect listed_for(sitting(lines)).is_empty()
}

test "a number may have “end” in it if it's called alone, but never “ends” or “ended”" {
  lines = "18:00 Item 4 / 18:10 Item 6(end)"
  expect entries_in(lines) == ["Item 4 = 10", "Item 6(end) = 20"]
  expect listed_for(sitting(lines)).is_empty()

  (line, why) = each(
    ("Item 6(ends)", item_refusal),
    ("Item 6(amended)", item_refusal),
    (
      "Items 5 and 6(amended)",
      "“6(amended)” isn’t an item’s number. Write items that are taken together as “Items 5 and 6: Their title”.",
    ),
  )
  refused = "18:00 Item 4 / 18:10 {line}"
  expect listed_for(sitting(refused)) == ["3: {why}"] and entries_in(refused) == ["Item 4 = 30"]
}

fn joined_query(line: Int, asides: Str, called: Str) -> Text {
  "{line}: {asides}, but not for {called}. A slash or a dash doesn’t take items together. Is the number right?"
}

test "a number with a slash or a dash is queried if a member stood aside for one side of it" {
  item = each("Item 5/6", "Item 5-6", "Item 4/5", "Items 5/6 and 7")
  called = "18:00 Item 5 / 18:01 Cole stands aside / 18:05 {item}"
  debate = "18:06 Ash moves: Approve. / 18:07 Vote: 4 for"
  expect entries_in("{called} / {debate}") == ["Item 5 = 5", "{item} = 25"]
  expect paragraphs_of(sitting("{called} / {debate}"))[1].contains("4 members were eligible")
  expect listed_for(sitting("{called} / {debate}"))
    == [joined_query(4, "Cy Cole stood aside for item 5", item.lower_ascii())]
  expect listed_for(sitting("{called} / 18:05 Cole stands aside / {debate}"))
    == ["7: 4 ballots from 3 eligible members present."]
}

// `sides` are the numbers below for which standing aside should have this one queried, and `wholes`
// those for which it's standing aside for this one too.
table Number | typed: Str | sides: Str   | wholes: Str {
  five       | "5"        | ""           | "5"
  six        | "6"        | ""           | "6"
  fifteen    | "15"       | ""           | "15"
  part       | "5a"       | ""           | "5 5a"
  slashed    | "5/6"      | "5 6"        | "5/6"
  ranged     | "5-7"      | "5"          | "5-7"
  longer     | "15/56"    | "15"         | "15/56"
  of_parts   | "6(b)-5a"  | "5 5a"       | "6 6(b)-5a"
  of_many    | "4-5/6-15" | "5 6 15 5/6" | "4-5/6-15"
}

table Person | full_name: Str {
  birch      | "Bo Birch"
  cole       | "Cy Cole"
  ranger     | "Ed Elm"
}

fn lists(numbers: Str, number: Number) -> Bool { numbers.words().any(own => own == number.typed) }

test "each call gets one query, of just the members who stood aside for a side and not for it" (
  asides: List<(Person, Number)>,
  calls: List<(Number, Number)>,
) {
  ending = each("", " resumed")
  var lines = List<Text>(), expected = List<Text>()
  for (one, second) in calls {
    // What reads as a range can only be called alone.
    other = if one.typed.has('-') or second.typed.has('-') { one } else { second }
    called = if one == other { "item {one.typed}" } else { "items {one.typed} and {other.typed}" }
    lines.push("18:00 {called}{ending}")
    clauses = [Person.birch, :cole].filter_map(member => {
      own = Set.of(asides.filter(aside => aside.0 == member).map(aside => aside.1)).keys()
      if own.any(number => lists("{one.wholes} {other.wholes}", number)) { return none }
      sides = own.filter(number => lists("{one.sides} {other.sides}", number))
      if sides.is_empty() { return none }
      noun = if sides.size == 1 { "item" } else { "items" }
      some(
        "{member.full_name} stood aside for {noun} {joined(sides.map(side => Text(side.typed)))}"
      )
    })

    if not clauses.is_empty() {
      expected.push(joined_query(lines.size, joined(clauses), called))
    }
  }

  for (person, number) in asides {
    lines.push("18:01 {person.name} stands aside for item {number.typed}")
  }

  expect listed_for(lines.join(" / ")).filter(why => why.contains("A slash")) == expected
}
