// An oddly typed number mustn't make a new item, in which a member who stood aside would count.
import ./agenda
import ./helpers { listed_for, paragraphs_of, record_of }

fn sitting(lines: Str) -> Text { "18:00 Present: all / {lines} / 18:30 Close" }

// Each entry's heading and minutes.
fn entries_in(lines: Str) -> List<Text> {
  agenda.items(record_of(sitting(lines)).meeting).map(item => "{item.label()} = {item.minutes}")
}

test "a character that can't be seen doesn't make another item 5" {
  lines = [
    "18:00 Item 5 / 18:01 Cole stands aside / 18:04 Item 6",
    "18:05 Item 5{each("\u{200b}", "\u{200e}")} / 18:06 Ash moves: Approve. / 18:07 Vote: 4 for",
  ].join(" / ")
  expect entries_in(lines) == ["Item 5 = 29", "Item 6 = 1"]
  expect listed_for(sitting(lines)) == ["7: 4 ballots from 3 eligible members present."]
}

fn odd(typed: Str) -> Text {
  "“{typed}” isn’t an item’s number, which may hold only letters, digits, paired brackets, slashes, dashes and single stops. Write items that are taken together as “Items 5 and 6: Their title”."
}

fn range(typed: Str) -> Text {
  "“{typed}” is a range. Give each number, as in “Items 5, 6 and 7”."
}

test "an odd number or a range makes its line unreadable, and the message says why" {
  (line, why) = each(
    ("Item 5&6", odd("5&6")),
    ("Item 5,6", odd("5,6")),
    ("Item 5+6", odd("5+6")),
    ("Item 5*", odd("5*")),
    ("Item 5)", odd("5)")),
    ("Item 4) resumed", odd("4)")),
    ("Items 5...7 and 9", range("5...7")),
    ("Items 5\u{2010}7 and 9", range("5\u{2010}7")),
    ("Items 5\u{2212}7 and 9", range("5\u{2212}7")),
    ("Items 5--7 and 9", range("5--7")),
    ("Cole stands aside for items 5-7", range("5-7")),
    ("Cole stands aside for item 5&6", odd("5&6")),
  )
  lines = "18:00 Item 4 / 18:10 {line}"
  expect listed_for(sitting(lines)) == ["3: {why}"] and entries_in(lines) == ["Item 4 = 30"]
}

test "a number may have stops, brackets, dashes and slashes" {
  item = each("Item 4.1(a)", "Item 5-a", "Item 27/014")
  lines = "18:00 Item 4 / 18:10 {item}"
  expect entries_in(lines) == ["Item 4 = 10", "{item} = 20"]
  expect listed_for(sitting(lines)).is_empty()
}

fn joined_query(line: Int, asides: Str, called: Str) -> Text {
  "{line}: {asides}, but not for {called}. A slash or a dash doesn’t take items together. Is the number right?"
}

test "a number with a slash or a dash is queried if a member stood aside for one side of it" {
  item = each("Item 5/6", "Item 5-6", "Item 4/5", "Items 5/6 and 7")
  called = "18:00 Item 5 / 18:01 Cole stands aside / 18:05 {item}"
  debate = "18:06 Ash moves: Approve. / 18:07 Vote: 4 for"
  expect entries_in("{called} / {debate}") == ["Item 5 = 5", "{item} = 25"]
  expect paragraphs_of(sitting("{called} / {debate}"))[1].contains("4 members were eligible")
  expect listed_for(sitting("{called} / {debate}"))
    == [joined_query(4, "Cy Cole stood aside for item 5", item.lower_ascii())]
  expect listed_for(sitting("{called} / 18:05 Cole stands aside / {debate}"))
    == ["7: 4 ballots from 3 eligible members present."]
}
