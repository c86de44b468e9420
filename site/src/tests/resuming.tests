// Resuming an item and ending one. Both go by its number, so a slip in that mustn't go unnoticed.
import ../report/agenda
import ./helpers { entries_in, item_refusal, listed_for, record_of, sitting }
import ./models/slips { Slips, typed }

fn interrupted(line: Str) -> Text {
  [
    "18:00 Present: all / 18:00 Item 1 / 18:01 Cole stands aside / 18:05 Item 2",
    "18:10 {line} / 18:11 Ash moves: Paint it. / 18:12 Vote: 4 for / 18:20 Close",
  ].join(" / ")
}

test "a word that's run into an item's number is refused" {
  line = each("Item 1,resumed", "Item 1(resumed)", "Item 1–ends")
  expect listed_for(interrupted(line)) == ["5: {item_refusal}"]
}

fn new_item_query(line: Int, number: Str) -> Text {
  "{line}: Item {number} wasn’t called before, so is taken as a new item. Is its number right?"
}

test "resuming an item that was never called is queried" {
  number = each("01", "11")
  expect listed_for(interrupted("Item {number} resumed")) == [new_item_query(5, number)]
}

fn is_listed(line: Str) -> Bool {
  listed_for(interrupted(line)).any(why => why.starts_with("5: "))
}

test "however it's typed, a line that resumes or ends an item begins no other in silence" (
  before: Slips,
  between: Slips,
  after: Slips,
) {
  word = each("resumed", "Resumes", "CONTINUED", "ends", "ended", "Adjourned", "deferred")
  for line in [
    "Item {typed(before)}1 {word}",
    "Item 1{typed(between)} {word}",
    "Item 1{typed(between)}{word}{typed(after)}",
  ] {
    numbers = agenda.items(record_of(interrupted(line))).map(item => item.numbers)
    expect numbers == [["1"], ["2"]] or is_listed(line)
  }
}

test "a new item isn't queried, and nor is one that's rightly resumed" {
  expect not is_listed(
    each(
      "Item 1 resumed",
      "Item 1: continued",
      "Item 3: Continued funding",
      "Item 3: Works resumed",
      "Item 27/0123/FUL",
      "Item 3(iii)",
    )
  )
}

test "resuming an entry that wasn't called begins one, and is queried" {
  (line, why) = each(
    (
      "Items 5 and 7 resumed",
      "Items 5 and 7 weren’t called together before, so are taken as a new entry. Are their numbers right?",
    ),
    (
      "Items 5 and 7 resume",
      "Items 5 and 7 weren’t called together before, so are taken as a new entry. Are their numbers right?",
    ),
    (
      "Item 5 resumed",
      "Item 5 wasn’t called alone before, so is taken as a new entry. Is a number missing?",
    ),
  )
  lines = "18:00 Items 5 and 6 / 18:10 Item 7 / 18:20 {line}"
  expect entries_in(lines).size == 3 and listed_for(sitting(lines)) == ["4: {why}"]
}

test "a first call is queried only if it says outright that it resumes, and keeps its title" {
  (line, heading, is_queried) = each(
    ("Item 9: continued", "Item 9: continued", true),
    ("Item 9 continued: Roof", "Item 9: Roof", true),
    ("Item 9: Roof (continued)", "Item 9: Roof (continued)", false),
    ("Item 9: resume", "Item 9: resume", false),
  )
  lines = "18:00 Item 1: Kiosk / 18:10 Item 2 / 18:20 {line}"
  expect entries_in(lines) == ["Item 1: Kiosk = 10", "Item 2 = 10", "{heading} = 10"]
  expect listed_for(sitting(lines)) == if is_queried { [new_item_query(4, "9")] } else { [] }
}

test "one item can't resume or end, as several can" {
  lines = "18:00 Item 1: Kiosk / 18:10 Item 2 / 18:20 Item 1 {each("resume", "end")}"
  expect listed_for(sitting(lines)) == ["4: {item_refusal}"]
  expect entries_in(lines) == ["Item 1: Kiosk = 10", "Item 2 = 20"]
}

test "a line that ends only some of the numbers ends nothing, and is queried" {
  ending = each("Items 5 and 6 end", "Item ends", "Items 6 and 5 adjourned")
  lines = "18:00 Items 5 and 6 / 18:10 Item 5 ends / 18:20 {ending}"
  expect entries_in(lines) == ["Items 5 and 6 = 20"]
  expect listed_for(sitting(lines)) == [
    "3: Items 5 and 6 are being taken together, so this ends nothing. Give all their numbers, or write “Item ends”.",
  ]
}

test "nor does a line with other numbers end anything" {
  (called, ending, why) = each(
    ("Items 7, 5 and 6", "Items 5 and 7 end", "Items 7, 5 and 6 are being taken together"),
    ("Items 5 and 6", "Items 5, 6 and 7 end", "Items 5, 6 and 7 aren’t under way together"),
    ("Items 5 and 6", "Item 7 ends", "Item 7 isn’t under way"),
    ("Item 5", "Items 5 and 6 end", "Items 5 and 6 aren’t under way together"),
  )
  lines = "18:00 {called} / 18:10 {ending}"
  expect entries_in(lines) == ["{called} = 30"]
  [query] = listed_for(sitting(lines)) else panic("expected one query")
  expect query.starts_with("3: {why}, so this ends nothing.")
}
