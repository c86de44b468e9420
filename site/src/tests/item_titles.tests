// Which line gives an item its title, and which lines are queried for giving another.
import ../report/agenda
import ./helpers { entries_in, listed_for, minutes_of, record_of, sitting }

fn called_again(line: Str) -> Text {
  "18:00 Present: all / 18:00 Item 1: Kiosk / 18:05 Item 2: Pond / 18:08 {line} / 18:10 Close"
}

fn title_query(line: Int, number: Str, title: Str) -> Text {
  "{line}: Item {number} is already “{title}”, so this is taken as more of it. Is the number right?"
}

test "a number that's called again with another title is queried, and is still the first item" {
  lines = called_again("Item 1: Budget")
  expect listed_for(lines) == [title_query(4, "1", "Kiosk")]
  expect agenda.items(record_of(lines)).map(item => "{item.label()}, {item.minutes}")
    == ["Item 1: Kiosk, 7", "Item 2: Pond, 3"]
}

test "the same title, no title, or a line that says it's resumed isn't queried" {
  line = each("Item 1: KIOSK", "Item 1", "Item 1 resumed: after the site visit")
  expect listed_for(called_again(line)).is_empty()
}

test "a title may say that its item goes on, but another title that has such a word is queried" {
  (title, is_another) = each(
    ("continued", false),
    ("(resumed)", false),
    ("Kiosk (continued)", false),
    ("Kiosk – resumed.", false),
    ("Continued funding", true),
    ("Works resumed", true),
    ("Kiosk (roof)", true),
  )
  expect listed_for(called_again("Item 1: {title}"))
    == if is_another { [title_query(4, "1", "Kiosk")] } else { [] }
}

test "words that say an untitled entry is resumed don't become its title" {
  (first, again, heading) = each(
    ("Item 1", "Item 1: continued", "Item 1"),
    ("Item 1", "Item 1 resumed: after the visit", "Item 1"),
    ("Item 1", "Item 1: continued / 18:25 Item 1: Kiosk", "Item 1: Kiosk"),
    ("Items 5 and 6", "Items 5 and 6 resumed: after the visit", "Items 5 and 6"),
  )
  lines = "18:00 Present: all / 18:00 {first} / 18:10 Item 2 / 18:20 {again} / 18:30 Close"
  expect minutes_of(lines).lines()[0] == heading and listed_for(lines).is_empty()
  expect heading != "Item 1"
    or minutes_of(lines)
      .lines()[2]
      .starts_with(
        "Item 1 was considered from 18:00 to 18:10 and from 18:20 to 18:30, for 20 minutes in all."
      )
}

test "a line that only mentions resuming is queried if its item has a title, and gives it none" {
  (words, is_queried) = each(
    ("resumes", false),
    ("resume", true),
    ("Roof (continued)", true),
    ("continued, after the visit", true),
  )
  titled = "18:00 Item 1: Kiosk / 18:10 Item 2 / 18:20 Item 1: {words}"
  expect entries_in(titled) == ["Item 1: Kiosk = 20", "Item 2 = 10"]
  expect listed_for(sitting(titled)) == if is_queried { [title_query(4, "1", "Kiosk")] } else { [] }

  untitled = titled.replace(": Kiosk", "")
  expect entries_in(untitled) == ["Item 1 = 20", "Item 2 = 10"]
  expect listed_for(sitting(untitled)).is_empty()
}

// Titles with the same subject differ only in capitals and spacing.
table Title | wording: Str     | subject: Int {
  untitled  | ""               | 0
  car_park  | "Car park"       | 1
  shouted   | "CAR  PARK"      | 1
  joined    | "Carpark"        | 1
  longer    | "Car park signs" | 2
  cafe      | "Café"           | 3
  capitals  | "CAFÉ"           | 3
}

table Call  | wording: Str  | number: Str | goes_on: Bool {
  one       | "1"           | "1"         | false
  part      | "1a"          | "1a"        | false
  resumed   | "1 resumed"   | "1"         | true
  continued | "1 Continued" | "1"         | true
}

test "just the lines that call a number with a title other than its own are queried for it" (
  calls: List<(Call, Title)>,
) {
  var called = Set<Text>(), kept = Map<Text, Title>(), expected = List<Text>()
  for index, (call, title) in calls {
    is_first = called.add(call.number)
    if title == :untitled or (call.goes_on and not is_first) { continue }
    own = kept.get_or_insert(call.number, title)
    if own.subject != title.subject and not call.goes_on {
      expected.push(title_query(index + 1, call.number, own.wording.replace("  ", " ")))
    }
  }

  lines = calls.map(((call, title)) => "18:00 Item {call.wording}: {title.wording}").join(" / ")
  expect listed_for(lines).filter(why => why.contains("is already")) == expected
}

table Entry | heading: Str    | again: Str {
  alone     | "Item 5"        | "Item 5"
  part      | "Item 5a"       | "ITEM 5A"
  together  | "Items 5 and 6" | "Items 6 and 5"
}

// What follows the numbers on a line that calls an entry.
table Ending  | wording: Str                | goes_on: Bool {
  nothing     | ""                          | false
  kiosk       | ": Kiosk"                   | false
  begins_so   | ": Continued funding"       | false
  ends_so     | ": Works resumed"           | false
  bare        | " resumed"                  | true
  with_words  | " continued: after tea"     | true
  hidden_mark | " resumes\u{200b}: at last" | true
  after_colon | ": Continued."              | true
  with_reason | ": resumed: after tea"      | true
  with_comma  | ": resumed, after tea"      | true
  bracketed   | ": (continued)"             | true
  with_title  | ": Kiosk (continued)"       | true
  dashed      | ": Kiosk – resumed"         | true
}

test "an entry's title is from its first line, or else from the first that doesn't resume it" (
  calls: List<(Entry, Ending)>,
) {
  var titles = Map<Entry, Text>(), lines = List<Text>(), untitled_at = List<Int>()
  for (entry, ending) in calls {
    is_first = not titles.has(entry)
    lines.push("18:00 {if is_first { entry.heading } else { entry.again }}{ending.wording}")
    edit title = titles.get_or_insert(entry, "")
    if title.is_empty() { untitled_at.push(lines.size) }
    if title.is_empty() and (is_first or not ending.goes_on) {
      title = ending.wording.cut_text(": ").1 else ""
    }
  }

  notes = lines.join(" / ")
  headings = minutes_of(notes).lines().filter(line => line.starts_with("Item"))
  expect headings.filter(line => not line.contains(" considered ")).map(line => Text(line))
    == titles.map((entry, title) => Text("{entry.heading}: {title}".trim_suffix(": ")))

  // Nor is a line said to differ from a title that hadn't been given.
  queries = listed_for(notes).filter(why => why.contains(" already "))
  expect not queries.any(why => untitled_at.any(line => why.starts_with("{line}: ")))
}
