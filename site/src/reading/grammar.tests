import ./roll { read_entry }
import ./wording { Unreadable }

fn read(line: Str) -> List<Event> { read_among(["Ann Ash", "Bo Birch", "Cy Cole"], line) }

fn read_among(members: [Text], line: Str) -> List<Event> {
  var people = Roll()
  for name in members { people.add(read_entry(name), true) }
  people.add(read_entry("Di Dale (Clerk)"), false)
  (head, words) = line.cut(':')
  read_events(head, (words else "").trim(), people)
}

test "items are called, resumed and ended" {
  expect read(each("Item 4b: Dues", "ITEM 4B resumed", "Item 4b.")) == [:calls_item(["4b"])]
  expect read("Item 4 adjourned") == [:ends_item(["4"])] and read("Item ends") == [:ends_item(none)]
  expect read("Meeting closed.") == [:close] and read("Recess: tea") == [:recess]
}

test "those present are named, or are all the members but some" {
  expect read("Present: Ash and Cole") == [:present(:named([0, 2]))]
  expect read("Present: all except Bo") == [:present(:all_except([1]))]
  expect read("Present: All") == [:present(:all_except([]))]
  expect read("Apologies: Birch (unwell)") == [:apologises(1)]
}

test "a line can have several people, deeds and items" {
  expect read("Ash, Bo Birch and Cole leave") == [:leaves(0), :leaves(1), :leaves(2)]
  expect read("Ash stands aside and leaves: owns it") == [:stands_aside(0, none), :leaves(0)]
  expect read("Ash stands aside for items 5 and 6")
    == [:stands_aside(0, "5"), :stands_aside(0, "6")]
  expect read("Ash declares an interest in item 5 and stands aside")
    == [:declares(0, "5"), :stands_aside(0, "5")]
}

test "speeches, motions and amendments" {
  expect read(each("Clerk: the figures: all of them", "Dale speaks")) == [:speaks(3)]
  expect read("Ash moves: That we sell") == [:moves(0)]
  expect read("Birch moves an amendment: Add “not”") == [:amends(1)]
}

test "what could be misread is refused" {
  line = each(
    "",
    "Ash",
    "Ash levaes",
    "Ash: leaves",
    "Asch leaves",
    "leaves",
    "Item",
    "Item resumed",
    "Item 4 postponed",
    "Present:",
    "Present: all except Ash, Birch and Cole",
    "Present: Ash, Nobody",
    "Ash and Cole speak: hello",
    "Ash and Cole moved: this",
    "Ash stands aside for item five",
    "Ash stands asside: owns it",
    "Ash stands aside for item 5 and declares an interest in item 6",
  )
  expect read(line) fails Unreadable { .. }
}

test "words after a name's brackets aren't dropped, and nor are those after an unclosed one" {
  line = each(
    "Ash (Chair) declares a pecuniary interest and leaves",
    "Ash (Chair) does not stand aside",
    "Ash (Chair) stands aside and Cole leaves",
    "Ash (Chair stands aside and leaves",
    "Present: all except Cole (unwell) Birch",
    "Present: all except Cole (unwell, Birch",
    "Apologies: Cole (unwell). Birch (away)",
  )
  expect read(line) fails Unreadable { .. }
}

test "a name may have several brackets, which may hold anything" {
  brackets = each("(ill, Birch says)", "(ill) (again).", "(ill (flu) until 18:30)", "()")
  expect read("Apologies: Cole {brackets}, Ash") == [:apologises(2), :apologises(0)]
  expect read("Present: all except Ash and Cole {brackets}") == [:present(:all_except([0, 2]))]
}

table Word     | wording: Str {
  birch        | "Birch"
  joining      | "and"
  comma        | ","
  leaves       | "leaves"
  stands_aside | "stands aside"
  declares     | "declares an interest"
  denial       | "does not"
}

type Words = List<Word> where it.size <= 5

fn read_if_possible(line: Str) -> List<Event>? {
  some(read(line)) catch _ { none }
}

test "brackets after a name make no difference to how the rest of its line is read" (words: Words) {
  start = each("Ash", "Apologies: Ash", "Present: all except Ash")
  rest = words.map(word => Text(word.wording)).join(" ")
  expect read_if_possible("{start} (unwell) {rest}") == read_if_possible("{start} {rest}")
}

test "punctuation after an item's number doesn't make it another item" {
  line = each(
    "Item 4, resumed",
    "Item 4. Resumed",
    "Item 4; ends",
    "Item 4- resumed",
    "Item 4– ends",
    "Item 4— ends",
    "Ash stands aside for item 4. and leaves",
  )
  expect read(line) fails Unreadable { .. }
}

test "an item's number may have punctuation of its own" {
  number = each("4.1", "4(a)", "4-b", "4[a]")
  expect read("Item {number} resumed") == [:calls_item([number])]
  expect read("Ash stands aside for item {number}.") == [:stands_aside(0, number)]
}

test "a speaker's name may have their role after it, but nothing that could be a deed" {
  expect read("Dale (Clerk): the figures") == [:speaks(3)]
  line = each(
    "Cole (stands aside): owns it",
    "Cole (from 18:30) arrives",
    "Ash (Clerk): hello",
    "Dale (Clerk) levaes: ill",
  )
  expect read(line) fails Unreadable { .. }
}

test "a colon too many doesn't turn a deed into a speech, or an item's end into its title" {
  line = each("Cole: leaves: ill", "Cole: declares an interest: owns it", "Item 4: adjourned")
  expect read(line) fails Unreadable { .. }
}

test "a stray colon after a line's subject is refused, or makes no difference" (words: Words) {
  (subject, deeds) = each(
    ("Cole", "arrives/Left the room./stands aside for item 2/declares an interest and leaves"),
    ("Dale (Clerk)", "speaks/finishes/moves/amends/seconds"),
    ("Ash and Cole", "leave/return/stand aside"),
    ("Item 4b", "resumed/continued/ends/Ended./adjourned/DEFERRED"),
    ("Item", "ends/adjourned"),
    ("Meeting", "closed/resumes"),
  )
  reason = each("", ":", ": ") + words.map(word => ": {word.wording}").join("")
  for deed in deeds.split('/') {
    meant = read("{subject} {deed}{reason}")
    expect (read_if_possible("{subject}: {deed}{reason}") else meant) == meant
  }
}

test "a speech or a title may begin with a word that could be a deed" {
  expect read("Cole: Leaves are blocking the drain: twice") == [:speaks(2)]
  expect read("Item 4: Deferred payments") == [:calls_item(["4"])]
}

test "a colon inside a role's brackets doesn't turn a departure into a speech" {
  expect read("Dale (Clerk: acting) leaves") fails Unreadable { .. }
}

test "wherever a name may be, it's refused unless its brackets are closed" (words: Words) {
  (start, end) = each(
    ("", ": hello"),
    ("", " leaves"),
    ("Ash and ", " stand aside: own it"),
    ("Present: Ash, ", ""),
    ("Present: all except ", ""),
    ("Apologies: ", "."),
  )
  expect read("{start}Dale (Clerk){end}") succeeds

  inside = each("", ":") + words.map(word => " {word.wording}").join("")
  expect read("{start}Dale (Clerk{inside}{end}") fails Unreadable { .. }
}

test "a speech by someone called Close doesn't close the meeting" {
  expect read_among(["Jo Close"], "Close: I object") fails Unreadable { .. }
  expect read_among(["Jo Close", "Al Close"], "Close: I object") fails Unreadable { .. }
}

test "whatever someone is called, there's a way to write both their speech and the meeting's step" {
  (word, event) = each(
    ("Close", Event.close),
    ("Break", :recess),
    ("Resume", :resume),
    ("Withdrawn", :withdrawal),
    ("Note", :remark),
  )
  names: List<Text> = ["Jo {word}"]
  expect read_among(names, each("{word} speaks: hello", "Jo {word}: hello")) == [:speaks(0)]
  expect read_among(names, each("{word}", "Meeting {word}: at last")) == [event]
  expect read_among(["Ann Ash"], "{word}: at last") == [event]
}

test "a member who goes, and returns for a later item, isn't brought back at once" {
  line =
    each("Cole leaves and returns for item 2", "Cole stands aside, leaves and returns for item 2")
  expect read(line) fails Unreadable { .. }
}

table Deed     | wording: Str {
  arrives      | "arrived"
  returns      | "returns"
  leaves       | "leaves"
  stands_aside | "stands aside"
  declares     | "declares an interest"
  finishes     | "finishes"
}

type Deeds = List<Deed> where it.size <= 2

test "any deed can name an item, but for a coming in that follows another deed" (
  before: Deeds,
  deed: Deed,
  after: Deeds,
) {
  clauses = before.map(other => Text(other.wording))
    + ["{deed.wording} {each("for item 2", "for items 2 and 3")}"]
    + after.map(other => Text(other.wording))
  is_yet_to_happen = deed is :arrives | :returns and not before.is_empty()
  expect (read_if_possible("Cole {clauses.join(", ")}") is none) == is_yet_to_happen
}
