import ./helpers { Words, read, read_among, read_if_possible }
import ./wording { Unreadable }

test "what could be misread is refused" {
  line = each(
    "",
    "Ash",
    "Ash levaes",
    "Ash: leaves",
    "Asch leaves",
    "leaves",
    "Item",
    "Item resumed",
    "Item 4 postponed",
    "Present:",
    "Present: all except Ash, Birch and Cole",
    "Present: Ash, Nobody",
    "Ash and Cole speak: hello",
    "Ash and Cole moved: this",
    "Ash stands aside for item five",
    "Ash stands asside: owns it",
    "Ash stands aside for item 5 and declares an interest in item 6",
  )
  expect read(line) fails Unreadable { .. }
}

test "a colon too many doesn't turn a deed into a speech, or an item's end into its title" {
  line = each("Cole: leaves: ill", "Cole: declares an interest: owns it", "Item 4: adjourned")
  expect read(line) fails Unreadable { .. }
}

test "a stray colon after a line's subject is refused, or makes no difference" (words: Words) {
  (subject, deeds) = each(
    ("Cole", "arrives/Left the room./stands aside for item 2/declares an interest and leaves"),
    ("Dale (Clerk)", "speaks/finishes/moves/amends/seconds"),
    ("Ash and Cole", "leave/return/stand aside"),
    ("Item 4b", "resumed/continued/ends/Ended./adjourned/DEFERRED"),
    ("Item", "ends/adjourned"),
    ("Meeting", "closed/resumes"),
  )
  reason = each("", ":", ": ") + words.map(word => ": {word.wording}").join("")
  for deed in deeds.split('/') {
    meant = read("{subject} {deed}{reason}")
    expect (read_if_possible("{subject}: {deed}{reason}") else meant) == meant
  }
}

test "a speech or a title may begin with a word that could be a deed" {
  expect read("Cole: Leaves are blocking the drain: twice") == [:speaks(2)]
  expect read("Item 4: Deferred payments") == [:calls_item(["4"])]
}

test "a speech by someone called Close doesn't close the meeting" {
  expect read_among(["Jo Close"], "Close: I object") fails Unreadable { .. }
  expect read_among(["Jo Close", "Al Close"], "Close: I object") fails Unreadable { .. }
}

test "whatever someone is called, there's a way to write both their speech and the meeting's step" {
  (word, event) = each(
    ("Close", Event.close),
    ("Break", :recess),
    ("Resume", :resume),
    ("Withdrawn", :withdrawal),
    ("Note", :remark),
  )
  names: List<Text> = ["Jo {word}"]
  expect read_among(names, each("{word} speaks: hello", "Jo {word}: hello")) == [:speaks(0)]
  expect read_among(names, each("{word}", "Meeting {word}: at last")) == [event]
  expect read_among(["Ann Ash"], "{word}: at last") == [event]
}
