// A reason or a speech, after the colon, is never acted on. It's queried if it may hide a deed.
import ../rules/quorum { Standing }
import ./helpers { listed_for, minutes_of, paragraphs_of, record_of, sitting }
import ./models/slips { Slips, typed }

const query = "3: This takes nobody out of the room. For that, “and leaves” goes before the colon."

fn meeting_with(line: Str) -> Text {
  "18:00 Present: all / 18:00 Item 1 / 18:02 {line} / 18:10 Close"
}

test "a departure after the colon is queried, and the member is still counted" {
  lines = meeting_with(
    "Cole declares an interest: owns the kiosk. Leaves the room. / 18:03 Ash moves: Paint it. / 18:05 Vote: 4 for"
  )
  expect listed_for(lines) == [query]
  expect paragraphs_of(lines)[0]
    == [
      "Item 1 was considered from 18:00 to 18:10, for 10 minutes.",
      "Present throughout: Ann Ash, Bo Birch, Cy Cole and Di Dale.",
      "Cy Cole declared an interest (owns the kiosk. Leaves the room) and did not stand aside.",
      "4 members were eligible to vote, and the quorum of 3 was met throughout.",
    ].join(" ")
}

test "a line that stands aside is queried too, once however many it names" {
  line = each(
    "Cole stands aside: owns the kiosk, and leaves the room",
    "Cole and Dale stand aside: trustees, and withdrew",
  )
  expect listed_for(meeting_with(line)) == [query]
}

test "a line that does leave, a longer word, and words that aren't a reason are not queried" {
  line = each(
    "Cole stands aside and leaves: his aunt left it to him",
    "Cole declares an interest: lives at Leftwich",
    "Cole: That leaves £20.",
  )
  expect listed_for(meeting_with(line)).is_empty()
}

table Head      | wording: Str                      | has_interest: Bool          | leaves: Bool {
  declares      | "declares an interest"            | true                        | false
  stands_aside  | "stands aside"                    | true                        | false
  both          | "declares an interest in items 1 and 2 and stands aside" | true | false
  then_finishes | "stood aside and finished"        | true                        | false
  walks_out     | "declares an interest and leaves" | true                        | true
  left_first    | "left the room and stands aside"  | true                        | true
  only_leaves   | "leaves"                          | false                       | true
  finishes      | "finishes"                        | false                       | false
}

table Word  | wording: Str   | is_departure: Bool {
  leaves    | "leaves"       | true
  left      | "Left"         | true
  withdraws | "withDraws"    | true
  withdrew  | "WITHDREW"     | true
  leave     | "leave"        | false
  withdrawn | "withdrawn"    | false
  cleft     | "cleft"        | false
  leavesden | "Leavesden"    | false
  accented  | "lefté"        | false
  numbered  | "left2"        | false
  returns   | "Dale returns" | false
}

table Gap | wording: Str {
  space   | " "
  comma   | ","
  stop    | ". "
  colon   | ":"
  bracket | ")("
  quote   | "”"
  dash    | "—"
  hyphen  | "-"
}

fn reason_of(words: [(Word, Gap)]) -> Text {
  words.map(((word, gap)) => "{word.wording}{gap.wording}").join("")
}

// The second item is called because some lines name it.
fn meeting_saying(said: Str) -> Text {
  meeting_with("{said} / 18:03 Ash moves: Paint it. / 18:05 Vote: 4 for / 18:06 Item 2")
}

test "a reason adds one query when it has a departure that its line lacks, and otherwise none" (
  head: Head,
  words: List<(Word, Gap)>,
) {
  said = "{each("Cole", "Cole and Dale", "Elm")} {head.wording}"
  listed = listed_for(meeting_saying("{said}: {reason_of(words)}"))
  is_lost = head.has_interest and not head.leaves and words.any(((word, _)) => word.is_departure)
  expect listed.count(why => why == query) == if is_lost { 1 } else { 0 }
  expect listed.filter(why => why != query) == listed_for(meeting_saying(said))
}

fn standings(lines: Str) -> List<List<Standing>> {
  meeting = record_of(lines).meeting
  meeting.moments()
    .map(moment => quorum.members(meeting).map(member => quorum.standing(meeting, moment, member)))
}

test "no reason changes who is counted at any moment" (head: Head, words: List<(Word, Gap)>) {
  said = "Cole {head.wording}"
  reason = each("", "leaves", "stands aside", "and leaves") + reason_of(words)
  expect standings(meeting_saying("{said}: {reason}")) == standings(meeting_saying(said))
}

fn speech_query(word: Str) -> Text {
  "3: This is taken as a speech that begins “{word}”. If someone came or went, write “arrives” or “leaves” before the colon."
}

test "a departure that's written as a speech is queried, and the member is still counted" {
  rest = "18:03 Ash moves: Paint it. / 18:05 Vote: 4 for"
  lines = meeting_with("Cole: Left the meeting / {rest}")
  expect listed_for(lines) == [speech_query("Left")]
  expect paragraphs_of(lines) == paragraphs_of(meeting_with("Cole: Hello / {rest}"))
}

test "a speech that only has such a word later on, or inside a longer one, isn't queried" {
  speech = each("That leaves £20.", "Leftwich needs one too.", "Thanks. 18:02 Dale leaves")
  expect listed_for(meeting_with("Cole: {speech}")).is_empty()
}

table Opening | wording: Str | is_movement: Bool {
  leaves      | "leaves"     | true
  left        | "Left"       | true
  withdraws   | "withDraws"  | true
  withdrew    | "WITHDREW"   | true
  arrives     | "Arrives"    | true
  arrived     | "arrived"    | true
  returns     | "returns"    | true
  returned    | "RETURNED"   | true
  leave       | "Leave"      | false
  arrive      | "Arrive"     | false
  returning   | "Returning"  | false
  accented    | "Lefté"      | false
  figure      | "20"         | false
}

test "a speech is queried just if its first word is a coming or a going, and is never acted on" (
  before: Gap?,
  after: Gap,
  words: List<(Word, Gap)>,
) {
  (speaker, first) = (each("Cole", "Elm", "Cole speaks"), each(Opening.all))
  speech = "{before?.wording else ""}{first.wording}{after.wording}soon {reason_of(words)}"

  // "Cole: leaves: soon" is a deed with a colon too many, and is refused.
  if record_of("18:02 {speaker}: {speech}").problems is [problem] {
    expect problem.why.starts_with("Leave out the colon") and after == :colon
    return
  }

  lines = meeting_with("{speaker}: {speech}")
  expect listed_for(lines) == if first.is_movement { [speech_query(first.wording)] } else { [] }
  expect standings(lines) == standings(meeting_with("{speaker} speaks"))
}

test "the words of a motion or a remark aren't searched for a departure" {
  line = each("Ash moves: Left turns be banned. / 18:03 Withdrawn", "Note: Left open")
  expect listed_for(meeting_with(line)).is_empty()
}

const about_item_one =
  "3: This is taken to be about item 1. If it isn’t, name the item before the colon."

fn listed_with(line: Str) -> List<Text> {
  listed_for("18:00 Present: all / 18:00 Item 1 / 18:01 {line} / 18:05 Item 2 / 18:10 Close")
}

test "an interest whose items come after the colon is queried" {
  reason = each("for items 2 and 3", "for the next item")
  expect listed_with("Cole stands aside: {reason}") == [about_item_one]
}

test "an interest is queried just if its reason speaks of an item, and its line names none" (
  before: Slips,
  after: Slips,
) {
  deed = each("stands aside", "declares an interest")
  (word, is_item) = each(("item", true), ("Items", true), ("ITEM", true), ("kiosk", false))
  reason = "{typed(before)}{word}{typed(after)}"
  expect listed_with("Cole {deed}: {reason}") == if is_item { [about_item_one] } else { [] }
  expect listed_with("Cole {deed} in item 2: {reason}").is_empty()
}

const aside_query =
  "This doesn’t make anyone stand aside. For that, write “stands aside” before the colon."

test "a reason that speaks of standing aside is queried unless the member has, for each item under way" {
  (aside, is_queried) = each(("item 5", true), ("items 5 and 6", false))
  lines = "18:00 Items 5 and 6 / 18:01 Cole stands aside for {aside} / 18:02 Cole declares an interest: is standing aside"
  expect listed_for(sitting(lines)) == if is_queried { ["4: {aside_query}"] } else { [] }
}

test "a motion that speaks of standing aside is queried, and everyone is still counted" {
  lines =
    sitting("18:00 Item 1 / 18:01 Ash moves: That the treasurer stand aside. / 18:02 Vote: 4 for")
  expect listed_for(lines) == ["3: {aside_query}"]
  expect paragraphs_of(lines)[0].contains("4 members were eligible")
  expect minutes_of(lines).ends_with("stand aside.\nCarried: 4 for, 0 against.\n")
}
