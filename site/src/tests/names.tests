// Whom a name finds, and the slips on a Members line that invent members for "all" to count.
import ./helpers { listed_for, paragraphs_of }

const with_mr_fox = "Quorum: 3\nMembers: Ann Ash, Bo Birch, Mr Jo Fox"

const short_vote = "5: 3 ballots from 2 eligible members present. Taken without a quorum, with 2 eligible members present."

fn arrival_of(name: Str) -> Text {
  "18:00 Present: Ash, Birch / 18:00 Item 1 / 18:01 {name} arrives / 18:03 Ash moves: Paint it. / 18:05 Vote: 3 for / 18:10 Close"
}

test "Mrs Fox's arrival doesn't bring in Mr Fox" {
  expect listed_for(arrival_of("Mrs Fox"), above: with_mr_fox)
    == [short_vote, "3: “Mrs Fox” isn’t on the Members or Others line."]
}

test "if Mrs Fox is listed too, the line is hers" {
  above = "{with_mr_fox}\nOthers: Mrs Al Fox"
  expect listed_for(arrival_of("Mrs Fox"), above: above) == [short_vote]
  expect paragraphs_of(arrival_of("Mrs Fox"), above: above)[0].contains("Absent: Mr Jo Fox.")
}

test "Cllr Fox is Mr Fox" {
  expect listed_for(arrival_of("Cllr Fox"), above: with_mr_fox).is_empty()
  expect paragraphs_of(arrival_of("Cllr Fox"), above: with_mr_fox)[0]
    .contains("Mr Jo Fox (from 18:01)")
}

const lines = "18:00 Present: all / 18:00 Item 1 / 18:10 Close"

// The last line of the heading is listed as line 0.
fn queries(list: Str) -> List<Text> { listed_for(lines, above: "Quorum: 2\nMembers: {list}") }

fn role_query(name: Str) -> Text {
  "0: “{name}” is counted as a member. If it’s a role, put it in brackets after a name."
}

fn repeat_query(name: Str, earlier: Str) -> Text {
  "0: {earlier} and {name} are counted as two members. Are they one person?"
}

const separator_query = "0: This line has both commas and semicolons, and each of them begins another member. Is that right?"

test "a list that may invent a member is queried, and is read as it's written" {
  (list, eligible, query) = each(
    ("Ann Ash, Bo Birch, Vice Chair", 3, role_query("Vice Chair")),
    ("Ash, Ann; Birch, Bo", 4, Text(separator_query)),
    ("Ann Ash, Cy Cole, Cllr Cy Cole", 3, repeat_query("Cllr Cy Cole", "Cy Cole")),
  )
  expect queries(list) == [query]
  expect paragraphs_of(lines, above: "Members: {list}")[0]
    .contains("{eligible} members were eligible")
}

test "a role in brackets isn't queried, and nor are Mr and Mrs Fox" {
  expect queries(each("Ann Ash (Vice Chair); Bo Birch", "Mr Fox, Mrs Fox")).is_empty()
}

test "each of the usual roles is queried as a member's whole name, and nowhere else" {
  role = each(
    "Chair",
    "Vice Chair",
    "Vice-Chair",
    "Chairman",
    "Mayor",
    "Deputy Mayor",
    "Clerk",
    "Secretary",
    "Treasurer",
  )
  typed = each(Text(role), role.upper_ascii(), role.lower_ascii())
  list = each("Ann Ash, {typed}", "{typed} (Bo) and Ann Ash", "Ann Ash; {typed}.")
  expect queries(list) == [role_query(typed)]
  expect queries(each("Ann {typed}, Bo ({typed})", "Ann, Bo\nOthers: {typed}")).is_empty()
}

table Gap   | wording: Str {
  comma     | ", "
  tight     | ","
  semicolon | "; "
  joining   | " and "
}

table Brackets | wording: Str {
  nothing      | ""
  comma        | " (Parks, Trees)"
  semicolon    | " (Parks; Trees)"
  nested       | " (Parks (east); Trees, Paths)"
}

test "a Members line is queried just if it has both commas and semicolons outside brackets" (
  endings: List<(Brackets, Gap)>,
) {
  var list = "Ann, Bo\n{each("Members", "Others")}: "
  for index, (brackets, gap) in endings { list.add("Cole{index}{brackets.wording}{gap.wording}") }

  gaps = endings.map(((_, gap)) => gap)
  is_mixed = gaps.has(:semicolon) and (gaps.has(:comma) or gaps.has(:tight))
  expect queries("{list}Dale")
    == if is_mixed and list.contains("Members") { [Text(separator_query)] } else { [] }
}

table Title | wording: Str | form: Str {
  untitled  | ""           | ""
  cllr      | "Cllr "      | ""
  dr        | "DR. "       | ""
  mr        | "Mr "        | "Mr"
  cllr_mr   | "Cllr Mr. "  | "Mr"
  mrs       | "mrs "       | "Mrs"
  ms        | "Ms "        | "Ms"
}

test "a name is queried just if it's an earlier member's but for titles that could both be theirs" {
  (first, second) = (each(Title.all), each(Title.all))
  (earlier, later) = ("{first.wording}Cy Cole", "{second.wording}CY COLE")
  expected: List<Text> = if first == second {
    ["0: {later} is listed twice, and is counted once."]
  } else if first.form == "" or second.form == "" or first.form == second.form {
    [repeat_query(later, earlier)]
  } else {
    []
  }

  expect queries("{earlier}, Bo Birch{each(", ", "\nMembers: ")}{later}") == expected
  expect queries("{earlier}, {second.wording}{each("Cole", "Cy Cole Jr", "Al Cole")}").is_empty()
}

test "someone on the Others line repeats no member, and no member repeats them" {
  list = each("Ann, Cy Cole\nOthers: Dr Cy Cole", "Ann\nOthers: Dr Cy Cole\nMembers: Cy Cole")
  expect queries(list).is_empty()
}
