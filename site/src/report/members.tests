// A slip on a Members line invents members, whom "Present: all" then counts.
import ./helpers { listed_for, paragraphs_of }

const lines = "18:00 Present: all / 18:00 Item 1 / 18:10 Close"

// The last line of the heading is listed as line 0.
fn queries(list: Str) -> List<Text> { listed_for(lines, above: "Quorum: 2\nMembers: {list}") }

fn role_query(name: Str) -> Text {
  "0: “{name}” is counted as a member. If it’s a role, put it in brackets after a name."
}

fn repeat_query(name: Str, earlier: Str) -> Text {
  "0: {earlier} and {name} are counted as two members. Are they one person?"
}

const separator_query = "0: This line has both commas and semicolons, and each of them begins another member. Is that right?"

test "a list that may invent a member is queried, and is read as it's written" {
  (list, eligible, query) = each(
    ("Ann Ash, Bo Birch, Vice Chair", 3, role_query("Vice Chair")),
    ("Ash, Ann; Birch, Bo", 4, Text(separator_query)),
    ("Ann Ash, Cy Cole, Cllr Cy Cole", 3, repeat_query("Cllr Cy Cole", "Cy Cole")),
  )
  expect queries(list) == [query]
  expect paragraphs_of(lines, above: "Members: {list}")[0]
    .contains("{eligible} members were eligible")
}

test "a role in brackets isn't queried, and nor are Mr and Mrs Fox" {
  expect queries(each("Ann Ash (Vice Chair); Bo Birch", "Mr Fox, Mrs Fox")).is_empty()
}
