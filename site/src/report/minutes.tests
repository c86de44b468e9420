import ../tests/helpers { checks_of, minutes_of }

table Line    | wording: Str {
  item_one    | "Item 1"
  item_two    | "Item 2"
  item_ends   | "Item ends"
  recess      | "Recess"
  resume      | "Resume"
  ash_arrives | "Ash arrives"
  ash_leaves  | "Ash leaves"
  ash_aside   | "Ash stands aside for item 1"
  motion      | "Birch moves: This"
  amendment   | "Ash amends: That"
  withdrawn   | "Withdrawn"
  vote        | "Vote: 1 for, 1 against"
  nonsense    | "Ash levaes"
}

// Birch is always there, so a vote of two is sound just when Ash is eligible too.
fn unsound_votes(lines: [Line]) -> Int {
  var count = 0, is_ash_in = false, is_item_one = false
  for line in lines {
    if line is :ash_arrives | :ash_leaves { is_ash_in = line == :ash_arrives }
    if line is :item_one | :item_two | :item_ends { is_item_one = line == :item_one }
    is_eligible = is_ash_in and not (is_item_one and lines.has(:ash_aside))
    if line == :vote and not is_eligible { count += 1 }
  }

  count
}

test "from any notes, each unsound vote is flagged once in the checks and in the minutes" (
  steps: List<(Line, Bool)>,
) {
  var text = "Members: Ash, Birch\n23:55 Birch arrives", now = 23 * 60 + 55
  for (line, is_a_minute_later) in steps {
    if is_a_minute_later { now += 1 }
    text.add("\n{time_text(now)} {line.wording}")
  }

  expected = unsound_votes(steps.map(((line, _)) => line))
  expect checks_of(text, above: "").count(check => check.kind == :flagged_vote) == expected
  expect minutes_of(text, above: "").count("is flagged.") == expected
}
