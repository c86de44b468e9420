import ./helpers { Words, read, read_if_possible }
import ./wording { Unreadable }

test "words after a name's brackets aren't dropped, and nor are those after an unclosed one" {
  line = each(
    "Ash (Chair) declares a pecuniary interest and leaves",
    "Ash (Chair) does not stand aside",
    "Ash (Chair) stands aside and Cole leaves",
    "Ash (Chair stands aside and leaves",
    "Present: all except Cole (unwell) Birch",
    "Present: all except Cole (unwell, Birch",
    "Apologies: Cole (unwell). Birch (away)",
  )
  expect read(line) fails Unreadable { .. }
}

test "a name may have several brackets, which may hold anything" {
  brackets = each("(ill, Birch says)", "(ill) (again).", "(ill (flu) until 18:30)", "()")
  expect read("Apologies: Cole {brackets}, Ash") == [:apologises(2), :apologises(0)]
  expect read("Present: all except Ash and Cole {brackets}") == [:present(:all_except([0, 2]))]
}

test "brackets after a name make no difference to how the rest of its line is read" (words: Words) {
  start = each("Ash", "Apologies: Ash", "Present: all except Ash")
  rest = words.map(word => Text(word.wording)).join(" ")
  expect read_if_possible("{start} (unwell) {rest}") == read_if_possible("{start} {rest}")
}

test "a colon inside a role's brackets doesn't turn a departure into a speech" {
  expect read("Dale (Clerk: acting) leaves") fails Unreadable { .. }
}

test "wherever a name may be, it's refused unless its brackets are closed" (words: Words) {
  (start, end) = each(
    ("", ": hello"),
    ("", " leaves"),
    ("Ash and ", " stand aside: own it"),
    ("Present: Ash, ", ""),
    ("Present: all except ", ""),
    ("Apologies: ", "."),
  )
  expect read("{start}Dale (Clerk){end}") succeeds

  inside = each("", ":") + words.map(word => " {word.wording}").join("")
  expect read("{start}Dale (Clerk{inside}{end}") fails Unreadable { .. }
}
