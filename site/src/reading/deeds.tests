import ./helpers { read, read_if_possible }
import ./wording { Unreadable }

test "a line can have several people, deeds and items" {
  expect read("Ash, Bo Birch and Cole leave") == [:leaves(0), :leaves(1), :leaves(2)]
  expect read("Ash stands aside and leaves: owns it") == [:stands_aside(0, none), :leaves(0)]
  expect read("Ash stands aside for items 5 and 6")
    == [:stands_aside(0, "5"), :stands_aside(0, "6")]
  expect read("Ash declares an interest in item 5 and stands aside")
    == [:declares(0, "5"), :stands_aside(0, "5")]
}

test "speeches, motions and amendments" {
  expect read(each("Clerk: the figures: all of them", "Dale speaks")) == [:speaks(3)]
  expect read("Ash moves: That we sell") == [:moves(0)]
  expect read("Birch moves an amendment: Add “not”") == [:amends(1)]
}

test "a speaker's name may have their role after it, but nothing that could be a deed" {
  expect read("Dale (Clerk): the figures") == [:speaks(3)]
  line = each(
    "Cole (stands aside): owns it",
    "Cole (from 18:30) arrives",
    "Ash (Clerk): hello",
    "Dale (Clerk) levaes: ill",
  )
  expect read(line) fails Unreadable { .. }
}

test "a member who goes, and returns for a later item, isn't brought back at once" {
  line =
    each("Cole leaves and returns for item 2", "Cole stands aside, leaves and returns for item 2")
  expect read(line) fails Unreadable { .. }
}

table Deed     | wording: Str {
  arrives      | "arrived"
  returns      | "returns"
  leaves       | "leaves"
  stands_aside | "stands aside"
  declares     | "declares an interest"
  finishes     | "finishes"
}

type Deeds = List<Deed> where it.size <= 2

test "any deed can name an item, but for a coming in that follows another deed" (
  before: Deeds,
  deed: Deed,
  after: Deeds,
) {
  clauses = before.map(other => Text(other.wording))
    + ["{deed.wording} {each("for item 2", "for items 2 and 3")}"]
    + after.map(other => Text(other.wording))
  is_yet_to_happen = deed is :arrives | :returns and not before.is_empty()
  expect (read_if_possible("Cole {clauses.join(", ")}") is none) == is_yet_to_happen
}
