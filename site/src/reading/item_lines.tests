import ./helpers { read }
import ./wording { Unreadable }

test "items are called, resumed and ended" {
  expect read(each("Item 4b: Dues", "ITEM 4B resumed", "Item 4b.")) == [:calls_item(["4b"])]
  expect read("Item 4 adjourned") == [:ends_item(["4"])] and read("Item ends") == [:ends_item(none)]
  expect read("Meeting closed.") == [:close] and read("Recess: tea") == [:recess]
}

test "punctuation after an item's number doesn't make it another item" {
  line = each(
    "Item 4, resumed",
    "Item 4. Resumed",
    "Item 4; ends",
    "Item 4- resumed",
    "Item 4– ends",
    "Item 4— ends",
    "Ash stands aside for item 4. and leaves",
  )
  expect read(line) fails Unreadable { .. }
}

test "an item's number may have punctuation of its own" {
  number = each("4.1", "4(a)", "4-b", "4[a]")
  expect read("Item {number} resumed") == [:calls_item([number])]
  expect read("Ash stands aside for item {number}.") == [:stands_aside(0, number)]
}
