// Standing aside and an item's total both go by its number, so a slip in one mustn't go unnoticed.
import ./helpers { listed_for }

fn interrupted(line: Str) -> Text {
  [
    "18:00 Present: all / 18:00 Item 1 / 18:01 Cole stands aside / 18:05 Item 2",
    "18:10 {line} / 18:11 Ash moves: Paint it. / 18:12 Vote: 4 for / 18:20 Close",
  ].join(" / ")
}

test "a word that's run into an item's number is refused" {
  line = each("Item 1,resumed", "Item 1(resumed)", "Item 1–ends")
  expect listed_for(interrupted(line))
    == ["5: Write an item as “Item 4: Its title”, “Item 4 resumed” or “Item 4 ends”."]
}

test "resuming an item that was never called is queried" {
  number = each("01", "1)", "11")
  expect listed_for(interrupted("Item {number} resumed"))
    == ["5: Item {number} wasn’t called before, so is taken as a new item. Is its number right?"]
}
