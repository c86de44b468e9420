// The items of business, as the notes called them.
import ../rules/clock { Span }
import ../rules/meeting { Meeting }
import ../rules/notes { ItemNumber }
import ../rules/plain
import ../rules/timing

pub data Item {
  key number: ItemNumber,
  title: Text,
  // Its place among the items, in the order that they were first called.
  position: Size,
  called: Size,
  minutes: Int,
  sittings: List<Span>,
}

pub fn Item.label(self) -> Text {
  if @title.is_empty() { "Item {@number}" } else { "Item {@number}: {@title}" }
}

// From when it was first called until it was last left, with any interruptions.
pub fn Item.whole_span(self) -> Span {
  Span { from: @sittings[0].from, to: @sittings[@sittings.size - 1].to }
}

// An item keeps the first title that it's given.
pub fn title_of(meeting: Meeting, number: ItemNumber) -> Text {
  for note in meeting.notes {
    if note.event == :calls_item(number) and not note.words.is_empty() { return note.words }
  }

  ""
}

pub fn items(meeting: Meeting) -> List<Item> {
  claim every item in result {
    item.minutes == plain.item_minutes(meeting.notes, meeting.notes.size, item.number)
  }

  claim every note in meeting.notes {
    if note.event is :calls_item(number) {
      any item in result { item.number == number }
    }
  }

  var found = Map<ItemNumber, Item>()
  for moment, note in meeting.notes {
    invariant every number, item in found { item.number == number }
    invariant every earlier in meeting.notes[..moment] {
      if earlier.event is :calls_item(number) { found.has(number) }
    }

    :calls_item(number) = note.event else continue
    if found.has(number) { continue }

    position = found.size
    found[number] = Item {
      number,
      title: title_of(meeting, number),
      position,
      called: moment,
      minutes: timing.item_minutes(meeting, number),
      sittings: timing.sittings(meeting, number),
    }
  }

  found.values()
}
