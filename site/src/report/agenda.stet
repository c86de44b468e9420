// The items of business, as the notes called them.
import ../reading/record { Record }
import ../reading/resuming { resumption_in }
import ../rules/clock { Span }
import ../rules/meeting { Meeting }
import ../rules/notes { ItemId, ItemNumber, only_the_order_is_ignored }
import ../rules/plain
import ../rules/timing
import ./phrases { in_a_list }

// One item, or several that are taken together.
pub data Item {
  key id: ItemId,
  // In the order that they were first given.
  numbers: List<ItemNumber>,
  title: Text,
  // Its place among the items, in the order that they were first called.
  position: Size,
  called: Size,
  minutes: Int,
  sittings: List<Span>,
}

pub fn Item.label(self) -> Text {
  if @title.is_empty() { heading_for(@numbers) } else { "{heading_for(@numbers)}: {@title}" }
}

// Gives "item 5" or "items 5 and 6".
pub fn name_for(numbers: [ItemNumber]) -> Text {
  "{if numbers.size == 1 { "item" } else { "items" }} {in_a_list(numbers)}"
}

// The same, to begin a sentence.
pub fn heading_for(numbers: [ItemNumber]) -> Text { "I{name_for(numbers)[1..]}" }

// From when it was first called until it was last left, with any interruptions.
pub fn Item.whole_span(self) -> Span {
  Span { from: @sittings[0].from, to: @sittings[@sittings.size - 1].to }
}

// Items that are taken together keep the order that they're first given.
pub fn numbers_of(meeting: Meeting, id: ItemId) -> List<ItemNumber> {
  for moment, note in meeting.notes {
    if note.event is :calls_item(numbers) and meeting.scenes[moment].item == id { return numbers }
  }

  panic("an item that's under way was called")
}

// The moment of the line that gives an item its title. That's the first to have one, but once the
// item has been called, the words of a line that resumes it aren't a title.
pub fn titled_at(record: Record, id: ItemId) -> Size? {
  var was_called = false
  for moment, note in record.meeting.notes {
    if note.event is not :calls_item(_) or record.meeting.scenes[moment].item != id { continue }
    is_resumption = was_called and resumption_in(record.wording_at(moment)) != :unsaid
    if not note.words.is_empty() and not is_resumption { return moment }
    was_called = true
  }

  none
}

pub fn items(record: Record) -> List<Item> {
  claim every item in result {
    item.minutes == plain.item_minutes(record.meeting.notes, record.meeting.notes.size, item.id)
  }

  claim every note in record.meeting.notes {
    if note.event is :calls_item(numbers) {
      any item in result { item.id == ItemId.of(numbers) }
    }
  }

  // Each has the numbers of the line that first called it, in that line's order.
  claim every item in result { is_as_first_called(item, record.meeting) }

  // The harm to rule out is one debate that's minuted twice, as items 5 and 6 and as items 6 and 5.
  claim every later in 0..result.size {
    every earlier in 0..later {
      not is_permutation(result[earlier].numbers, result[later].numbers)
    }
  }

  meeting = record.meeting
  var found = Map<ItemId, Item>()
  for moment, note in meeting.notes {
    invariant every id, item in found { item.id == id and is_as_first_called(item, meeting) }
    invariant every earlier in meeting.notes[..moment] {
      if earlier.event is :calls_item(numbers) { found.has(ItemId.of(numbers)) }
    }

    :calls_item(numbers) = note.event else continue
    id = ItemId.of(numbers)
    if found.has(id) { continue }

    position = found.size
    found[id] = Item {
      id,
      numbers,
      title: if titled_at(record, id) is some(titled) { meeting.notes[titled].words } else { "" },
      position,
      called: moment,
      minutes: timing.item_minutes(meeting, id),
      sittings: timing.sittings(meeting, id),
    }
  }

  listed = found.values()

  prove every one in listed {
    every other in listed {
      one.id == other.id or not is_permutation(one.numbers, other.numbers)
    }
  } by {
    only_the_order_is_ignored(one.numbers, other.numbers)
  }

  listed
}

spec fn is_as_first_called(item: Item, meeting: Meeting) -> Bool {
  item.id == ItemId.of(item.numbers)
    and item.called < meeting.notes.size
    and meeting.notes[item.called].event == :calls_item(item.numbers)
    and every earlier in meeting.notes[..item.called] {
      not (earlier.event is :calls_item(numbers) and ItemId.of(numbers) == item.id)
    }
}
