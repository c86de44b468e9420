// Queries on the lines that call, resume and end items.
import ../../reading/numbers { has_side }
import ../../reading/record { Record }
import ../../reading/resuming { is_same_title, resumption_in }
import ../../rules/notes { ItemId, ItemNumber }
import ../../rules/quorum
import ../agenda { heading_for, name_for, numbers_of }
import ../phrases { in_a_list }

// An ending that gave the right numbers has left no item under way.
pub fn ending_query(record: Record, moment: Size) -> Text? {
  :ends_item(some(numbers)) = record.meeting.notes[moment].event else return none
  ends_nothing(numbers, numbers_of(record.meeting, try record.meeting.scenes[moment].item))
}

fn ends_nothing(named: [ItemNumber], under_way: [ItemNumber]) -> Text {
  if named.all(number => under_way.has(number)) {
    return "{heading_for(under_way)} are being taken together, so this ends nothing. Give all their numbers, or write “Item ends”."
  }

  state = if named.size == 1 { "isn’t under way" } else { "aren’t under way together" }
  "{heading_for(named)} {state}, so this ends nothing."
}

// A slip in the number would let in the members who stood aside for the item that was meant.
pub fn resumption_query(record: Record, moment: Size) -> Text? {
  notes = record.meeting.notes
  :calls_item(numbers) = notes[moment].event else return none
  scenes = record.meeting.scenes
  was_called = scenes[..moment].any(scene => scene.item == scenes[moment].item)
  if was_called or resumption_in(record.wording_at(moment)) != :stated { return none }
  if numbers.size > 1 {
    return "{heading_for(numbers)} weren’t called together before, so are taken as a new entry. Are their numbers right?"
  }

  if scenes[..moment].any(scene => scene.item is some(item) and item.numbers.has(numbers[0])) {
    return "{heading_for(numbers)} wasn’t called alone before, so is taken as a new entry. Is a number missing?"
  }

  "{heading_for(numbers)} wasn’t called before, so is taken as a new item. Is its number right?"
}

// "Item 5/6" is an item of its own, which lets in the wrong members if items 5 and 6 were meant.
pub fn joined_number_query(record: Record, moment: Size) -> Text? {
  meeting = record.meeting
  :calls_item(numbers) = meeting.notes[moment].event else return none
  asides = quorum.members(meeting).filter_map(member => {
    sides = meeting.asides_of(member).filter(item => numbers.any(number => has_side(number, item)))
    if sides.is_empty() or meeting.has_stood_aside(member, meeting.scenes[moment].item) {
      return none
    }

    some("{record.name(member)} stood aside for {name_for(sides)}")
  })

  if asides.is_empty() { return none }
  "{in_a_list(asides)}, but not for {name_for(numbers)}. A slash or a dash doesn’t take items together. Is the number right?"
}

// A slip in the number would merge two items.
pub fn title_query(record: Record, moment: Size) -> Text? {
  note = record.meeting.notes[moment]
  :calls_item(typed) = note.event else return none
  if note.words.is_empty() or resumption_in(record.wording_at(moment)) == :stated { return none }

  item = ItemId.of(typed)
  titled = try agenda.titled_at(record, item)
  title = record.meeting.notes[titled].words
  if moment < titled or is_same_title(note.words, title) { return none }
  numbers = numbers_of(record.meeting, item)
  if numbers.size > 1 {
    return "{heading_for(numbers)} are already “{title}”, so this is taken as more of them. Are the numbers right?"
  }

  "{heading_for(numbers)} is already “{title}”, so this is taken as more of it. Is the number right?"
}
