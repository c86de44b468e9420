// Reads a line that calls, resumes or ends an item, or several that are taken together.
import ../rules/notes { Event, ItemNumber }
import ./numbers {
  how_to_take_together, looks_like_number, read_listed_number, read_number, starts_with_digit,
  with_plain_dashes,
}
import ./resuming { step_for_one, step_for_several }
import ./wording { Unreadable, before_colon, simplified, split_list, stray_colon, unreadable }

// Reads what follows "Item", such as "4", "4 resumed" or "adjourned".
pub fn read_item(rest: Str, words: Str) -> Event {
  (first, after) = rest.cut(' ')
  number = if looks_like_number(first) { some(read_number(first)) } else { none }
  step = if number is none { rest } else { after else "" }
  if step_for_one(step) == :ends {
    return :ends_item(if number is some(ended) { [ended] } else { none })
  }

  if step.is_empty() and step_for_one(simplified(before_colon(words))) == :ends {
    fail stray_colon("Item {rest}", words)
  }

  if number is some(called) and (step.is_empty() or step_for_one(step) == :resumes) {
    return :calls_item([called])
  }

  advice = "Write an item as “Item 4: Its title”, “Item 4 resumed” or “Item 4 ends”."
  has_another_number = (after else "").words().any(word => starts_with_digit(word))
  fail unreadable(if has_another_number { "{advice} {how_to_take_together}" } else { advice })
}

// Reads what follows "Items", such as "5 and 6", "5, 6 and 7a resumed" or "5 and 6 end".
pub fn read_items(rest: Str, words: Str) -> Event {
  (list, last) = rest.cut_last(' ')
  step = last else ""
  if step_for_several(step) == :ends { return :ends_item(read_item_list(list)) }
  if step_for_several(step) == :resumes { return :calls_item(read_item_list(list)) }

  numbers = read_item_list(rest)
  if step_for_several(simplified(before_colon(words))) == :ends {
    fail stray_colon("Items {rest}", words)
  }

  :calls_item(numbers)
}

// An item that's left off the list would let in the members who stood aside for it, so the list is
// read whole or refused.
fn read_item_list(list: Str) -> List<ItemNumber> {
  claim if succeeds {
    result == split_list(list).map(with_plain_dashes) and result.size >= 2
  }

  claim if succeeds {
    every later in 0..result.size {
      every earlier in 0..later { result[earlier] != result[later] }
    }
  }

  var numbers = List<ItemNumber>()
  for typed in split_list(list) {
    number = read_listed_number(typed)
    if numbers.has(number) { fail unreadable("Item {number} is given twice.") }
    numbers.push(number)
  }

  if numbers.size < 2 { fail too_few_numbers() }
  if not with_plain_dashes(list).ends_with(numbers[numbers.size - 1]) {
    fail unreadable("The list has to end with a number. {how_to_take_together}")
  }

  numbers
}

pub fn too_few_numbers() -> Unreadable {
  unreadable("“Items” needs two numbers or more, as in “Items 5 and 6”. For one, write “Item 5”.")
}
