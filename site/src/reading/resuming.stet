// How a line says that an item is resumed, or that it ends.
import unicode
import ./wording { as_seen, before_colon, simplified }

pub type Step = resumes | ends

// Each case's name is the word itself. Several items can "resume" or "end", but one can't.
table StepWord | step: Step | suits_one_item: Bool {
  resume       | :resumes   | false
  resumes      | :resumes   | true
  resumed      | :resumes   | true
  continued    | :resumes   | true
  end          | :ends      | false
  ends         | :ends      | true
  ended        | :ends      | true
  adjourned    | :ends      | true
  deferred     | :ends      | true
}

// What a word means after "Item 4".
pub fn step_for_one(word: Str) -> Step? {
  known = try StepWord.from_name(word)
  if known.suits_one_item { known.step } else { none }
}

// What a word means after "Items 5 and 6", where all of the table's will do.
pub fn step_for_several(word: Str) -> Step? { StepWord.from_name(word)?.step }

// Whether it has a word that suits one item, even inside a longer word.
pub fn contains_step_for_one(text: Str) -> Bool {
  StepWord.all.any(word => word.suits_one_item and text.contains(word.name))
}

// How plainly a line that calls an item says that it's resumed. Words that may only be about
// resuming shouldn't become a title, so a mention is enough for that rule. But a mention may be
// part of a new item's title, as in "Item 9: Roof (continued)", so the queries go by what's stated.
pub type Resumption =
  // As in "Item 4 resumed", "Item 4: resumed" or "Item 4: resumed: after tea".
  | stated
  // Punctuation sets the word apart, as in "Kiosk (continued)" or "continued, after tea". The line
  // "Item 4: resume" is only a mention too, since its word doesn't suit one item.
  | mentioned
  // As in "Item 4: Continued funding".
  | unsaid

pub fn resumption_in(line: Str) -> Resumption {
  (head, after) = line.cut(':')
  if step_for_several(as_seen(head).cut_last(' ').1 else "") == :resumes { return :stated }
  words = after else return :unsaid
  if step_for_one(simplified(before_colon(words))) == :resumes { return :stated }

  seen = as_seen(words)
  phrases = unicode.split_where(seen, letter => letter != ' ' and not unicode.is_word_char(letter))
  is_mentioned = phrases.any(phrase => step_for_several(phrase.trim()) == :resumes)
  if is_mentioned { :mentioned } else { :unsaid }
}

// Whether a line gives no title but its item's own, ignoring capitals, spacing and an added word
// for resuming. "Kiosk (continued)" and "Roof (continued)" both mention resuming, so it takes the
// item's title to tell that only the second may have the wrong number.
pub fn is_same_title(given: Str, own: Str) -> Bool {
  (typed, kept) = (simplified(given).replace(" ", ""), simplified(own).replace(" ", ""))
  added = unicode.trim_where(typed.trim_prefix(kept), letter => not unicode.is_word_char(letter))
  typed == kept or step_for_one(added) == :resumes
}
