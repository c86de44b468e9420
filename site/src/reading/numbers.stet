// What an item's number is made of. Two ways of typing one that look alike have to be read alike,
// or a member who stood aside for the first would count in the second.
import unicode

pub fn with_plain_dashes(text: Str) -> Text { unicode.split_where(text, is_dash).join("-") }

// Unicode files the minus signs, the swung dash and the hyphen bullet apart from the other dashes.
fn is_dash(letter: Char) -> Bool {
  unicode.category(letter) == :dash_punctuation
    or letter is '−' | '⁻' | '₋' | '˗' | '➖' | '⁓' | '⁃'
}

// Whether it holds only letters, digits, paired brackets, slashes, plain dashes and single stops.
pub fn is_well_formed(number: Str) -> Bool {
  var closers = List<Char>(), is_in_letter = false
  for letter in number.chars {
    // An accent or a vowel sign is part of the letter that it follows.
    is_in_letter =
      unicode.is_letter(letter) or (is_in_letter and unicode.mark_category(letter) is not none)
    match letter {
      '(' => closers.push(')')
      '[' => closers.push(']')
      ')' | ']' => if closers.pop() != letter { return false }
      '/' | '-' | '.' => {}
      else => if not (is_in_letter or unicode.is_digit(letter)) { return false }
    }
  }

  closers.is_empty() and not number.contains("..")
}
