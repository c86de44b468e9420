// What an item's number is made of. Two ways of typing one that look alike have to be read alike,
// or a member who stood aside for the first would count in the second.
import unicode
import ../rules/notes { ItemNumber, covers }
import ./resuming { contains_step_for_one, step_for_several }
import ./wording { unreadable }

const punctuation = [",", ".", ";", "-"]

pub const how_to_take_together =
  "Write items that are taken together as “Items 5 and 6: Their title”."

// Whether a word is meant as a number. If it is, `read_number` says whether it's a sound one.
pub fn looks_like_number(word: Str) -> Bool {
  // "4," or "4(resumed)" would be an item apart from 4, with its own minutes, and nobody standing
  // aside. This also rules out "4(amended)", which has "ended" in it.
  if punctuation.any(mark => with_plain_dashes(word).ends_with(mark)) { return false }
  if contains_step_for_one(word) { return false }
  starts_with_digit(word) and not word.has(' ')
}

pub fn starts_with_digit(text: Str) -> Bool { text.get(0) is some('0'..='9') }

// Every number in the notes has come through here.
pub fn read_number(typed: Str) -> ItemNumber {
  number = with_plain_dashes(typed)
  if is_well_formed(number) { return number }
  fail unreadable(
    "“{typed}” isn’t an item’s number, which may hold only letters, digits, paired brackets, slashes, dashes and single stops. {how_to_take_together}"
  )
}

// Reads one of the numbers on an Items line. There "6(end)" may be meant to end the items, so it's
// refused. One item can't "end", so "Item 6(end)" is only a number.
pub fn read_listed_number(typed: Str) -> ItemNumber {
  refuse_range(typed)
  words = unicode.split_where(typed, letter => not unicode.is_letter(letter))
  if not looks_like_number(typed) or words.any(word => step_for_several(word) is not none) {
    fail unreadable("“{typed}” isn’t an item’s number. {how_to_take_together}")
  }

  read_number(typed)
}

// Whether it holds only letters, digits, paired brackets, slashes, plain dashes and single stops.
fn is_well_formed(number: Str) -> Bool {
  var closers = List<Char>(), is_in_letter = false
  for letter in number.chars {
    // An accent or a vowel sign is part of the letter that it follows.
    is_in_letter =
      unicode.is_letter(letter) or (is_in_letter and unicode.mark_category(letter) is not none)
    match letter {
      '(' => closers.push(')')
      '[' => closers.push(']')
      ')' | ']' => if closers.pop() != letter { return false }
      '/' | '-' | '.' => {}
      else => if not (is_in_letter or unicode.is_digit(letter)) { return false }
    }
  }

  closers.is_empty() and not number.contains("..")
}

// A range would be read as one number, which lets in whoever stood aside for the items in it.
pub fn refuse_range(typed: Str) {
  if is_range(typed) {
    fail unreadable("“{typed}” is a range. Give each number, as in “Items 5, 6 and 7”.")
  }
}

// "5 to 7", "5-7", "5--7" and "5a–c" are ranges, but the dash in "4-b" is part of one number.
fn is_range(text: Str) -> Bool {
  var dashed = with_plain_dashes(text)
  for mark in [" to ", " through ", "...", "..", "…"] { dashed = dashed.replace(mark, "-") }
  joined = dashed.replace(" ", "")
  (from, some(rest)) = joined.cut('-') else return false
  to = unicode.trim_where(rest, mark => mark == '-')
  if not starts_with_digit(from) or to.is_empty() { return false }
  starts_with_digit(to) or not from[from.size - 1].is_digit()
}

pub fn with_plain_dashes(text: Str) -> Text { unicode.split_where(text, is_dash).join("-") }

// Unicode files the minus signs, the swung dash and the hyphen bullet apart from the other dashes.
fn is_dash(letter: Char) -> Bool {
  unicode.category(letter) == :dash_punctuation
    or letter is '−' | '⁻' | '₋' | '˗' | '➖' | '⁓' | '⁃'
}

// Whether an item, or one of its parts, is on either side of a slash or a dash in a number. So 4
// and 5 are sides of "4/5a", and so is 5/6 of "4-5/6". A number with neither is its own only side.
pub fn has_side(number: Str, item: Str) -> Bool {
  if starts_with_side(number, item) { return true }
  for at, byte in number.bytes {
    if is_joiner(byte) and starts_with_side(number[at + 1..], item) { return true }
  }

  false
}

fn starts_with_side(number: Str, item: Str) -> Bool {
  if covers(item, number) { return true }
  rest = number.strip_prefix(item) else return false
  rest.get(0) is some(next) and is_joiner(next)
}

fn is_joiner(byte: u8) -> Bool { byte is '/' | '-' }
