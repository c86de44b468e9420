// What every part of the reader shares.
import unicode

// Says what's wrong with a line, in a sentence for the clerk.
pub data Unreadable { why: Text }

pub fn unreadable(why: Str) -> Unreadable { Unreadable { why } }

pub fn stray_colon(head: Str, words: Str) -> Unreadable {
  unreadable("Leave out the colon, as in “{head} {words}”.")
}

// Lower case, with one space between words and no full stop at the end.
pub fn simplified(text: Str) -> Text {
  unicode.name_key(text).trim_suffix(".").words().list().join(" ")
}

// Simplifies a phrase as it shows, so with only plain spaces, and nothing that can't be seen.
pub fn as_seen(text: Str) -> Text {
  var seen = ""
  for letter in text.chars {
    if letter.is_space() { seen.push(' ') } else if not is_unseen(letter) { seen.push_char(letter) }
  }

  simplified(seen)
}

fn is_unseen(letter: Char) -> Bool {
  unicode.is_default_ignorable(letter) or unicode.category(letter) is :control | :format
}

// Words that should have been in the head may have a colon and a reason of their own.
pub fn before_colon(words: Str) -> Str { words.cut(':').0 }

// Splits "A, B (Parks and Gardens) and C" into three, leaving alone what's in parentheses.
pub fn split_list(text: Str) -> List<Text> {
  // The last word gets a space too, so that a comma in brackets that never close doesn't end it.
  var spaced = ""
  for word in text.replace(",", ", ").replace(";", "; ").words() { spaced.add("{word} ") }

  var parts = List<Text>(), part = ""
  for word in split_outside_brackets(spaced, ' ') {
    is_joining = word.lower_ascii() is "and" | "&"
    is_ending = word.ends_with(",") or word.ends_with(";")
    if not is_joining {
      part.add(" {if is_ending { word[..word.size - 1] } else { word }}")
    }

    if is_joining or is_ending { parts.push(replace(edit part, "")) }
  }

  parts.push(part)
  parts.filter_map(each_part => trimmed(each_part))
}

// Splits "for A, B (Parks; Trees); against C" into two, leaving alone what's in parentheses.
pub fn split_at_semicolons(text: Str) -> List<Text> {
  split_outside_brackets(text, ';').filter_map(part => trimmed(part))
}

// It's none if nothing is left.
fn trimmed(part: Str) -> Text? {
  kept = part.trim()
  if kept.is_empty() { none } else { Text(kept) }
}

// Whether a list has both commas and semicolons outside brackets, as "Ash, Ann; Birch, Bo" does.
pub fn mixes_separators(list: Str) -> Bool {
  split_outside_brackets(list, ',').size > 1 and split_outside_brackets(list, ';').size > 1
}

// Whether a name goes on after its brackets, or never closes them. What follows an opening bracket
// isn't acted on, so either could hide another name or a deed.
pub fn overruns_brackets(name: Str) -> Bool {
  opening = name.find('(') else return false
  rest = name[opening..]
  strays = find_outside_brackets(rest, byte => byte is not ('(' | ' ' | '.'))
  not strays.is_empty() or rest.count("(") > rest.count(")")
}

fn split_outside_brackets(text: Str, separator: u8) -> List<Str> {
  var parts = List<Str>(), start = 0
  for at in find_outside_brackets(text, byte => byte == separator) {
    parts.push(text[start..at])
    start = at + 1
  }

  parts.push(text[start..])
  parts
}

// The positions of the wanted bytes that come while no round bracket is open.
fn find_outside_brackets(text: Str, is_wanted: fn(u8) -> Bool) -> List<Size> {
  var found = List<Size>(), depth = 0
  for at, byte in text.bytes {
    if depth <= 0 and is_wanted(byte) { found.push(at) }
    if byte == '(' { depth += 1 }
    if byte == ')' { depth -= 1 }
  }

  found
}

expect split_list("Ann,Bo (Parks, Trees and Paths), and Cy; Di ")
  == ["Ann", "Bo (Parks, Trees and Paths)", "Cy", "Di"]

expect split_list(" , ").is_empty()
expect split_list("Ann, Bo (Parks,") == ["Ann", "Bo (Parks,"]
expect split_list("Ann), Bo (Parks, Cy") == ["Ann)", "Bo (Parks", "Cy"]
expect overruns_brackets("Ann (Chair))") and not overruns_brackets("Ann) (Chair).")
expect simplified(" Stands   ASIDE.") == "stands aside"
