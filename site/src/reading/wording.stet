// What every part of the reader shares.
import unicode

// Says what's wrong with a line, in a sentence for the clerk.
pub data Unreadable { why: Text }

pub fn unreadable(why: Str) -> Unreadable { Unreadable { why } }

pub fn stray_colon(head: Str, words: Str) -> Unreadable {
  unreadable("Leave out the colon, as in “{head} {words}”.")
}

// Lower case, with one space between words and no full stop at the end.
pub fn simplified(text: Str) -> Text {
  unicode.name_key(text).trim_suffix(".").words().list().join(" ")
}

// Simplifies a phrase as it shows, so with only plain spaces, and nothing that can't be seen.
pub fn as_seen(text: Str) -> Text {
  var seen = ""
  for letter in text.chars {
    if letter.is_space() { seen.push(' ') } else if not is_unseen(letter) { seen.push_char(letter) }
  }

  simplified(seen)
}

fn is_unseen(letter: Char) -> Bool {
  unicode.is_default_ignorable(letter) or unicode.category(letter) is :control | :format
}

// Words that should have been in the head may have a colon and a reason of their own.
pub fn before_colon(words: Str) -> Str { words.cut(':').0 }

// Splits "A, B (Parks and Gardens) and C" into three, leaving alone what's in parentheses.
pub fn split_list(text: Str) -> List<Text> {
  var parts = List<Text>(), part = "", depth = 0
  for word in text.replace(",", ", ").replace(";", "; ").words() {
    depth += word.count("(") - word.count(")")
    is_joining = depth <= 0 and word.lower_ascii() is "and" | "&"
    is_ending = depth <= 0 and (word.ends_with(",") or word.ends_with(";"))
    if not is_joining {
      part.add(" {if is_ending { word[..word.size - 1] } else { word }}")
    }

    if is_joining or is_ending { parts.push(replace(edit part, "")) }
  }

  parts.push(part)
  parts.map(each_part => Text(each_part.trim())).filter(each_part => not each_part.is_empty())
}

// Splits "for A, B (Parks; Trees); against C" into two, leaving alone what's in parentheses.
pub fn split_at_semicolons(text: Str) -> List<Text> {
  var parts = List<Text>(), part = "", depth = 0
  for letter in text.chars {
    if letter == '(' { depth += 1 }
    if letter == ')' { depth -= 1 }
    if letter == ';' and depth <= 0 {
      parts.push(replace(edit part, ""))
    } else {
      part.push_char(letter)
    }
  }

  parts.push(part)
  parts.map(each_part => Text(each_part.trim())).filter(each_part => not each_part.is_empty())
}

// Whether a list has both commas and semicolons outside brackets, as "Ash, Ann; Birch, Bo" does.
pub fn mixes_separators(list: Str) -> Bool {
  var outside = "", depth = 0
  for letter in list.chars {
    match letter {
      '(' => depth += 1
      ')' => depth -= 1
      else => if depth <= 0 { outside.push_char(letter) }
    }
  }

  outside.has(',') and outside.has(';')
}

// Whether a name goes on after its brackets, or never closes them. What follows an opening bracket
// isn't acted on, so either could hide another name or a deed.
pub fn overruns_brackets(name: Str) -> Bool {
  rest = name.cut('(').1 else return false
  var depth = 1
  for letter in rest.chars {
    match letter {
      '(' => depth += 1
      ')' if depth > 0 => depth -= 1
      ' ' | '.' => {}
      else => if depth == 0 { return true }
    }
  }

  depth > 0
}

expect split_list("Ann,Bo (Parks, Trees and Paths), and Cy; Di ")
  == ["Ann", "Bo (Parks, Trees and Paths)", "Cy", "Di"]

expect split_list(" , ").is_empty()
expect simplified(" Stands   ASIDE.") == "stands aside"
