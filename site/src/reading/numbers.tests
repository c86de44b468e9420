// Tries numbers of every kind, in each place where a line can give one.
import unicode
import ../rules/notes { Event, ItemNumber }
import ./record { read_record }

table Place | wording: Str                              | is_after_items: Bool {
  call      | "Item #"                                  | false
  titled    | "Item #: Kiosk"                           | false
  resumed   | "Item # resumed."                         | false
  ended     | "Item # ends"                             | false
  first     | "Items # and 99"                          | true
  last      | "Items 98, 99 and #: Kiosk"               | true
  all_ended | "Items 99 and # end"                      | true
  aside     | "Cole stands aside for item # and leaves" | false
  declared  | "Cole declares an interest in items # and 99: kin" | true
  listed    | "Cole stands aside for items 99 and #"    | true
  moved     | "Cole moves on item #: Approve."          | false
}

// It's none if the line is unreadable.
fn read_line(line: Str) -> List<Event>? {
  record = read_record("Members: Cy Cole\n18:00 {line}")
  if record.problems.is_empty() { record.meeting.notes.map(note => note.event) } else { none }
}

fn Place.read(self, number: Str) -> List<Event>? { read_line(@wording.replace("#", number)) }

fn Place.meaning(self, number: ItemNumber) -> List<Event> {
  match self {
    :call | :titled | :resumed => [:calls_item([number])]
    :ended => [:ends_item([number])]
    :first => [:calls_item([number, "99"])]
    :last => [:calls_item(["98", "99", number])]
    :all_ended => [:ends_item(["99", number])]
    :aside => [:stands_aside(0, number), :leaves(0)]
    :declared => [:declares(0, number), :declares(0, "99")]
    :listed => [:stands_aside(0, "99"), :stands_aside(0, number)]
    :moved => [:moves(0)]
  }
}

fn characters_with(property: Str) -> List<Char> {
  ranges = unicode.property_ranges(property) else panic("no such property")
  ranges.chunks(2).list().flat_map(ends => List.filled_by(ends[1] - ends[0] + 1, step => {
    Char.of(u32(ends[0] + step)) else panic("not a character")
  }))
}

test "every character that can't be seen is ignored, wherever it is in a number" {
  unseen = ["Default_Ignorable_Code_Point", "Format", "Control"].flat_map(characters_with)
  for index, hidden in unseen.filter(letter => not letter.is_space()) {
    place = Place.all[index % Place.all.size]
    expect place.read("{hidden}1{hidden}5.{hidden}2{hidden}") == place.meaning("15.2")
  }
}

test "such characters make no difference to any number, sound or not" (
  pieces: Pieces,
  gaps: List<(u8, Bool)>,
) {
  var typed = [Text("5")] + pieces.map(piece => Text(piece.typed))
  plain = typed.join("")
  for (at, is_mark) in gaps {
    typed.insert(Int(at) % (typed.size + 1), if is_mark { "\u{200e}" } else { "\u{200b}" })
  }

  for place in Place.all {
    expect place.read(typed.join("")) == place.read(plain)
    expect place.read(" \u{ad} {plain}") == place.read(plain)
  }
}

test "a space of any width ends a number" {
  for space in characters_with("Space_Separator") {
    for place in Place.all { expect place.read("5{space}") == place.meaning("5") }
  }
}

test "every kind of dash is the same dash" {
  for dash in characters_with("Dash") + ['\u{2d7}', '\u{2043}', '\u{2796}'] {
    for place in Place.all {
      expect place.read("5{dash}a") == place.meaning("5-a")
      expect place.read("5{dash}") is none
      expect place.read("5{dash}7")
        == if place.is_after_items { none } else { some(place.meaning("5-7")) }
    }

    expect read_line("Items 5-a and 5{dash}a") is none
  }
}

test "between two digits, no punctuation or symbol is read but a slash, a dash or a stop" {
  dashes = characters_with("Dash") + ['\u{2d7}', '\u{2043}', '\u{2796}']
  for mark in ["Punctuation", "Symbol", "Other_Number"].flat_map(characters_with) {
    if dashes.has(mark) or mark is '/' | '.' | ':' { continue }
    expect read_line("Item 5{mark}6") is none
  }
}

table Piece    | typed: Str | kept: Str {
  digit        | "7"        | "7"
  letter       | "B"        | "b"
  accented     | "e\u{301}" | "é"
  hindi        | "कि"       | "कि"
  slash        | "/"        | "/"
  dash         | "–"        | "-"
  stop         | "."        | "."
  open         | "("        | "("
  close        | ")"        | ")"
  open_square  | "["        | "["
  close_square | "]"        | "]"
  paired       | "(a)"      | "(a)"
  star         | "*"        | "*"
}

type Pieces = List<Piece> where it.size <= 6

// Brackets are paired if taking out each innermost pair, over and over, leaves none.
fn is_sound(number: Str) -> Bool {
  var brackets = unicode.split_where(number, mark => mark is not ('(' | ')' | '[' | ']')).join("")
  for _ in 0..number.size { brackets = brackets.replace("()", "").replace("[]", "") }
  brackets.is_empty() and not number.contains("..") and not number.has('*')
}

test "a number is read just if it holds only what a number may, and isn't a range" (
  pieces: Pieces,
) {
  typed = "5{pieces.map(piece => Text(piece.typed)).join("")}1"
  kept = "5{pieces.map(piece => Text(piece.kept)).join("")}1"
  is_range = pieces.find(:dash) is some(at) and {
    is_after_digit = at == 0 or pieces[at - 1] == :digit
    not is_after_digit or (pieces[at..].first_where(piece => piece != :dash) else :digit) == :digit
  }

  for place in Place.all {
    is_read = is_sound(kept) and not (is_range and place.is_after_items)
    expect place.read(typed) == if is_read { some(place.meaning(kept)) } else { none }
  }
}

test "a speech that mentions an odd number or a range is still a speech" {
  words = each("Thanks for item 5&6", "I object on items 5-7", "Spoke on item 5*, and at length")
  expect read_line("Cole: {words}") == [:speaks(0)]
}
