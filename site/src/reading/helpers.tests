// Reads one line, without its time, in a meeting of three members and a clerk.
import ../rules/notes { Event }
import ./grammar { read_events }
import ./roll { Roll, read_participant }

pub fn read(line: Str) -> List<Event> { read_among(["Ann Ash", "Bo Birch", "Cy Cole"], line) }

pub fn read_among(members: [Text], line: Str) -> List<Event> {
  var people = Roll()
  for name in members { people.add(read_participant(name), true) }
  people.add(read_participant("Di Dale (Clerk)"), false)
  (head, words) = line.cut(':')
  read_events(head, (words else "").trim(), people)
}

pub fn read_if_possible(line: Str) -> List<Event>? {
  some(read(line)) catch _ { none }
}

pub table Word | wording: Str {
  birch        | "Birch"
  joining      | "and"
  comma        | ","
  leaves       | "leaves"
  stands_aside | "stands aside"
  declares     | "declares an interest"
  denial       | "does not"
}

pub type Words = List<Word> where it.size <= 5
