// Reads what follows "Present:".
import ../rules/notes { Listing, Person }
import ./names { find_people_with_roles, read_names }
import ./roll { Roll }
import ./wording { simplified, unreadable }

// Reads a list of names, "all", or "all except" and a list.
pub fn read_present(words: Str, roll: Roll) -> Listing {
  phrase = simplified(words)
  missing = match phrase.strip_prefix("all except ") {
    some(names) => read_names(names, roll)
    none if phrase == "all" => List<Person>()
    none => return :named(read_names_present(words, roll))
  }

  members = List.filled_by(roll.member_count, member => Person(member))
  if members.all(member => missing.has(member)) {
    fail unreadable("That leaves nobody from the Members line.")
  }

  :all_except(missing)
}

fn read_names_present(text: Str, roll: Roll) -> List<Person> {
  advice = "Give a later arrival or a departure a timed line of its own."
  find_people_with_roles(text, roll, advice)
}
