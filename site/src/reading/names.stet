// Finds the people in a list of names.
import ../rules/notes { Person }
import ./roll { Roll, read_participant }
import ./wording { overruns_brackets, split_list, unreadable }

fn find_people(text: Str, roll: Roll) -> List<Person> {
  spec names = split_list(text)
  claim if succeeds { not result.is_empty() and result.size == names.size }
  claim if succeeds {
    every index, name in names { roll.is_meant(result[index], without_brackets(name)) }
  }

  people = split_list(text).map(name => roll.find(without_brackets(name)))
  if people.is_empty() { fail unreadable("This line needs a name.") }
  people
}

pub fn read_names(text: Str, roll: Roll) -> List<Person> {
  if split_list(text).first_where(overruns_brackets) is some(name) {
    fail unreadable("“{name}” can’t be read as one name. Is a comma or a bracket missing?")
  }

  find_people(text, roll)
}

pub fn without_brackets(name: Str) -> Str { name.cut('(').0.trim() }

// Brackets are never acted on, so where they could seem to change who is counted, they may hold
// only a role. `advice` says what to write instead.
pub fn find_people_with_roles(text: Str, roll: Roll, advice: Str) -> List<Person> {
  claim if succeeds {
    not result.is_empty() and every person: Person {
      result.has(person)
        == any name in split_list(text) { roll.is_meant(person, without_brackets(name)) }
    }
  }

  people = find_people(text, roll)
  for index, name in split_list(text) {
    person = people[index]
    if not brackets_hold_only_role(name, person, roll) {
      fail unreadable("Only {roll.name(person)}’s role can go in brackets here. {advice}")
    }
  }

  people
}

pub fn brackets_hold_only_role(name: Str, person: Person, roll: Roll) -> Bool {
  if not name.has('(') { return true }
  not overruns_brackets(name) and roll.has_role(person, read_participant(name).role)
}
