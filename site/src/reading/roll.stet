// The people that the notes may name.
import unicode
import ../rules/notes { Person }
import ./wording { simplified, unreadable }

const titles: List<Text> = [
  "cllr", "cllrs", "councillor", "councilor", "dr", "mr", "mrs", "ms", "the",
]

const usual_roles: List<Text> = [
  "chair", "vice chair", "vice-chair", "chairman", "mayor", "deputy mayor", "clerk", "secretary",
  "treasurer",
]

pub data Participant { name: Text, role: Text = "" }

// Reads "Amara Okafor" or "Amara Okafor (Chair)".
pub fn read_participant(text: Str) -> Participant {
  (name, role) = text.trim_suffix(".").cut('(')
  Participant { name: name.trim(), role: (role else "").trim().trim_suffix(")") }
}

// The first `member_count` people are members. The rest, such as officers, may speak but not vote.
pub type Roll { pub readonly people: List<Participant> = [], pub readonly member_count: Size = 0 }
  claim @member_count <= @people.size
  // The harm to rule out is one member who counts as two.
  claim every later in 0..@people.size {
    every earlier in 0..later {
      spelling(@people[earlier].name) != spelling(@people[later].name)
    }
  }

pub fn Roll.new() -> Roll { Roll {} }

pub fn Roll.add(edit self, participant: Participant, is_member: Bool) {
  spec members = (old @people)[..old @member_count]
  spec others = (old @people)[old @member_count..]
  claim fails
    == (participant.name.is_empty()
      or any other in old @people { is_whole_name(other, participant.name) })
  claim if fails { identical(self, old self) }
  claim if succeeds and is_member {
    @people == members + [participant] + others and @member_count == members.size + 1
  }

  claim if succeeds and not is_member {
    @people == members + others + [participant] and @member_count == members.size
  }

  if participant.name.is_empty() {
    fail unreadable("“({participant.role})” needs a name before it.")
  }

  if @people.any(other => spelling(other.name) == spelling(participant.name)) {
    fail unreadable("{participant.name} is listed twice, and is counted once.")
  }

  @people.insert(if is_member { @member_count } else { @people.size }, participant)
  if is_member { @member_count += 1 }
}

// Why a member who is about to be added may not be a person of their own.
pub fn Roll.query_about(self, participant: Participant) -> Text? {
  if usual_roles.has(spelling(participant.name)) {
    return "“{participant.name}” is counted as a member. If it’s a role, put it in brackets after a name."
  }

  (words, title) = (name_words(participant.name), title_of(participant.name))
  earlier = try @people[..@member_count].first_where(member => {
    name_words(member.name) == words and could_be_called(member, title)
  })

  "{earlier.name} and {participant.name} are counted as two members. Are they one person?"
}

pub fn Roll.name(self, person: Person) -> Str { @people[person].name }

pub fn Roll.is_member(self, person: Person) -> Bool { person < @member_count }

pub fn Roll.has_role(self, person: Person, typed: Str) -> Bool {
  role = @people[person].role
  not role.is_empty() and name_words(typed) == name_words(role)
}

// Finds someone by their whole name, or else by part of it or by their role. It never guesses
// between two people, since a wrong guess would change who was entitled to vote.
pub fn Roll.find(self, typed: Str) -> Person {
  claim if succeeds { result < @people.size }
  claim every person in 0..@people.size {
    (succeeds and result == person) == @is_meant(person, typed)
  }

  // The harm to rule out is a member whom no line can name, and who so can never stand aside.
  claim every person, participant in @people {
    if typed == participant.name { succeeds and result == person }
  }

  // Or a wife whose arrival brings in her husband.
  claim if succeeds and title_of(typed) is some(title) {
    (title_of(@people[result].name) else title) == title
  }

  wanted = spelling(typed)
  if @people.find_where(participant => spelling(participant.name) == wanted) is some(person) {
    return person
  }

  (words, title) = (name_words(typed), title_of(typed))
  everyone = List.filled_by(@people.size, person => Person(person))
  match everyone.filter(person => answers_to(@people[person], words, title)) {
    [person] => person
    [] => fail unreadable("“{typed}” isn’t on the Members or Others line.")
    [one, other, ..] => fail unreadable("“{typed}” could be {@name(one)} or {@name(other)}.")
  }
}

pub fn Roll.could_mean_someone(self, typed: Str) -> Bool {
  claim every person in 0..@people.size {
    if @is_meant(person, typed) { result }
  }

  (whole, words, title) = (spelling(typed), name_words(typed), title_of(typed))
  @people.any(
    participant => spelling(participant.name) == whole or answers_to(participant, words, title)
  )
}

// It's their whole name, or else it's nobody's, and they alone fit it.
pub spec fn Roll.is_meant(self, person: Int, typed: Str) -> Bool {
  if not (0 <= person < @people.size) { return false }
  is_whole_name(@people[person], typed) or every other, participant in @people {
    not is_whole_name(participant, typed)
      and fits(participant, name_words(typed), title_of(typed)) == (other == person)
  }
}

spec fn is_whole_name(participant: Participant, typed: Str) -> Bool {
  spelling(participant.name) == spelling(typed)
}

spec fn fits(participant: Participant, words: [Text], title: Text?) -> Bool {
  is_part_of_name = every word in words { name_words(participant.name).has(word) }
  is_other_title =
    title is some(typed) and title_of(participant.name) is some(listed) and typed != listed
  words.size > 0
    and (is_part_of_name or words == name_words(participant.role))
    and not is_other_title
}

fn answers_to(participant: Participant, wanted: [Text], title: Text?) -> Bool {
  claim result == fits(participant, wanted, title)

  own = name_words(participant.name)
  not wanted.is_empty()
    and (wanted.all(word => own.has(word)) or wanted == name_words(participant.role))
    and could_be_called(participant, title)
}

fn could_be_called(participant: Participant, title: Text?) -> Bool {
  title is none or (title_of(participant.name) else return true) == title
}

fn name_words(name: Str) -> List<Text> {
  words = spelling(name).words().list().map(word => Text(word))
  words.filter(word => not titles.has(word))
}

// A name's Mr, Mrs or Ms. It's the first of them, since initials such as MS may follow.
fn title_of(name: Str) -> Text? {
  spelling(name)
    .words()
    .list()
    .first_where(word => word is "mr" | "mrs" | "ms")
    .map(word => Text(word))
}

// A name without its capitals and stops, or the marks in which a word processor differs from a
// keyboard.
fn spelling(name: Str) -> Text {
  var letters = ""
  for letter in name.chars {
    match letter {
      '.' => letters.push(' ')
      '’' | '‘' | '\u{2bc}' => letters.push('\'')
      '\u{2010}' | '\u{2011}' | '–' => letters.push('-')
      else => if not unicode.is_default_ignorable(letter) { letters.push_char(letter) }
    }
  }

  simplified(letters)
}

// The first letters of someone's first and last names.
pub fn Participant.initials(self) -> Text {
  all_words = @name.words().list()
  words = all_words.filter(word => not titles.has(simplified(word)))
  match words {
    [] => @name.first_chars(2)
    [only] => only.first_chars(2)
    [first, ..] => "{first.first_chars(1)}{words[words.size - 1].first_chars(1)}"
  }
}
