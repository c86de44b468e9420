import ./wording { Unreadable }

fn roll() -> Roll {
  var people = Roll()
  people.add(read_participant("Priya Nair (Town Clerk)"), false)
  for name in ["Cllr Amara Okafor (Chair)", "Ivy Shaw", "Ben Shaw", "Zoë O’Neill"] {
    people.add(read_participant(name), true)
  }

  people
}

test "members come first, whenever they were listed" {
  expect roll().people.map(participant => participant.initials()) == ["AO", "IS", "BS", "ZO", "PN"]
  expect roll().is_member(3) and not roll().is_member(4)
}

test "someone is found by part of their name, or by their role" {
  expect roll().find(each("Okafor", "amara", "Cllr. Okafor", "the Chair")) == 0
  expect roll().find("Ben Shaw") == 2 and roll().find("ZOË o'neill") == 3
  expect roll().find("Town Clerk") == 4
}

test "a role is known however it's written, and someone with none has none" {
  expect roll().has_role(0, each("Chair", "the chair")) and roll().has_role(4, "town  clerk")
  expect not roll().has_role(4, each("Chair", "Clerk", "")) and not roll().has_role(1, "")
}

test "a name that fits two people, or nobody, is refused" {
  expect roll().find("Shaw") fails Unreadable { why: "“Shaw” could be Ivy Shaw or Ben Shaw." }
  expect roll().find(each("Okafur", "Cllr", "", "Ivy Okafor")) fails Unreadable { .. }
}

test "nobody is on the roll twice" {
  var people = roll()
  expect people.add(read_participant("ivy  shaw"), true) fails Unreadable { .. }
  expect people.member_count == 4
}

// A word as it's listed, and as it might be typed later. "Ann" and "Annie" mustn't be confused.
table Word | listed: Str | typed: Str {
  ann      | "Ann"       | "ANN"
  annie    | "Annie"     | "annie"
  initial  | "A."        | "A"
  oneill   | "O’Neill"   | "o'neill"
  zoe      | "Zoë"       | "ZOE\u{308}"
}

type Words = List<Word> where 1 <= it.size <= 2
data Listed { name: Words, role: Word?, is_member: Bool }
type Few = List<Listed> where it.size <= 4

fn Listed.text(self) -> Text { @name.map(word => Text(word.listed)).join(" ") }

// The proof of `find` takes a name's words as given, so this covers the cutting into words.
test "a name with a title gives the one person that it fits, and is otherwise refused" (
  listed: Few,
  words: Words,
) {
  var people = Roll(), added = List<Listed>()
  for person in listed {
    if added.any(other => other.name == person.name) { continue }
    people.add(
      Participant { name: person.text(), role: person.role?.listed else "" },
      person.is_member,
    )
    added.push(person)
  }

  typed = each("Cllr ", "the  Dr. ") + words.map(word => Text(word.typed)).join(" ")
  fitting = added.filter(person => {
    words.all(word => person.name.has(word)) or (words.size == 1 and person.role == words[0])
  })

  if fitting is [only] {
    found = people.find(typed)
    expect people.name(found) == only.text() and people.is_member(found) == only.is_member
  } else {
    expect people.find(typed) fails Unreadable { .. }
  }
}

table Title | listed: Str | typed: Str  | form: Str {
  untitled  | ""          | "the "      | ""
  cllr      | "Cllr "     | "Dr. "      | ""
  mr        | "Mr "       | "MR. "      | "Mr"
  mrs       | "Mrs. "     | "Cllr mrs " | "Mrs"
  ms        | "Dr Ms "    | "Ms."       | "Ms"
}

test "however someone is named, Mr, Mrs and Ms rule out just those listed with another of them" {
  (jo, al, typed) = (each(Title.all), each(Title.all), each(Title.all))
  var people = Roll()
  people.add(read_participant("{jo.listed}Jo Fox (Chair)"), true)
  people.add(read_participant("{al.listed}Al Fox"), false)

  (name, named) = each(("Fox", [true, true]), ("Jo Fox", [true, false]), ("Chair", [true, false]))
  fitting = [0, 1].filter(person => {
    form = [jo.form, al.form][person]
    named[person] and (form == "" or typed.form == "" or form == typed.form)
  })

  if fitting is [only] {
    expect people.find("{typed.typed}{name}") == only
  } else {
    expect people.find("{typed.typed}{name}") fails Unreadable { .. }
  }
}

test "initials after a title aren't taken for another" {
  var people = Roll()
  people.add(read_participant("Mr MS Patel"), true)
  expect people.find(each("Mr Patel", "Mr MS Patel")) == 0
  expect people.find("Mrs MS Patel") fails Unreadable { .. }
}

test "a whole name is found even if it's part of another" {
  var people = roll()
  people.add(read_participant("Shaw"), true)
  expect people.name(people.find("SHAW")) == "Shaw"
}

table Apostrophe | mark: Str {
  straight       | "'"
  closing        | "’"
  opening        | "‘"
  modifier       | "\u{2bc}"
}

table Hyphen | mark: Str {
  plain      | "-"
  typeset    | "\u{2010}"
  unbroken   | "\u{2011}"
  dash       | "–"
}

table Unseen  | mark: Str {
  nothing     | ""
  soft_hyphen | "\u{ad}"
  zero_width  | "\u{200b}"
  direction   | "\u{200e}"
}

table Initials | mark: Str {
  bare         | "P J "
  stopped      | "P. J. "
  close_up     | "P.J."
}

data Spelling { initials: Initials, apostrophe: Apostrophe, hyphen: Hyphen, unseen: Unseen }

fn Spelling.of(self, family: Str) -> Text {
  "{@initials.mark}O{@apostrophe.mark}Ne{@unseen.mark}ill{@hyphen.mark}{family}{@unseen.mark}"
}

// The claim on Roll compares names as the code does, so this says what one name is.
test "however a name is typeset it's one person, and with another letter it's another" (
  listed: Spelling,
  again: Spelling,
) {
  var people = Roll()
  people.add(read_participant(listed.of("Rene")), true)
  expect people.add(read_participant(again.of("Rene")), each(true, false)) fails Unreadable { .. }

  people.add(read_participant(again.of("René")), true)
  expect people.find(again.of("Rene")) == 0 and people.find("Cllr {listed.of("René")}") == 1
}
