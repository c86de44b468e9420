import ./wording { Unreadable }

fn roll() -> Roll {
  var people = Roll()
  people.add(read_entry("Priya Nair (Town Clerk)"), false)
  for name in ["Cllr Amara Okafor (Chair)", "Ivy Shaw", "Ben Shaw", "Zoë O’Neill"] {
    people.add(read_entry(name), true)
  }

  people
}

test "members come first, whenever they were listed" {
  expect roll().people.map(entry => entry.initials()) == ["AO", "IS", "BS", "ZO", "PN"]
  expect roll().is_member(3) and not roll().is_member(4)
}

test "someone is found by part of their name, or by their role" {
  expect roll().find(each("Okafor", "amara", "Cllr. Okafor", "the Chair")) == 0
  expect roll().find("Ben Shaw") == 2 and roll().find("ZOË o'neill") == 3
  expect roll().find("Town Clerk") == 4
}

test "a role is known however it's written, and someone with none has none" {
  expect roll().has_role(0, each("Chair", "the chair")) and roll().has_role(4, "town  clerk")
  expect not roll().has_role(4, each("Chair", "Clerk", "")) and not roll().has_role(1, "")
}

test "a name that fits two people, or nobody, is refused" {
  expect roll().find("Shaw") fails Unreadable { why: "“Shaw” could be Ivy Shaw or Ben Shaw." }
  expect roll().find(each("Okafur", "Cllr", "", "Ivy Okafor")) fails Unreadable { .. }
}

test "nobody is on the roll twice" {
  var people = roll()
  expect people.add(read_entry("ivy  shaw"), true) fails Unreadable { .. }
  expect people.member_count == 4
}
