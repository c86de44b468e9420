test "the heading is read wherever it is, and each note knows its line" {
  record = read_record(
    "Meeting: Parks\r\n\r\n# A comment\r\n18:00 Ash and Cole arrive: wet\r\nMembers: Ann Ash, Cy Cole\r\nQuorum: 2"
  )
  expect record.problems.is_empty()
  expect record.heading.title == "Parks" and record.heading.quorum == 2
  expect record.meeting.notes == [
    Note { at: 1080, event: :arrives(0), line: 4, words: "wet" },
    Note { at: 1080, event: :arrives(1), line: 4, words: "wet" },
  ]
  expect record.wording_at(1) == "Ash and Cole arrive: wet"
}

test "a time may be set off in several ways" {
  stamp = each("18:05 ", "[18:05]\t", "18.05: ", "6:05 pm – ", "\u{feff}6:05pm\u{a0}")
  expect read_record("{stamp}Recess").meeting.notes == [Note { at: 1085, event: :recess, line: 1 }]
}

test "a meeting goes past midnight, and a note that was added late is put in its place" {
  record = read_record("23:30 Item 1\n00:20 Close\n23:50 Recess")
  expect record.meeting.notes.map(note => (note.at, note.line)) == [(1410, 1), (1430, 3), (1460, 2)]
  expect record.problems.map(problem => problem.line) == [3]
}

test "a missing pm is queried" {
  expect read_record("12:50 Item 1\n1:10 Close").problems[0].why
    == "01:10 comes 12 h 20 min after the line above. Is it right?"
}

test "each bad line is reported, and the rest are still read" {
  record = read_record(
    "Quorum: most\nMembers: Ash, Ash, Cole\nAsh leaves\n18:00 Asch arrives\n18:01\n18:02 Cole arrives"
  )
  expect record.problems.map(problem => problem.line) == [1, 2, 3, 4, 5]
  expect record.meeting.notes.map(note => note.event) == [:unreadable, :unreadable, :arrives(1)]
}

test "a time that its am contradicts still gives a note, to be mended" {
  expect read_record("18:00 am").meeting.notes == [Note { at: 1080, event: :unreadable, line: 1 }]
}

test "any text is read, and every timed line becomes a note" (lines: List<Text>) {
  text = lines.map(line => "18:00 {line.replace("\n", " ")}").join("\n")
  record = read_record("Members: Ash\n{text}")
  expect Set.of(record.meeting.notes.map(note => note.line)).size == lines.size
  _ = read_record(lines.join("\n"))
}

test "a new quorum is the one that's read back" (text: Text, needed: Quorum) {
  start = each("", "Quorum: 3\n", " quorum : many\r\nQuorum: 4\n")
  expect read_record(with_quorum("{start}{text}", needed)).heading.quorum == needed
}

expect with_quorum("Date: today\nQuorum: 3\n18:00 Close\n", 5)
  == "Date: today\nQuorum: 5\n18:00 Close\n"

test "a member who's swallowed by another's brackets isn't lost in silence" {
  typed = each("Ann Ash (Chair) Bo Birch", "Ann Ash (Chair, Bo Birch")
  record = read_record("Members: Cy Cole (Parks, Trees), {typed}")
  expect record.heading.roll.people.map(person => person.name) == ["Cy Cole", "Ann Ash"]
  expect record.problems == [
    Problem { line: 1, why: "“{typed}” is taken as one person. Is a comma or a bracket missing?" },
  ]
}

test "a member who is listed again with another apostrophe is counted once" {
  record = read_record("Members: Pat O’Neill, Cy Cole\nMembers: Pat O'Neill")
  expect record.meeting.member_count == 2
  expect record.problems
    == [Problem { line: 2, why: "Pat O'Neill is listed twice, and is counted once." }]
}
