import ../tests/helpers { record_of }
import ../rules/clock { time_text }

// Marks a moment of one meeting, and gives the time and the moment at which it's found in another.
fn followed(lines: Str, moment: Size, edited: Str, minutes_later: Int = 0) -> (Text, Size)? {
  record = record_of(lines)
  bookmark = Bookmark(record, record.meeting.notes[moment].at + minutes_later, moment)
  (minute, found) = try bookmark.find(record_of(edited))
  (time_text(minute), found)
}

test "a time between notes is found at the latest note before it, while the meeting has it" {
  lines = "18:00 Item 1 / 18:30 Close"
  expect followed(lines, 0, "18:00 Item 1 / 18:05 Recess / 18:30 Close", minutes_later: 7)
    == ("18:07", 1)
  expect followed(lines, 0, "18:00 Item 1 / 18:07 Recess / 18:07 Close", minutes_later: 7)
    == ("18:07", 2)
  expect followed(lines, 0, each("18:00 Item 1 / 18:06 Close", "18:08 Close", ""), minutes_later: 7)
    is none
}

test "a time is kept when the meeting comes to begin before midnight, or after it" {
  (after, across) =
    ("00:05 Item 1 / 00:10 Close", "23:50 Present: all / 00:05 Item 1 / 00:10 Close")
  expect followed(after, 0, across) == ("00:05", 1) and followed(across, 1, after) == ("00:05", 0)
}

test "in a minute that has changed, a note is followed if it's still there" {
  lines = "18:10 Ash leaves / 18:10 Vote: 4 for / 18:10 Close"
  expect followed(lines, 1, "18:10 Cole leaves / {lines}") == ("18:10", 2)
  expect followed(lines, 1, "18:10 Ash leaves / 18:10 Recess / 18:10 Close") == ("18:10", 2)
}

table Line | wording: Str {
  vote     | "Vote: 4 for"
  several  | "Ash, Birch and Cole leave"
  newcomer | "Fox and Gorse arrive"
}

type Lines = List<Line> where it.size <= 5

test "each note of a minute is found again, whatever is done to the lines around it" (
  own: Lines,
  before: Lines,
  after: Lines,
) {
  minute = own.map(line => "18:10 {line.wording}")
  around = after.map(line => "18:11 {line.wording}") + before.map(line => "18:09 {line.wording}")
  (lines, edited) = (minute.join(" / "), (around + minute).join(" / "))
  earlier = record_of(edited).meeting.notes.count(note => note.at == 18 * 60 + 9)
  for moment in record_of(lines).meeting.moments() {
    expect followed(lines, moment, edited) == ("18:10", earlier + moment)
  }
}

test "a line is found again when a change of members gives it more notes, or fewer" {
  lines = "18:10 Fox and Gorse arrive / 18:10 Fox and Gorse arrive / 18:10 Close"
  enlarged = "Members: Fox, Gorse / {lines}"
  expect [0, 1, 2].map(moment => followed(lines, moment, enlarged)?.1) == [1, 3, 4]
  expect [0, 1, 2, 3, 4].map(moment => followed(enlarged, moment, lines)?.1) == [0, 0, 1, 1, 2]
}
