import ../reading/record { read_record }
import ../report/agenda
import ../tests/helpers { checks_of }
import ../report/phrases { poll_text }
import ../rules/clock { time_text }

test "the examples have only the faults that were put there" {
  expect checks_of(council, above: "").map(check => check.why) == [
    "11 ballots from 10 eligible members present.",
    "Taken without a quorum, with 7 eligible members present.",
  ]
  expect checks_of(allotments, above: "").map(check => check.why)
    == ["5 ballots from 4 eligible members present."]
}

test "the council's items and its 32 minutes of recess fill six hours" {
  minutes = agenda.items(read_record(council)).map(item => item.minutes)
  expect minutes == [8, 17, 68 + 31 + 12, 36, 37, 24 + 11, 56, 25, 3]
  expect minutes.sum() + 32 == 360
}

test "three of the council's votes are recorded" {
  recorded = read_record(council).meeting.notes.filter_map(note => {
    :vote(poll) = note.event else return none
    if poll.named().is_empty() { none } else { some("{time_text(note.at)} {poll_text(poll)}") }
  })

  expect recorded == [
    "20:44 Carried: 6 for, 4 against",
    "23:17 Lost: 3 for, 6 against",
    "23:30 Carried: 7 for, 2 against",
  ]
}
