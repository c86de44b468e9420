import ./helpers { meeting_of }

fn counts(meeting: Meeting) -> List<Int> {
  List.filled_by(meeting.notes.size, moment => eligible_count(meeting, moment))
}

test "a member who stands aside is left out from the item's start, and again when it resumes" {
  meeting = meeting_of([
    (0, :arrives(0)), (0, :arrives(1)), (1, :calls_item(["1"])), (2, :stands_aside(1, none)),
    (3, :calls_item(["2"])), (4, :calls_item(["1"])), (5, :close),
  ])
  expect counts(meeting) == [1, 2, 1, 1, 2, 1, 2]
  expect present_count(meeting, 5) == 2 and standing(meeting, 5, 1) == :aside_in_room
  expect is_short(meeting, 5, 2) and not is_short(meeting, 4, 2) and not is_short(meeting, 5, none)
}

test "a member can stand aside for an item that's still to come" {
  meeting = meeting_of([
    (0, :arrives(0)),
    (1, :calls_item(["1"])),
    (2, :stands_aside(0, "2")),
    (3, :calls_item(["2"])),
  ])
  expect counts(meeting) == [1, 1, 1, 0]
}

test "declaring an interest takes nobody's vote away, and an officer has none" {
  meeting = meeting_of([
    (0, :arrives(0)),
    (0, :arrives(3)),
    (1, :calls_item(["1"])),
    (2, :declares(0, none)),
  ])
  expect counts(meeting) == [1, 1, 1, 1]
}

test "standing aside for one of the items that are taken together is for all their time" {
  meeting = meeting_of([
    (0, :arrives(0)), (0, :stands_aside(0, "5")), (1, :calls_item(["6", "5"])),
    (2, :calls_item(["6"])), (3, :calls_item(["4", "5a"])), (4, :calls_item(["4", "50"])),
  ])
  expect meeting.moments()[2..].map(moment => eligible_count(meeting, moment)) == [0, 1, 0, 1]
}

test "standing aside during items that are taken together is for each of them" {
  meeting = meeting_of([
    (0, :arrives(0)), (1, :calls_item(["5"])), (2, :calls_item(["5", "6"])),
    (3, :stands_aside(0, none)), (4, :calls_item(["6a", "7"])), (5, :calls_item(["7"])),
  ])
  expect meeting.moments()[1..].map(moment => eligible_count(meeting, moment)) == [0, 0, 0, 0, 1]
}
