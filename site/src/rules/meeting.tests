import ./helpers { meeting_of }

test "notes are put in order of time, and those of one minute stay as they were written" {
  meeting = meeting_of([(5, :leaves(0)), (5, :arrives(0)), (1, :arrives(0))])
  expect meeting.scenes.map(scene => scene.present.has(0)) == [true, false, true]
  expect meeting.whole_span() == Span { from: 1, to: 5 }
  expect [0, 1, 4, 5, 9].map(minute => meeting.moment_at(minute)) == [0, 0, 0, 2, 2]
}

test "a recess suspends an item, until the meeting resumes or another is called" {
  meeting = meeting_of([
    (0, :calls_item(["1"])),
    (1, :recess),
    (2, :resume),
    (3, :recess),
    (4, :calls_item(["2"])),
    (5, :close),
  ])
  expect meeting.scenes.map(scene => scene.item_heard()?.numbers.join(" ") else "-")
    == ["1", "-", "1", "-", "2", "-"]
}

test "a speech outlasts other people's comings and goings, but not the speaker's" {
  meeting = meeting_of([(0, :speaks(0)), (1, :arrives(1)), (2, :leaves(1)), (3, :leaves(0))])
  expect meeting.scenes.map(scene => scene.speaker == 0) == [true, true, true, false]
}

test "business ends a speech" {
  event = each(
    Event.recess,
    :close,
    :ends_item(none),
    :calls_item(["2"]),
    :vote(:uncounted(:lost)),
    :finishes(0),
  )
  expect meeting_of([(0, :moves(0)), (1, event)]).scenes.map(scene => scene.speaker) == [0, none]
}

test "a meeting with no notes has no span" { expect meeting_of([]).whole_span() is none }

test "putting off another item doesn't end the one that's under way" {
  meeting = meeting_of([(0, :calls_item(["1"])), (1, :ends_item(["2"])), (2, :ends_item(["1"]))])
  expect meeting.scenes.map(scene => scene.item?.numbers.join(" ") else "-") == ["1", "1", "-"]
}

test "items taken together are ended by all their numbers, in any order, and by no others" {
  (numbers, ends) = each(("5 6", true), ("6 5", true), ("5", false), ("5 6 7", false))
  ending = numbers.words().list().map(number => Text(number))
  meeting = meeting_of([(0, :calls_item(["5", "6"])), (1, :ends_item(ending))])
  expect (meeting.scenes[1].item is none) == ends
}
