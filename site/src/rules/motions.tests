import ./helpers { meeting_of }

const vote = notes.Event.vote(:uncounted(:carried))

test "amendments nest, and are settled from the inside out" {
  found = questions(meeting_of([
    (0, :calls_item(["1"])), (1, :moves(0)), (2, :amends(1)), (3, :seconds(0)), (4, :amends(2)),
    (5, :withdrawal), (6, vote), (7, :amends(2)), (8, vote), (9, vote),
  ]))
  expect found.map(question => question.parent) == [none, 0, 1, 0]
  expect found.map(question => question.depth) == [0, 1, 2, 1]
  expect found.map(question => question.settled) == [9, 6, 5, 8]
  expect found.map(question => question.seconder) == [none, 0, none, none]
}

test "a motion waits while its item is interrupted" {
  meeting = meeting_of([
    (0, :calls_item(["1"])), (1, :moves(0)), (5, :calls_item(["2"])), (6, vote), (7, :amends(1)),
    (9, :calls_item(["1"])), (10, :recess), (15, :resume), (17, vote), (20, :close),
  ])
  [motion, stray] = questions(meeting) else panic("expected two questions")
  expect motion.settled == 8 and stray.parent is none and stray.settled is none
  expect motion.spans(meeting).map(span => (span.from, span.to)) == [(1, 5), (9, 10), (15, 17)]
}

test "a second motion is put first, but amends nothing" {
  found = questions(meeting_of([(0, :moves(0)), (1, :moves(1)), (2, vote), (3, vote)]))
  expect found.map(question => (question.parent, question.settled)) == [(none, 3), (none, 2)]
}
