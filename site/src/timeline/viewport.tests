const evening = Viewport { from: 1080.0, length: 200.0 }

test "a span is placed by its times, and cut off at the edges" {
  expect evening.place(Span { from: 1130, to: 1180 }) == Place { left: 25.0, width: 25.0 }
  expect evening.place(Span { from: 1000, to: 1180 }) == Place { left: 0.0, width: 50.0 }
  expect evening.place(Span { from: 1130, to: 1130 }) == Place { left: 25.0, width: 0.0 }
  expect evening.place(each(Span { from: 1000, to: 1080 }, Span { from: 1290, to: 1290 })) is none
}

test "ticks fall on round times, and are never crowded" {
  expect evening.step(70.0, 800.0) == 30 and evening.step(70.0, 200.0) == 120
  expect Viewport { from: 1095.5, length: 70.0 }.ticks(30) == [1080, 1110, 1140]
}

test "a sliver of a column at either edge is joined to its neighbor" {
  columns = Viewport { from: 1088.5, length: 43.0 }.columns(10, 0.15)
  expect columns.map(column => (column.from, column.to))
    == [(1088, 1100), (1100, 1110), (1110, 1120), (1120, 1132)]
}

test "a meeting of a single note can still be drawn" {
  expect around(Span { from: 60, to: 60 }) == Viewport { from: 58.5, length: 3.0 }
}

test "zooming keeps the time under the pointer where it was" {
  closer = evening.moved(0.25, 0.25, 4.0, evening)
  expect closer == Viewport { from: 1117.5, length: 50.0 }
  expect closer.moved(0.5, 0.0, 1.0, evening) == Viewport { from: 1142.5, length: 50.0 }
}

test "no run of gestures loses the meeting" (gestures: List<(i8, i8, u8)>) {
  var shown = evening
  for (from, to, spread) in gestures {
    shown = shown.moved(F64(from) / 16.0, F64(to) / 16.0, F64(spread) / 16.0, evening)
    expect fewest_minutes <= shown.length <= evening.length
    expect evening.from <= shown.from and shown.to() <= evening.to() + 1e-9
  }
}
