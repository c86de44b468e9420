import ./helpers { meeting_of }
import ./notes { Event }

test "an interrupted item totals only its own minutes" {
  meeting = meeting_of([
    (0, :calls_item(["1"])), (10, :calls_item(["2"])), (17, :calls_item(["1"])), (20, :recess),
    (35, :resume), (41, :close),
  ])
  expect item_minutes(meeting, ItemId.of(["1"])) == 10 + 3 + 6
    and item_minutes(meeting, ItemId.of(["2"])) == 7
  expect recess_minutes(meeting) == 15
  expect sittings(meeting, ItemId.of(["1"])).map(span => (span.from, span.to))
    == [(0, 10), (17, 20), (35, 41)]
}

test "speaking time adds up each speaker's speeches, and stops for a recess" {
  meeting = meeting_of([
    (0, :moves(0)), (1, :speaks(0)), (3, :speaks(1)), (5, :recess), (20, :resume), (21, :speaks(0)),
    (22, :speaks(2)), (31, :close),
  ])
  times = speaking_times(speeches(meeting))
  expect times.map(time => (time.speaker, time.speeches, time.minutes))
    == [(2, 1, 9), (0, 2, 4), (1, 1, 2)]
}

type Step = first_item | second_item | end_item | recess | resume | speech | other_speech

fn event_for(step: Step) -> Event {
  match step {
    :first_item => :calls_item(["1"])
    :second_item => :calls_item(["2"])
    :end_item => :ends_item(none)
    :recess => :recess
    :resume => :resume
    :speech => :speaks(0)
    :other_speech => :speaks(1)
  }
}

// The model is a clerk with a stopwatch, who looks up once a minute.
fn stopwatch(steps: [(u8, Step)]) -> Int {
  end = steps.map(((at, _)) => at).max() else 0
  var minutes = 0, is_on_item = false, is_sitting = true
  for now in 0..end {
    for (at, step) in steps {
      if at != now { continue }
      if step is :first_item | :second_item | :end_item { is_on_item = step == :first_item }
      if step is :first_item | :second_item | :resume | :recess { is_sitting = step != :recess }
    }

    if is_on_item and is_sitting { minutes += 1 }
  }

  minutes
}

test "an item's total, its sittings and its speeches agree with a stopwatch" (
  steps: List<(u8, Step)>,
) {
  meeting = meeting_of(steps.map(((at, step)) => (clock.Minute(at), event_for(step))))
  expected = stopwatch(steps)
  expect item_minutes(meeting, ItemId.of(["1"])) == expected
  expect sittings(meeting, ItemId.of(["1"])).sum(span => span.minutes()) == expected

  times = speaking_times(speeches(meeting).filter(speech => speech.item == ItemId.of(["1"])))
  expect times.sum(time => time.minutes) <= expected
}
