// Joins neighboring scenes that are alike in some way, such as having the same speaker.
import ./clock { Span }
import ./meeting { Meeting }

// `first` and `last` are the moments of the run's first and last scenes.
pub data Run<T> { key first: Size, last: Size, span: Span, value: T }

// The runs of the given moments for which `value_at` gives the same value. A moment for which it
// gives none ends a run, and isn't part of any.
pub fn runs_of<T: Equal + Copy + Owned>(
  meeting: Meeting,
  moments: [Size],
  value_at: fn(Size) -> T?,
) -> List<Run<T>> {
  var runs = List<Run<T>>(), is_unbroken = false
  for moment in moments {
    value = value_at(moment) else {
      is_unbroken = false
      continue
    }

    span = meeting.span_of(moment)
    if is_unbroken and runs[runs.size - 1].value == value {
      edit run = runs[runs.size - 1]
      (run.last, run.span.to) = (moment, span.to)
    } else {
      runs.push(Run { first: moment, last: moment, span, value })
    }

    is_unbroken = true
  }

  runs
}

// The stretches of the meeting for which something holds.
pub fn spans_where(meeting: Meeting, holds: fn(Size) -> Bool) -> List<Span> {
  runs = runs_of(meeting, meeting.moments(), moment => if holds(moment) { true } else { none })
  runs.map(run => run.span)
}
