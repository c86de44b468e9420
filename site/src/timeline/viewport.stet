// The part of the meeting that's in view, and where things fall within it.
import ../rules/clock { Span }

// The closest zoom shows this many minutes.
pub const fewest_minutes = 3.0

const steps = [1, 2, 5, 10, 15, 30, 60, 120, 240, 480]

// In minutes, like the notes' times.
pub data Viewport { from: F64, length: F64 }

// Where something is drawn, in percent of the timeline's width.
pub data Place { left: F64, width: F64 }

// A view of a span, with a little room on each side.
pub fn around(span: Span) -> Viewport {
  minutes = F64(span.minutes())
  centered(F64(span.from) + minutes / 2.0, max(minutes * 1.05, fewest_minutes))
}

pub fn centered(minute: F64, length: F64) -> Viewport {
  Viewport { from: minute - length / 2.0, length }
}

pub fn Viewport.to(self) -> F64 { @from + @length }

pub fn Viewport.minute_at(self, fraction: F64) -> F64 { @from + fraction * @length }

pub fn Viewport.middle(self) -> F64 { @minute_at(0.5) }

pub fn Viewport.percent(self, minute: F64) -> F64 { (minute - @from) / @length * 100.0 }

pub fn Viewport.shows(self, minute: F64) -> Bool { @from <= minute <= @to() }

// The nearest view that stays inside `whole`.
pub fn Viewport.within(self, whole: Viewport) -> Viewport {
  length = @length.clamp(fewest_minutes, whole.length)
  Viewport { from: @from.clamp(whole.from, whole.from + (whole.length - length)), length }
}

// Takes the time that's at one fraction of the width to another, and magnifies about it.
pub fn Viewport.moved(self, was_at: F64, now_at: F64, scale: F64, whole: Viewport) -> Viewport {
  length = (@length / scale).clamp(fewest_minutes, whole.length)
  Viewport { from: @minute_at(was_at) - now_at * length, length }.within(whole)
}

pub fn Viewport.toward(self, other: Viewport, progress: F64) -> Viewport {
  Viewport {
    from: @from + (other.from - @from) * progress,
    length: @length + (other.length - @length) * progress,
  }
}

// A span is cut off at the edges, so that its label stays in sight. It's none if it's out of view.
pub fn Viewport.place(self, span: Span) -> Place? {
  left = max(@percent(F64(span.from)), 0.0)
  right = min(@percent(F64(span.to)), 100.0)
  if left > right or (left == right and span.minutes() > 0) { return none }
  Place { left, width: right - left }
}

// The smallest round number of minutes that's at least `pixels` wide, on a timeline of `width`.
pub fn Viewport.step(self, pixels: F64, width: F64) -> Int {
  steps.first_where(step => F64(step) / @length * width >= pixels) else steps[steps.size - 1]
}

// The multiples of `step`, from the last one before the view to the last one in it.
pub fn Viewport.ticks(self, step: Int) -> List<Int> {
  first = whole_minute(@from).floor_div(step)
  last = whole_minute(@to()).floor_div(step)
  List.filled_by(last - first + 1, index => (first + index) * step)
}

// Cuts the view into columns at the multiples of `step`. One at an edge that would be narrower than
// `least`, as a fraction of the view, is joined to its neighbor.
pub fn Viewport.columns(self, step: Int, least: F64) -> List<Span> {
  cuts = @ticks(step).filter(tick => @minute_at(least) <= F64(tick) <= @minute_at(1.0 - least))
  edges = [whole_minute(@from)] + cuts + [whole_minute(@to()) + 1]
  List.filled_by(edges.size - 1, index => Span { from: edges[index], to: edges[index + 1] })
}

pub fn whole_minute(minute: F64) -> Int {
  minute.floor().to_int() else panic("a time isn't finite")
}
