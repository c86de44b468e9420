// Lays out a horseshoe of seats, in a drawing that's 200 wide and 136 high.

const center = 100.0
const outer_row = 86.0
const inner_row = 60.0
const sweep = 3.66  // This is 210 degrees, in radians.
const straight_up = 1.5708

// From the middle of one seat to the middle of the next, in seats' radii.
const pitch = 2.2

pub data Seat { x: F64, y: F64, radius: F64 }

// Seats shrink, and more rows are added, until there's one for everybody.
pub fn seats(count: Size) -> List<Seat> {
  var radius = 12.5
  while rows(radius).sum(row => capacity(row, radius)) < count { radius *= 0.95 }

  var laid = List<Seat>(), room = rows(radius).sum(row => capacity(row, radius))
  for row in rows(radius) {
    share = ((count - laid.size) * capacity(row, radius)).ceil_div(room)
    room -= capacity(row, radius)
    for place in 0..share {
      along = if share == 1 { 0.0 } else { F64(place) / F64(share - 1) - 0.5 }
      angle = straight_up - along * sweep
      laid.push(Seat { x: center + row * angle.cos(), y: center - row * angle.sin(), radius })
    }
  }

  laid
}

// Each row's distance from the center.
fn rows(radius: F64) -> List<F64> {
  List.filled_by(
    fitting(outer_row - inner_row, radius),
    index => outer_row - F64(index) * radius * pitch,
  )
}

fn capacity(row: F64, radius: F64) -> Int { fitting(row * sweep, radius) }

fn fitting(length: F64, radius: F64) -> Int {
  (length / (radius * pitch)).to_int_clamped(0, 10_000) + 1
}

test "everyone has a seat of their own, inside the drawing" {
  count = each(0..130)
  laid = seats(count)
  expect laid.size == count
  for index, seat in laid {
    expect seat.radius <= seat.x <= 200.0 - seat.radius
      and seat.radius <= seat.y <= 136.0 - seat.radius
    expect laid[..index].all(
      other => (seat.x - other.x).hypot(seat.y - other.y) >= 2.0 * seat.radius
    )
  }
}
