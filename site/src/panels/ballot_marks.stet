// How a ballot is drawn on a seat. The mark gives its side, and a square seat says that the member
// wasn't entitled to it, so that neither depends on color.
import ../rules/notes { Side }
import ./seating { Seat }

// A tick, a cross and a dash, each in a box that runs from -1 to 1.
table outline(side: Side) -> Literal {
  :ayes        => "M -1 0.1 L -0.3 0.8 L 1 -0.7"
  :noes        => "M -0.8 -0.8 L 0.8 0.8 M 0.8 -0.8 L -0.8 0.8"
  :abstentions => "M -1 0 L 1 0"
}

pub view SeatShape(seat: Seat, is_square: Bool) {
  half = seat.radius * 0.88

  if is_square {
    <rect x={seat.x - half} y={seat.y - half} width={2.0 * half} height={2.0 * half}/>
  } else {
    <circle cx={seat.x} cy={seat.y} r={seat.radius}/>
  }
}

pub view BallotMark(side: Side, x: F64, y: F64, size: F64) {
  <path class="ballot-mark" d={outline(side)} transform="translate({x} {y}) scale({size})"/>
}

// It keeps its room while it's hidden, so that the chamber keeps its height.
pub view BallotKey(is_shown: Bool) {
  <ul class="ballot-key" class.unseen={not is_shown} aria-label="Key to the ballots">
    for side in Side.all {
      <li>
        <Sample data-ballot={side.name}>
          <BallotMark side={side} x={0.0} y={0.0} size={3.4}/>
        </Sample>
        {side.label}
      </li>
    }
    <li><Sample class="no-ballot"/>"Did not vote"</li>
    <li><Sample class="unentitled" is_square={true}/>"Not entitled"</li>
  </ul>
}

view Sample(is_square: Bool = false, children: view(), ...svg) {
  <svg viewBox="-7 -7 14 14" aria-hidden="true" ...>
    <SeatShape seat={Seat { x: 0.0, y: 0.0, radius: 6.3 }} is_square={is_square}/>
    children()
  </svg>
}
