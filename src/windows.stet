// Which window a passenger should look out of to see the sun.

part proofs/sides

import ./globe { Vector, earth_radius }
import ./piece { Piece }
import ./plan { Waypoint }
import ./sun

// As seen by a passenger who faces forward.
pub type Side = left | right

// The angle is 0 for a sun that's straight ahead, 90 off the wing tip, and 180 straight behind.
pub data Window { side: Side, degrees_from_nose: F64 }

// Waypoints that are fewer meters apart may be two fixes of one gate, which say nothing of the way
// that the aircraft faces.
const least_travel = 100.0

internal fn window_at(piece: Piece, time: Moment) -> Window? {
  claim (result is none) == (piece.leg.left is none or piece.leg.arc * 6_371_000.0 < 100.0)

  // A sun that's exactly ahead or behind is on the right.
  claim if result is some(window) and piece.leg.left is some(wing) {
    (window.side == :left) == (sun.direction(time).dot(wing) > 0.0)
  }

  if piece.leg.arc * earth_radius < least_travel { return none }
  left = try piece.leg.left
  toward_sun = sun.direction(time)
  leftward = toward_sun.dot(left)
  forward = toward_sun.dot(left.cross(piece.up_at(time)))
  Window {
    side: if leftward > 0.0 { :left } else { :right },
    degrees_from_nose: leftward.abs().atan2(forward).to_degrees(),
  }
}

// Whether a direction is to the left of someone who goes from one place to another, by the sign of
// a determinant. It shares no arithmetic with the code.
spec fn leftness(from: Vector, to: Vector, toward: Vector) -> F64 {
  from.x * (to.y * toward.z - to.z * toward.y)
    - from.y * (to.x * toward.z - to.z * toward.x)
    + from.z * (to.x * toward.y - to.y * toward.x)
}

// Going east along the equator, the North Pole is on the left.
claim leftness(globe.up_at(0.0, 0.0), globe.up_at(0.0, 10.0), globe.up_at(90.0, 0.0)) > 0.0

// The margin is for rounding, when the sun is all but straight ahead or behind.
internal spec fn is_on_side(side: Side, from: Vector, to: Vector, toward: Vector) -> Bool {
  opaque

  if from.is_in_range() and to.is_in_range() and toward.is_in_range() {
    if side == :left {
      leftness(from, to, toward) >= -1e-12
    } else {
      leftness(from, to, toward) <= 1e-12
    }
  }
}

// The prover can't follow `atan2`, so it has to be told that places within 6 mm count too.
internal spec fn are_under_100_meters_apart(a: Vector, b: Vector) -> Bool {
  a.angle_to(b) * 6_371_000.0 < 100.0 or not (a.cross(b).length() > 1e-9)
}

// Restates what `window_at` claims, in terms of the leg's two waypoints.
internal proof fn window_is_right(piece: Piece, time: Moment, from: Waypoint, to: Waypoint) {
  require piece.leg.is_between(from, to)

  claim (window_at(piece, time) is none) == are_under_100_meters_apart(from.up(), to.up())
  claim if window_at(piece, time) is some(window) {
    is_on_side(window.side, from.up(), to.up(), sun.direction(time))
  }

  if window_at(piece, time) is some(window) {
    wing_tells_the_side(window.side, from.up(), to.up(), sun.direction(time))
  }
}
