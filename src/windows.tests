import ./helpers { utc }
import ./instant { Instant }
import ./leg { Leg }

// Rounding would spoil the tie in a leg that's made from waypoints. This one starts at the North
// Pole at an equinox, with its wing exactly square to the sun.
test "a sun that's exactly ahead or behind is on the right, and one just left of that isn't" {
  time = utc("2027-03-20 20:25")
  toward_sun = sun.direction(time)
  (heading, degrees) = each((1.0, 0.0), (-1.0, 180.0))
  wing = Vector { x: -toward_sun.y, y: toward_sun.x, z: 0.0 }.times(heading)
  expect toward_sun.dot(wing) == 0.0

  (swing, side) = each((0.0, Side.right), (-1e-12, Side.right), (1e-12, Side.left))
  leg = Leg {
    origin: Vector { x: 0.0, y: 0.0, z: 1.0 },
    arc: 0.1,
    left: wing.plus(toward_sun.times(swing)),
    origin_altitude: 0.0,
    destination_altitude: 0.0,
  }

  piece = Piece { leg, start: Instant(time), end: Instant(time + 1h) }
  window = window_at(piece, time) else panic("a moving aircraft has a window")
  expect window.side == side and window.degrees_from_nose.is_near(degrees, 1e-6)
}
