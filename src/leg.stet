// The geometry of a leg, which follows the shortest great circle and climbs or descends evenly.

import ./globe { Vector }
import ./plan { RouteError, Waypoint }

// Waypoints that are this close, in radians, are the same place. It's about 6 mm.
const same_place = 1e-9

// The whole way from one waypoint to the next, whenever it's flown.
internal data Leg {
  origin: Vector,
  arc: F64,  // The distance, in radians.
  // The unit vector along the left wing, which is the same all along a great circle. It's none if
  // the aircraft stands still.
  left: Vector?,
  origin_altitude: F64,
  destination_altitude: F64,
}

// The leg is the way from one waypoint to the other.
internal spec fn Leg.is_between(self, from: Waypoint, to: Waypoint) -> Bool {
  axis = from.up().cross(to.up())
  identical((@origin_altitude, @destination_altitude), (from.altitude, to.altitude))
    and identical((@origin, @arc), (from.up(), from.up().angle_to(to.up())))
    and (@left is not none) == (axis.length() > 1e-9)
    and (if @left is some(left) { identical(left, axis.times(1.0 / axis.length())) })
}

internal fn leg_between(from: Waypoint, to: Waypoint, to_index: Int) -> Leg fails RouteError {
  (origin, destination) = (from.up(), to.up())
  axis = origin.cross(destination)
  has_heading = axis.length() > same_place

  // Every great circle joins two opposite places, so the path and the window would be guesses.
  if not has_heading and origin.dot(destination) < 0.0 { fail :opposite_side_of_earth(to_index) }

  Leg {
    origin,
    arc: origin.angle_to(destination),
    left: if has_heading { axis.times(1.0 / axis.length()) } else { none },
    origin_altitude: from.altitude,
    destination_altitude: to.altitude,
  }
}

internal fn Leg.up_after(self, progress: F64) -> Vector {
  left = @left else return @origin
  angle = @arc * progress
  @origin.times(angle.cos()).plus(left.cross(@origin).times(angle.sin()))
}

internal fn Leg.altitude_after(self, progress: F64) -> F64 {
  @origin_altitude * (1.0 - progress) + @destination_altitude * progress
}
