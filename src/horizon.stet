// How far the sun is from the horizon that's seen from the cabin.

import ./globe { earth_radius }
import ./piece { Piece }
import ./sun

// How far the sun's center is below the horizon when its top edge appears, in degrees. It's the
// sun's radius, and the bending of its light by the air.
internal const first_gleam = 0.833

// Returns how far the sun's top edge is above the horizon, in degrees. It's negative at night.
internal fn clearance_at(piece: Piece, time: Moment) -> F64 {
  sun.height(piece.up_at(time), time) + first_gleam + horizon_dip(piece.altitude_at(time))
}

// Returns how far the horizon is below the level, in degrees. It's over 3° at cruising altitude.
internal fn horizon_dip(altitude: F64) -> F64 {
  if altitude <= 0.0 { return 0.0 }
  (earth_radius / (earth_radius + altitude)).acos().to_degrees()
}
