// The Astronomical Almanac's low-precision solar model. It's good to about 0.01° from 1950 to 2050,
// and drifts slowly outside those years.

import ./globe { Vector }

// Noon UTC on 1 January 2000, which the model counts from.
const epoch = Moment.from_seconds(946_728_000)

// Returns the unit vector that points from the Earth to the sun.
pub fn direction(time: Moment) -> Vector {
  days = (time - epoch).float_seconds() / 86_400.0

  // How far the sun has gone around the ecliptic since the March equinox.
  mean_anomaly = (357.528 + 0.9856003 * days).to_radians()
  correction = 1.915 * mean_anomaly.sin() + 0.020 * (2.0 * mean_anomaly).sin()
  ecliptic_longitude = (280.460 + 0.9856474 * days + correction).to_radians()

  // Its direction among the stars, where x points to the equinox.
  tilt = (23.439 - 0.0000004 * days).to_radians()
  x = ecliptic_longitude.cos()
  y = ecliptic_longitude.sin() * tilt.cos()
  z = ecliptic_longitude.sin() * tilt.sin()

  // How far Greenwich has turned from the equinox.
  turn = (280.46061837 + 360.98564736629 * days).floor_mod(360.0).to_radians()
  Vector { x: x * turn.cos() + y * turn.sin(), y: y * turn.cos() - x * turn.sin(), z }
}

// Returns the height of the sun's center above the level, in degrees, at the place that `up` points
// to.
pub fn height(up: Vector, time: Moment) -> F64 { 90.0 - up.angle_to(direction(time)).to_degrees() }
