// Proves that the fast code's sine of the sun's height is near the plain version's.

part of light

proof fn sine_is_near_at(place: Place, overhead: Place) {
  require plain.has_sines_in_range(place, overhead)

  claim blend.is_near_sine(
    sine_at(place.latitude, place.longitude, overhead),
    plain.sine_of_height(place, overhead),
  )

  (north, tilt) = (place.latitude.to_radians(), overhead.latitude.to_radians())
  hour_angle = (place.longitude - overhead.longitude).to_radians()
  sines_are_near(north.sin(), tilt.sin(), north.cos(), tilt.cos(), hour_angle.cos())
}

proof fn sines_are_near(a: F64, b: F64, c: F64, d: F64, e: F64) {
  require a.abs() <= 1.0, b.abs() <= 1.0, c.abs() <= 1.0, d.abs() <= 1.0, e.abs() <= 1.0

  claim blend.is_near_sine(F32(a * b) + F32(c * d) * F32(e), a * b + c * d * e)
}
