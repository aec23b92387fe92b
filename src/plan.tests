test "any position is a unit vector" (latitude: Latitude, longitude: F64) {
  point = Waypoint { time: Moment.epoch(), latitude, longitude, altitude: 0.0 }
  if not point.is_valid() { return }
  expect point.up().length().is_near(1.0, 1e-12) and point.up().is_in_range()
}
