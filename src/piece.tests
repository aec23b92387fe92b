import ./helpers { utc, waypoint }
import ./route { Route }

test "a climb is steady" {
  route = Route([
    waypoint("2027-01-07 10:00", 0.0, 0.0),
    waypoint("2027-01-07 10:20", 0.0, 2.0, 10_000.0),
  ])
  expect route.pieces[0].altitude_at(utc("2027-01-07 10:05")) == 2500.0
}

test "a piece of a leg flies just its own part of the way" {
  route =
    Route([waypoint("2027-01-07 10:00", 0.0, 0.0), waypoint("2027-01-07 10:20", 0.0, 24.0, 8000.0)])

  piece = Piece { ..route.pieces[0], start_progress: 0.5, end_progress: 0.75 }
  (elapsed, longitude, altitude) =
    each((0m, 12.0, 4000.0), (10m, 15.0, 5000.0), (20m, 18.0, 6000.0))
  expect piece.up_at(piece.start.moment + elapsed).place().longitude.is_near(longitude, 1e-9)
  expect piece.altitude_at(piece.start.moment + elapsed) == altitude
  expect piece.ground_speed().is_near(6.0 / 1200.0, 1e-12)
}

test "a piece may start and end between two microseconds" {
  route = Route([waypoint("2027-01-07 10:00", 0.0, 0.0), waypoint("2027-01-07 11:00", 0.0, 9.0)])
  time = route.departure()
  (start, end) = (Instant.after(time, 750_000), Instant.after(time, 3_250_000))
  piece = Piece { ..route.pieces[0], start, end }
  (elapsed, progress) = each((0us, 0.0), (1us, 0.1), (2us, 0.5), (3us, 0.9))
  expect piece.progress(time + elapsed).is_near(progress, 1e-12)
}
