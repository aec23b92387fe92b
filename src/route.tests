import ./helpers { utc, waypoint }

fn Route.is_at(self, time: Str, latitude: F64, longitude: F64) -> Bool {
  place = @place_at(utc(time)) else return false
  miss = globe.up_at(place.latitude, place.longitude).angle_to(globe.up_at(latitude, longitude))
  miss.to_degrees() < 0.01
}

test "the aircraft is at each waypoint on time, and nowhere outside the flight" {
  route = Route([
    waypoint("2027-01-07 10:00", 51.5, -0.5),
    waypoint("2027-01-07 13:00", 56.0, -30.0),
    waypoint("2027-01-07 18:00", 40.6, -73.8),
  ])

  expect route.is_at("2027-01-07 10:00", 51.5, -0.5)
  expect route.is_at("2027-01-07 13:00", 56.0, -30.0)
  expect route.is_at("2027-01-07 18:00", 40.6, -73.8)
  expect route.place_at(route.departure() - 1us) is none
  expect route.place_at(route.arrival() + 1us) is none
}

test "a leg takes the short way across the date line" {
  route = Route([
    waypoint("2027-01-07 10:00", 0.0, 170.0),
    waypoint("2027-01-07 14:00", 0.0, each(-170.0, 190.0)),
  ])

  expect route.is_at("2027-01-07 11:00", 0.0, 175.0)
  expect route.is_at("2027-01-07 12:00", 0.0, 180.0)
  expect route.is_at("2027-01-07 13:00", 0.0, -175.0)
}

test "a leg can go over a pole" {
  route =
    Route([waypoint("2027-01-07 10:00", 70.0, 20.0), waypoint("2027-01-07 14:00", 70.0, -160.0)])
  expect route.is_at("2027-01-07 12:00", 90.0, 0.0)
  expect route.is_at("2027-01-07 13:00", 80.0, -160.0)
}

test "an aircraft that stands still has no heading" {
  route =
    Route([waypoint("2027-01-07 10:00", -17.0, 180.0), waypoint("2027-01-07 14:00", -17.0, -180.0)])
  expect route.pieces[0].leg.left is none
  expect route.is_at("2027-01-07 12:00", -17.0, 180.0)
}

test "a climb is steady" {
  route = Route([
    waypoint("2027-01-07 10:00", 0.0, 0.0),
    waypoint("2027-01-07 10:20", 0.0, 2.0, 10_000.0),
  ])
  expect route.pieces[0].altitude_at(utc("2027-01-07 10:05")) == 2500.0
}

test "a piece of a leg flies just its own part of the way" {
  route =
    Route([waypoint("2027-01-07 10:00", 0.0, 0.0), waypoint("2027-01-07 10:20", 0.0, 24.0, 8000.0)])

  piece = Piece { ..route.pieces[0], start_progress: 0.5, end_progress: 0.75 }
  (elapsed, longitude, altitude) =
    each((0m, 12.0, 4000.0), (10m, 15.0, 5000.0), (20m, 18.0, 6000.0))
  expect piece.up_at(piece.start.moment + elapsed).place().longitude.is_near(longitude, 1e-9)
  expect piece.altitude_at(piece.start.moment + elapsed) == altitude
  expect piece.ground_speed().is_near(6.0 / 1200.0, 1e-12)
}

test "a piece may start and end between two microseconds" {
  route = Route([waypoint("2027-01-07 10:00", 0.0, 0.0), waypoint("2027-01-07 11:00", 0.0, 9.0)])
  time = route.departure()
  (start, end) = (Instant.after(time, 750_000), Instant.after(time, 3_250_000))
  piece = Piece { ..route.pieces[0], start, end }
  (elapsed, progress) = each((0us, 0.0), (1us, 0.1), (2us, 0.5), (3us, 0.9))
  expect piece.progress(time + elapsed).is_near(progress, 1e-12)
}

test "new arrivals cut a route into more pieces, and leave its legs alone" {
  planned = Route([
    waypoint("2027-01-07 10:00", 0.0, 0.0),
    waypoint("2027-01-07 11:00", 0.0, 9.0),
    waypoint("2027-01-07 12:00", 9.0, 9.0),
  ])

  late = planned.with_arrival(utc("2027-01-07 10:30"), utc("2027-01-07 12:10"))
  later = late.with_arrival(utc("2027-01-07 11:30"), utc("2027-01-07 12:20"))
  expect later.pieces.size == 4

  var legs = List<Leg>()
  later.for_each_leg(leg => legs.push(leg))
  expect legs == planned.pieces.map(piece => piece.leg)
}

test "a route that can't be flown is refused" {
  first = waypoint("2027-01-07 10:00", 10.0, 20.0)
  second = waypoint("2027-01-07 12:00", 15.0, 25.0)
  expect Route([]) fails :too_few_waypoints
  expect Route([first]) fails :too_few_waypoints
  expect Route([second, first]) fails :time_not_later(1)
  expect Route([
    first,
    second,
    Waypoint { ..second, time: second.time - 1us },
  ]) fails :time_not_later(2)
  expect Route([first, second, first]) fails :time_not_later(2)
  expect Route([Waypoint { ..first, latitude: 90.1 }, second]) fails :bad_position(0)
  expect Route([
    first,
    Waypoint { ..second, latitude: -10.0, longitude: -160.0 },
  ]) fails :opposite_side_of_earth(1)

  bad = each(F64.nan(), F64.infinity(), -F64.infinity())
  expect Route([first, Waypoint { ..second, latitude: bad }]) fails :bad_position(1)
  expect Route([first, Waypoint { ..second, longitude: bad }]) fails :bad_position(1)
  expect Route([first, Waypoint { ..second, altitude: bad }]) fails :bad_position(1)
}
