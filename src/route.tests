import ./helpers { is_at, utc, waypoint }

test "the aircraft is at each waypoint on time, and nowhere outside the flight" {
  route = Route([
    waypoint("2027-01-07 10:00", 51.5, -0.5),
    waypoint("2027-01-07 13:00", 56.0, -30.0),
    waypoint("2027-01-07 18:00", 40.6, -73.8),
  ])

  expect is_at(route.place_at(utc("2027-01-07 10:00")), 51.5, -0.5)
  expect is_at(route.place_at(utc("2027-01-07 13:00")), 56.0, -30.0)
  expect is_at(route.place_at(utc("2027-01-07 18:00")), 40.6, -73.8)
  expect route.place_at(route.departure() - 1us) is none
  expect route.place_at(route.arrival() + 1us) is none
}

test "a leg takes the short way across the date line" {
  route = Route([
    waypoint("2027-01-07 10:00", 0.0, 170.0),
    waypoint("2027-01-07 14:00", 0.0, each(-170.0, 190.0)),
  ])

  expect is_at(route.place_at(utc("2027-01-07 11:00")), 0.0, 175.0)
  expect is_at(route.place_at(utc("2027-01-07 12:00")), 0.0, 180.0)
  expect is_at(route.place_at(utc("2027-01-07 13:00")), 0.0, -175.0)
}

test "a leg can go over a pole" {
  route =
    Route([waypoint("2027-01-07 10:00", 70.0, 20.0), waypoint("2027-01-07 14:00", 70.0, -160.0)])
  expect is_at(route.place_at(utc("2027-01-07 12:00")), 90.0, 0.0)
  expect is_at(route.place_at(utc("2027-01-07 13:00")), 80.0, -160.0)
}

test "an aircraft that stands still has no heading" {
  route =
    Route([waypoint("2027-01-07 10:00", -17.0, 180.0), waypoint("2027-01-07 14:00", -17.0, -180.0)])
  expect route.pieces[0].leg.left is none
  expect is_at(route.place_at(utc("2027-01-07 12:00")), -17.0, 180.0)
}

test "new arrivals cut a route into more pieces, and leave its legs alone" {
  planned = Route([
    waypoint("2027-01-07 10:00", 0.0, 0.0),
    waypoint("2027-01-07 11:00", 0.0, 9.0),
    waypoint("2027-01-07 12:00", 9.0, 9.0),
  ])

  late = planned.with_arrival(utc("2027-01-07 10:30"), utc("2027-01-07 12:10"))
  later = late.with_arrival(utc("2027-01-07 11:30"), utc("2027-01-07 12:20"))
  expect later.pieces.size == 4

  var legs = List<Leg>()
  later.for_each_leg(leg => legs.push(leg))
  expect legs == planned.pieces.map(piece => piece.leg)
}

test "a route that can't be flown is refused" {
  first = waypoint("2027-01-07 10:00", 10.0, 20.0)
  second = waypoint("2027-01-07 12:00", 15.0, 25.0)
  expect Route([]) fails :too_few_waypoints
  expect Route([first]) fails :too_few_waypoints
  expect Route([second, first]) fails :time_not_later(1)
  expect Route([
    first,
    second,
    Waypoint { ..second, time: second.time - 1us },
  ]) fails :time_not_later(2)
  expect Route([first, second, first]) fails :time_not_later(2)
  expect Route([Waypoint { ..first, latitude: 90.1 }, second]) fails :bad_position(0)
  expect Route([
    first,
    Waypoint { ..second, latitude: -10.0, longitude: -160.0 },
  ]) fails :opposite_side_of_earth(1)

  bad = each(F64.nan(), F64.infinity(), -F64.infinity())
  expect Route([first, Waypoint { ..second, latitude: bad }]) fails :bad_position(1)
  expect Route([first, Waypoint { ..second, longitude: bad }]) fails :bad_position(1)
  expect Route([first, Waypoint { ..second, altitude: bad }]) fails :bad_position(1)
}
