// Which plans a caller can make a route of, and what it's told of the others.

import flightmap { Route, SunEventKind, Waypoint }
import ../src/helpers { is_at, waypoint }
import ../test/samples { california, takeoff, tokyo, top_of_climb }

fn announcements(route: Route) -> List<Text> {
  flightmap.sun_events(route).map(event => {
    "{event.kind.name} {event.time} {event.window?.side.name else "no window"}"
  })
}

test "of the waypoints with one time, the first is flown, or at the arrival the last" {
  route = Route([
    tokyo,
    waypoint("2027-06-21 08:00", 35.57, 139.8, 300.0),
    top_of_climb,
    waypoint("2027-06-21 08:25", 35.91, 143.1, 11_000.0),
    waypoint("2027-06-21 17:00", 38.62, -125.1, 11_000.0),
    california,
  ])

  expect announcements(route)
    == ["sunset 2027-06-21T09:40:16.000Z left", "sunrise 2027-06-21T14:03:16.000Z left"]

  for flown in [tokyo, top_of_climb, california] {
    expect is_at(route.place_at(flown.time), flown.latitude, flown.longitude)
  }
}

test "a route needs two different times" {
  next = waypoint("2027-06-21 08:00", 35.57, 139.8, 300.0)
  expect Route([tokyo, next]) fails :too_few_waypoints
  expect Route([tokyo, next, next]) fails :too_few_waypoints
}

test "a waypoint that's earlier than a skipped one is refused" {
  (skipped, earlier) = (
    waypoint("2027-06-21 08:25", 35.91, 143.1, 11_000.0),
    waypoint("2027-06-21 08:24", 35.92, 143.2, 11_000.0),
  )
  expect Route([tokyo, top_of_climb, skipped, earlier, california]) fails :time_not_later(3)
}

test "a bad position is refused even at a waypoint that would be skipped" {
  skipped = waypoint("2027-06-21 08:25", 91.0, 143.1, 11_000.0)
  expect Route([tokyo, top_of_climb, skipped, california]) fails :bad_position(2)
}

test "opposite places are refused only if they're flown one after the other" {
  (here, nearby) =
    (waypoint("2027-06-21 08:00", 10.0, 20.0), waypoint("2027-06-21 08:00", 10.1, 20.0))
  (opposite, beside_it) =
    (waypoint("2027-06-21 20:00", -10.0, -160.0), waypoint("2027-06-21 20:00", -10.2, -160.0))
  expect Route([here, nearby, opposite]) fails :opposite_side_of_earth(2)
  expect Route([here, beside_it, opposite]) fails :opposite_side_of_earth(2)
  expect is_at(Route([nearby, here, opposite]).place_at(opposite.time), -10.0, -160.0)
  expect is_at(Route([here, opposite, beside_it]).place_at(beside_it.time), -10.2, -160.0)
}

test "a route may last 48 hours, and not a microsecond more" {
  parked = waypoint("2027-06-21 08:00", 51.47, -0.45)
  expect announcements(Route([parked, Waypoint { ..parked, time: takeoff + 48h }])) == [
    "sunset 2027-06-21T20:22:36.000Z no window",
    "sunrise 2027-06-22T03:44:48.000Z no window",
    "sunset 2027-06-22T20:22:47.000Z no window",
    "sunrise 2027-06-23T03:45:04.000Z no window",
  ]

  too_late = Waypoint { ..parked, time: takeoff + 48h + 1us }
  expect Route([parked, too_late]) fails :too_long(1)
}

test "a route that's too long is refused at the first waypoint past the limit" {
  plan = [0, 20, 40, 60, each(60, 80)].map(hours => {
    Waypoint { time: takeoff + hours * 1h, latitude: 0.0, longitude: F64(hours), altitude: 0.0 }
  })

  expect Route(plan) fails :too_long(3)
}

// A search of these would take far longer than a test may.
test "a wrong date is refused at once, however far off it is" {
  forever = Duration.from_ms(1 << 60)
  (early, late) = each(
    (Moment.epoch(), Moment.from_seconds(253_402_214_400)),  // 1970, and 31 December 9999.
    (takeoff - forever, takeoff + forever),
  )

  (first, last) = (Waypoint { ..tokyo, time: early }, Waypoint { ..california, time: late })
  expect Route([first, top_of_climb, california]) fails :too_long(1)
  expect Route([tokyo, top_of_climb, last]) fails :too_long(2)
  expect Route([first, last]) fails :too_long(1)
}
