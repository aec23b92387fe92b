// Which plans a caller can make a route of, and what it's told of the others.

import flightmap { Route, SunEventKind, Waypoint }
import ../test/samples { california, takeoff, tokyo, top_of_climb }

fn fix(elapsed: Duration, latitude: F64, longitude: F64, altitude: F64 = 0.0) -> Waypoint {
  Waypoint { time: takeoff + elapsed, latitude, longitude, altitude }
}

fn announcements(route: Route) -> List<Text> {
  flightmap.sun_events(route).map(event => {
    "{event.kind.name} {event.time} {event.window?.side.name else "no window"}"
  })
}

fn is_at(route: Route, point: Waypoint) -> Bool {
  place = route.place_at(point.time) else return false
  place.latitude.is_near(point.latitude, 1e-9) and place.longitude.is_near(point.longitude, 1e-9)
}

test "of the waypoints with one time, the first is flown, or at the arrival the last" {
  route = Route([
    tokyo,
    fix(0s, 35.57, 139.8, 300.0),
    top_of_climb,
    fix(25m, 35.91, 143.1, 11_000.0),
    fix(9h, 38.62, -125.1, 11_000.0),
    california,
  ])

  expect announcements(route)
    == ["sunset 2027-06-21T09:40:16.000Z left", "sunrise 2027-06-21T14:03:16.000Z left"]

  expect is_at(route, tokyo) and is_at(route, top_of_climb) and is_at(route, california)
}

test "a route needs two different times" {
  next = fix(0s, 35.57, 139.8, 300.0)
  expect Route([tokyo, next]) fails :too_few_waypoints
  expect Route([tokyo, next, next]) fails :too_few_waypoints
}

test "a waypoint that's earlier than a skipped one is refused" {
  (skipped, earlier) = (fix(25m, 35.91, 143.1, 11_000.0), fix(24m, 35.92, 143.2, 11_000.0))
  expect Route([tokyo, top_of_climb, skipped, earlier, california]) fails :time_not_later(3)
}

test "a bad position is refused even at a waypoint that would be skipped" {
  skipped = fix(25m, 91.0, 143.1, 11_000.0)
  expect Route([tokyo, top_of_climb, skipped, california]) fails :bad_position(2)
}

test "opposite places are refused only if they're flown one after the other" {
  (here, nearby) = (fix(0s, 10.0, 20.0), fix(0s, 10.1, 20.0))
  (opposite, beside_it) = (fix(12h, -10.0, -160.0), fix(12h, -10.2, -160.0))
  expect Route([here, nearby, opposite]) fails :opposite_side_of_earth(2)
  expect Route([here, beside_it, opposite]) fails :opposite_side_of_earth(2)
  expect is_at(Route([nearby, here, opposite]), opposite)
  expect is_at(Route([here, opposite, beside_it]), beside_it)
}

test "a route may last 48 hours, and not a microsecond more" {
  parked = fix(0s, 51.47, -0.45)
  expect announcements(Route([parked, fix(48h, 51.47, -0.45)])) == [
    "sunset 2027-06-21T20:22:36.000Z no window",
    "sunrise 2027-06-22T03:44:48.000Z no window",
    "sunset 2027-06-22T20:22:47.000Z no window",
    "sunrise 2027-06-23T03:45:04.000Z no window",
  ]

  expect Route([parked, fix(48h + 1us, 51.47, -0.45)]) fails :too_long(1)
}

test "a route that's too long is refused at the first waypoint past the limit" {
  plan = [0, 20, 40, 60, each(60, 80)].map(hours => fix(hours * 1h, 0.0, F64(hours)))
  expect Route(plan) fails :too_long(3)
}

// A search of these would take far longer than a test may.
test "a wrong date is refused at once, however far off it is" {
  forever = Duration.from_ms(1 << 60)
  (early, late) = each(
    (Moment.epoch(), Moment.from_seconds(253_402_214_400)),  // 1970, and 31 December 9999.
    (takeoff - forever, takeoff + forever),
  )

  (first, last) = (Waypoint { ..tokyo, time: early }, Waypoint { ..california, time: late })
  expect Route([first, top_of_climb, california]) fails :too_long(1)
  expect Route([tokyo, top_of_climb, last]) fails :too_long(2)
  expect Route([first, last]) fails :too_long(1)
}
