// Which plans a caller can make a route of, and what it's told of the others.

import flightmap { Route, SunEventKind, Waypoint }

const takeoff = Moment.from_seconds(1_813_564_800)  // 08:00 UTC on 21 June 2027.

fn fix(elapsed: Duration, latitude: F64, longitude: F64, altitude: F64 = 0.0) -> Waypoint {
  Waypoint { time: takeoff + elapsed, latitude, longitude, altitude }
}

// The waypoints of README.md's example.
const tokyo = fix(0s, 35.55, 139.78)
const top_of_climb = fix(25m, 35.9, 143.0, 11_000.0)
const california = fix(9h, 38.6, -125.0, 11_000.0)

fn announcements(route: Route) -> List<Text> {
  flightmap.sun_events(route).map(event => {
    "{event.kind.name} {event.time} {event.window?.side.name else "no window"}"
  })
}

test "a route may last 48 hours, and not a microsecond more" {
  parked = fix(0s, 51.47, -0.45)
  expect announcements(Route([parked, fix(48h, 51.47, -0.45)])) == [
    "sunset 2027-06-21T20:22:36.000Z no window",
    "sunrise 2027-06-22T03:44:48.000Z no window",
    "sunset 2027-06-22T20:22:47.000Z no window",
    "sunrise 2027-06-23T03:45:04.000Z no window",
  ]

  expect Route([parked, fix(48h + 1us, 51.47, -0.45)]) fails :too_long(1)
}

test "a route that's too long is refused at the first waypoint past the limit" {
  plan = [0, 20, 40, 60, 80].map(hours => fix(hours * 1h, 0.0, F64(hours)))
  expect Route(plan) fails :too_long(3)
}

// A search of these would take far longer than a test may.
test "a wrong date is refused at once, however far off it is" {
  forever = Duration.from_ms(1 << 60)
  (early, late) = each(
    (Moment.epoch(), Moment.from_seconds(253_402_214_400)),  // 1970, and 31 December 9999.
    (takeoff - forever, takeoff + forever),
  )

  (first, last) = (Waypoint { ..tokyo, time: early }, Waypoint { ..california, time: late })
  expect Route([first, top_of_climb, california]) fails :too_long(1)
  expect Route([tokyo, top_of_climb, last]) fails :too_long(2)
  expect Route([first, last]) fails :too_long(1)
}
