// How a plan's altitudes move its sunrises and sunsets, as a caller would see it.

import flightmap { Route, Side, sun_events }
import ../src/helpers { utc, waypoint }

fn expect_night_on_the_left(route: Route, from: Moment, to: Moment) {
  events = sun_events(route)
  expect events.map(event => event.kind) == [:sunset, :sunrise]
  expect (events[0].time - from).abs() <= 2s and (events[1].time - to).abs() <= 2s
  expect events.all(event => event.window?.side == Side.left)
}

test "a plan of just two airports is flown at their height" {
  route = Route([
    waypoint("2027-06-21 08:00", 35.55, 139.78),
    waypoint("2027-06-21 17:30", 37.62, -122.38),
  ])

  expect_night_on_the_left(route, utc("2027-06-21 09:28") + 13s, utc("2027-06-21 14:18") + 37s)
}

test "the cabin's night can be hours shorter than that on the ground below" {
  (altitude, sunset, sunrise) = each(
    (11_000.0, utc("2027-01-08 17:55") + 16s, utc("2027-01-08 18:24") + 34s),
    (0.0, utc("2027-01-08 16:19") + 1s, utc("2027-01-08 20:19") + 11s),
  )

  route = Route([
    waypoint("2027-01-08 14:00", 51.47, -0.45),
    waypoint("2027-01-08 14:25", 53.5, -3.0, altitude),
    waypoint("2027-01-08 23:30", 49.5, -120.0, altitude),
  ])

  expect_night_on_the_left(route, sunset, sunrise)
}
