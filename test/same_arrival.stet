// Checks that a built program can pass the same estimate 20,000 times in under a second.

import flightmap { Route, Waypoint }

fn main() -> u8 {
  takeoff = Moment.from_seconds(1_813_564_800)
  var route = Route([
    Waypoint { time: takeoff, latitude: 35.55, longitude: 139.78, altitude: 0.0 },
    Waypoint { time: takeoff + 25m, latitude: 35.9, longitude: 143.0, altitude: 11_000.0 },
    Waypoint { time: takeoff + 9h, latitude: 38.6, longitude: -125.0, altitude: 11_000.0 },
  ])

  began = Clock.monotonic()
  for call in 0..=20_000 {
    route = route.with_arrival(takeoff + 30m + call * 250ms, takeoff + 9h + 30m)
    if Clock.monotonic() - began >= 1s {
      Log.line("only {call} calls were made in a second")
      return 1
    }
  }

  0
}
