// Times tiny and unusual inputs, which tuning for a real screen and a real flight could slow down.

import flightmap { Picture, Route, Waypoint }
import ../test/samples { noise }

const start = Moment.from_seconds(1_799_400_000)

// Prints the mean time of a call. Each returns a number, so that its work can't be dropped.
fn report<E>(name: Str, call: fn(Moment) -> Int fails E) fails E {
  began = Clock.monotonic()
  var calls = 0, checksum = 0
  while Clock.monotonic() - began < 300ms {
    for at in 0..32 { checksum ^= call(start + (11 * 24h + 7h) * at) }
    calls += 32
  }

  micros = (Clock.monotonic() - began).float_seconds() * 1e6 / F64(calls)
  Console.print("{name.pad_end(32)} {micros.to_fixed(2).pad_start(9)} us  ({checksum.sign()})")
}

fn journey(departure: Moment, length: Duration) -> Route {
  Route([
    Waypoint { time: departure, latitude: 35.5, longitude: 139.8, altitude: 0.0 },
    Waypoint { time: departure + length, latitude: 37.6, longitude: -122.4, altitude: 11_000.0 },
  ])
}

fn main() {
  sizes = [
    (1, 1),
    (8, 4),
    (64, 32),
    (360, 180),
    (720, 360),
    (1366, 768),
    (1, 100_000),
    (100_000, 1),
  ]
  for (width, height) in sizes {
    (day, night) = (noise(width, height, 1), noise(width, height, 2))
    report("a map of {width} by {height}", time => flightmap.shade(day, night, time).pixels[0])
  }

  for (name, length) in [("9 hours", 9h), ("48 hours", 48h)] {
    report("a route of {name}", time => journey(time, length).arrival().seconds())
    report("  with its events", time => flightmap.sun_events(journey(time, length)).size)
    report("  with 500 new arrival times", time => {
      var route = journey(time, length)
      for at in 0..500 {
        route = route.with_arrival(time + at * 1m, time + length - at % 7 * 1m)
      }

      flightmap.sun_events(route).size
    })
  }
}
