// Plays whole flights as a time-lapse, as a seatback system would.
// It prints checksums, and logs the times, which leave out the drawing of the two pictures.

import flightmap { Picture, Route, SunEvent, Waypoint }
import math { pi }
import ../demo/sketch

const rounds = 2
const flight_minutes = 900

// The March equinox and the two solstices of 2027.
const departures = [
  Moment.from_seconds(1_805_536_800),
  Moment.from_seconds(1_813_572_000),
  Moment.from_seconds(1_829_469_600),
]

// From Hong Kong to New York, over the Arctic and the date line.
fn plan(departure: Moment) -> Route {
  Route(List.filled_by(120, at => {
    part = F64(at) / 119.0
    Waypoint {
      time: departure + flight_minutes * 1m * at / 119,
      latitude: 22.3 + 18.3 * part + 46.0 * (pi * part).sin(),
      longitude: 113.9 + 172.3 * (1.0 - (pi * part).cos()) / 2.0,
      altitude: 11_500.0 * min(1.0, 25.0 * min(part, 1.0 - part)),
    }
  }))
}

data Totals {
  new_maps: Duration = 0s,
  kept_frames: Duration = 0s,
  pixels: u32 = 0,
  events: Int = 0,
}

// Uses a little of each answer, so that its work can't be dropped.
fn Totals.show(edit self, pixels: [u32], upcoming: [SunEvent], minute: Int) {
  for probe in 0..16 {
    @pixels = @pixels *% 31 +% pixels[(probe * 900 + minute) * 7919 % pixels.size]
  }

  for event in upcoming { @events += event.time.seconds() % 86_400 }
}

fn fly(
  edit totals: Totals,
  edit frame: [u32],
  day: Picture,
  night: Picture,
  route: Route,
  step: Int,
) {
  for at in 0..flight_minutes / step {
    now = route.departure() + at * step * 1m
    began = Clock.monotonic()
    if at % 2 == 0 {
      shown = flightmap.render(day, night, now, route)
      totals.show(shown.map.pixels, shown.upcoming, at)
    } else {
      flightmap.shade_into(edit frame, day, night, now)
      totals.show(frame, flightmap.sun_events(route).filter(event => event.time >= now), at)
    }

    took = Clock.monotonic() - began
    if at % 2 == 0 { totals.new_maps += took } else { totals.kept_frames += took }
  }
}

fn main() {
  var total = 0s
  for (width, height, step) in [(1920, 1080, 1), (3840, 2160, 5)] {
    (day, night) = sketch.world(width, height)
    var frame = List.filled(width * height, u32(0)), totals = Totals {}
    for _ in 0..rounds {
      for departure in departures {
        fly(edit totals, edit frame, day, night, plan(departure), step)
      }
    }

    half = rounds * departures.size * flight_minutes / step / 2
    Console.print("{width} by {height}: pixels {totals.pixels.hex(8)}, events {totals.events}")
    Log.line(
      "a new map {(totals.new_maps / half).micros()} us, a kept frame {(totals.kept_frames / half).micros()} us"
    )
    total += totals.new_maps + totals.kept_frames
  }

  Log.line("all flights {total.ms()} ms")
}
