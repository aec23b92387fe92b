// Shows a flight from Tokyo to San Francisco. It prints the sunrises and sunsets that are still to
// come, and saves a map of the whole flight as a BMP file.

import flightmap { Picture, Route, SunEvent, View, Waypoint }
import io
import time
import ./sketch

const takeoff = Moment.from_seconds(1_813_564_800)  // 08:00 UTC on 21 June 2027.

fn plan() -> Route {
  Route([
    Waypoint { time: takeoff, latitude: 35.55, longitude: 139.78, altitude: 0.0 },
    Waypoint { time: takeoff + 25m, latitude: 35.9, longitude: 143.0, altitude: 11_000.0 },
    Waypoint { time: takeoff + 9h, latitude: 38.6, longitude: -125.0, altitude: 11_000.0 },
    Waypoint { time: takeoff + 9h + 30m, latitude: 37.62, longitude: -122.38, altitude: 0.0 },
  ])
}

fn announcement(event: SunEvent, now: Moment) -> Text {
  minutes = (event.time - now) / 1m
  when = "{event.kind.name} in {minutes / 60} h {minutes % 60} min"
  window = event.window else return when
  "{when}, on the {window.side.name}, {window.degrees_from_nose.to_fixed(0)}° from the nose"
}

// Draws as much of a dot as is on the screen, if its center is.
fn draw_dot(edit map: Picture, view: View, place: flightmap.Place, radius: Int, color: u32) {
  center = view.pixel_of(place) else return
  for y in -radius..=radius {
    for x in -radius..=radius {
      if x * x + y * y > radius * radius + radius / 2 { continue }
      (column, row) = (center.column + x, center.row + y)
      if 0 <= column < map.width and 0 <= row < map.height {
        map.pixels[row * map.width + column] = color
      }
    }
  }
}

fn draw_flight(edit map: Picture, view: View, route: Route, events: [SunEvent], now: Moment) {
  var moment = route.departure()
  while route.place_at(moment) is some(place) {
    draw_dot(edit map, view, place, 1, 0xff_dc_e6_f0)
    moment += 8m
  }

  for event in events { draw_dot(edit map, view, event.place, 4, 0xff_ff_a0_30) }
  if route.place_at(now) is some(place) { draw_dot(edit map, view, place, 5, 0xff_ff_ff_ff) }
  draw_dot(edit map, view, flightmap.sun_place(now), 10, 0xff_ff_e0_60)
}

fn bmp(map: Picture) -> List<u8> {
  var file = copy "BM".bytes
  header_size = 54

  // The negative height puts the top row first. The next field is one plane of 32-bit pixels.
  fields = [
    header_size + 4 * map.pixels.size,
    0,
    header_size,
    40,
    map.width,
    -map.height,
    0x20_0001,
  ]
  for field in fields { file.put_le32(u32.wrap(field)) }
  file.grow_to(header_size, 0)
  for pixel in map.pixels { file.put_le32(pixel) }
  file
}

fn usage() -> u8 {
  Log.line("usage: demo FILE.bmp [TIME, such as 2027-06-21T12:00:00Z]")
  2
}

fn main() -> u8 {
  args = Env.args()
  if not (1 <= args.size <= 2) { return usage() }
  now = if args.get(1) is some(text) { time.parse(text) else return usage() } else { takeoff + 1h }

  (day, night) = sketch.world(1440, 720)
  route = plan()
  view = flightmap.flight_view(route, 1280, 720)
  var shown = flightmap.render_view(day, night, now, route, view)
  for event in shown.upcoming { Console.print(announcement(event, now)) }

  draw_flight(edit shown.map, view, route, shown.upcoming, now)
  io.save("{args[0]}", bmp(shown.map))
  0
}
