# flightmap

A Stet package that shades a seatback world map with daylight, twilight and city lights, and tells
passengers when and on which side the sun will appear. It reads no clock and no files.

Add it to a program with `stet add PATH_TO_THIS_FOLDER seatback/flightmap`.

```stet
import seatback/flightmap { Picture, Route, Waypoint }

fn main() {
  // Use your own pictures here. The night one has the city lights.
  day = Picture(360, 180, List.filled(360 * 180, u32(0xff_1d_56_9c)))
  night = Picture(360, 180, List.filled(360 * 180, u32(0xff_03_07_16)))

  takeoff = Moment.from_seconds(1_813_564_800)  // 08:00 UTC on 21 June 2027.
  route = Route([
    Waypoint { time: takeoff, latitude: 35.55, longitude: 139.78, altitude: 0.0 },
    Waypoint { time: takeoff + 25m, latitude: 35.9, longitude: 143.0, altitude: 11_000.0 },
    Waypoint { time: takeoff + 9h, latitude: 38.6, longitude: -125.0, altitude: 11_000.0 },
  ])

  view = flightmap.render(day, night, takeoff + 1h, route)  // Show view.map.pixels on the screen.
  for event in view.upcoming {
    side = event.window?.side.name else "ground"
    Console.print("{event.kind.name} at {event.time}, on the {side}")
  }
}
```

| Call | What it does |
|-|-|
| `render(day, night, now, route)` | Returns the map, and the sunrises and sunsets from `now` on. |
| `shade(day, night, time)` | Returns just the map. |
| `shade_into(edit frame, day, night, time)` | Draws the map over pixels that you already have. |
| `sun_events(route)` | Returns the whole flight's sunrises and sunsets. |
| `sun_place(time)`, `route.place_at(time)` | Say where to draw the sun and the aircraft. |

**Pictures** show the whole world with evenly spaced latitudes and longitudes (equirectangular),
north at the top and the date line at the sides. Pixels are `0xAARRGGBB`, row by row. The two have to
be the same size. It's full daylight where the sun is at least 6° up, and full night where it's at
least 18° down. In between, the map goes through gold, orange, rose, violet and deep blue.

**A route** is two or more waypoints, each later than the last, with altitudes in meters. The
aircraft flies a great circle between them. A sunrise or sunset is when the sun's top edge crosses
the horizon as seen from the cabin. Its `window` has the side, left or right, and
`degrees_from_nose`, which tells you if the sun is too far ahead or behind to see well. The solar
model is good to about 0.01° from 1950 to 2050.

## Demo and speed

    stet build demo/main.stet -o tmp/demo
    tmp/demo tmp/map.bmp                        # an hour out of Tokyo
    tmp/demo tmp/map.bmp 2027-06-21T14:00:00Z   # or at any time

    stet build bench/timelapse.stet -o tmp/timelapse   # whole flights, frame by frame
    stet build bench/main.stet -o tmp/bench            # one map, beside the plain version
    stet build bench/unusual.stet -o tmp/unusual       # tiny and oddly shaped inputs

These are the mean times of a frame in the time-lapse, with its sunrises and sunsets, on an AMD EPYC
with AVX-512. With only AVX2, they're about half as long again.

| Map | Cores | `render` | `shade_into` and `sun_events` | The plain version |
|-|-:|-:|-:|-:|
| 1920 × 1080 | 4 | 0.25 ms | 0.14 ms | |
| 1920 × 1080 | 1 | 0.6 ms | 0.5 ms | 52 ms |
| 3840 × 2160 | 4 | 1.1 ms | 0.7 ms | |
| 3840 × 2160 | 1 | 3.3 ms | 2.5 ms | 210 ms |

The shading uses all the cores that the program may, which `STET_CORES` limits, and the map is the
same on any number. Besides the map, it allocates only 4 bytes for each column. Make a `Route` once
and keep it: one of up to 48 hours finds its sunrises and sunsets when it's made, and a longer one
each time that it's asked.

## What's proved

- Every pixel that the shading finds to be in full daylight is exactly the day picture's, and every
  one that it finds to be in full night is exactly the night picture's. Finding the sun's height at
  a pixel is only tested.
- `shade_into` fails only when the sizes don't match, and then leaves the frame as it was.
- Sunrises and sunsets alternate on every route, across the date line or not. They're in order of
  time, and within the flight. `render` gives none that's past.
- The sunrises and sunsets that a route keeps are the same as a new search would find.
- The whole flight's events lead from the sun's state at departure to its state at arrival. So a
  flight that leaves in the dark and lands in the sun always ends with a sunrise. Finding whether
  the sun is up is only tested.

## What's only tested

- The SIMD shading is within one color level of the plain version in src/plain.stet. That's tried on
  generated pictures and times, and on every pixel of built maps up to 3840 × 2160. The two share
  the solar model and the table of twilight colors.
- The shortcuts for wide rows change no pixel. Generated rows are compared with shading one pixel at
  a time, and built maps of nine sizes with fingerprints that were taken before any tuning.
- No sunrise or sunset is missed or made up, and each has the right time, place and window.
  Generated flights are compared with a model that looks out every second. A glimpse of the sun
  that's shorter than a second may be missed.
- The solar model agrees with published equinoxes, solstices and sunrise times.
- Generated pictures, times and routes cause no panic. A few ranges are checked at run time, so a
  negative size panics, and so does a `Picture { … }` with the wrong number of pixels. `Picture(…)`
  reports that count as a failure.
