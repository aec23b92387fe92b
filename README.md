# flightmap

This is a Stet package for the moving map on an airliner's seatback screens. You give it a day picture
and a night picture of the world, the time and the planned route. It returns the map, shaded with
daylight, twilight and city lights, and tells passengers when and on which side the sun will rise and
set. It reads no clock and no files.

## Getting started

Make a program in an empty folder, and add the package to it.

    stet new . tool empty
    stet add PATH_TO_THIS_FOLDER seatback/flightmap

Save this as src/main.stet. It follows a flight from Tokyo across the Pacific.

```stet
import seatback/flightmap { Picture, Route, Waypoint }

fn main() {
  // Use your own pictures here. The night one has the city lights.
  day = Picture(360, 180, List.filled(360 * 180, u32(0xff_1d_56_9c)))
  night = Picture(360, 180, List.filled(360 * 180, u32(0xff_03_07_16)))

  takeoff = Moment.from_seconds(1_813_564_800)  // 08:00 UTC on 21 June 2027.
  route = Route([
    Waypoint { time: takeoff, latitude: 35.55, longitude: 139.78, altitude: 0.0 },
    Waypoint { time: takeoff + 25m, latitude: 35.9, longitude: 143.0, altitude: 11_000.0 },
    Waypoint { time: takeoff + 9h, latitude: 38.6, longitude: -125.0, altitude: 11_000.0 },
  ])

  world = flightmap.render(day, night, takeoff + 1h, route)  // Show world.map.pixels on the screen.
  for event in world.upcoming {
    side = if event.window is some(window) { ", on the {window.side.name}" } else { "" }
    Console.print("{event.kind.name} at {event.time}{side}")
  }
}
```

Then `stet run src/main.stet` prints:

    sunset at 2027-06-21T09:40:16.000Z, on the left
    sunrise at 2027-06-21T14:03:16.000Z, on the left

Your first `stet prove` or `stet release` on a machine takes a few minutes, since it proves the
package's code that you use. To see a real map, run the demo from the package's own folder.

    stet build demo/main.stet -o tmp/demo
    tmp/demo tmp/map.bmp                        # an hour out of Tokyo
    tmp/demo tmp/map.bmp 2027-06-21T14:00:00Z   # or at any time

## The calls

| Call | What it does |
|-|-|
| `render(day, night, now, route)` | Returns the map, and the sunrises and sunsets from `now` on. |
| `shade(day, night, time)` | Returns just the map. |
| `shade_into(edit frame, day, night, time)` | Draws the map over pixels that you already have. |
| `sun_events(route)` | Returns the whole flight's sunrises and sunsets. |
| `sun_place(time)`, `route.place_at(time)` | Say where to draw the sun and the aircraft. |
| `route.with_arrival(now, arrival)` | Returns the route as it stands with a new arrival time. |
| `View(width, height, latitude, longitude, span)` | Makes a view, for panning and zooming. |
| `flight_view(route, width, height)` | Returns the view of a whole flight. |
| `render_view`, `shade_view`, `shade_view_into` | Are like the first three, with a view as the last argument. |
| `view.pixel_of(place)` | Returns the `Pixel` for a marker, or none if it's off the screen. The edges count as on it. |
| `view.pixel_at(latitude, longitude)` | Does the same for a waypoint, or any other position of your own. |
| `view.place_of(Pixel { column, row })` | Returns the place of a touch, or none if it's off the screen or beyond a pole. |

For example, this frames the whole flight, or follows the aircraft, and marks where the aircraft is.

```stet
fn screen(day: Picture, night: Picture, route: Route, now: Moment, follows: Bool) -> Picture {
  aircraft = route.place_at(now)  // This is none before the departure and after the arrival.
  view = if follows and aircraft is some(place) {
    flightmap.View(1280, 720, place.latitude, place.longitude, 20.0)
  } else {
    flightmap.flight_view(route, 1280, 720)
  }

  var map = flightmap.shade_view(day, night, now, view)
  if aircraft is some(place) and view.pixel_of(place) is some(pixel) {
    map.pixels[pixel.row * map.width + pixel.column] = 0xff_ff_ff_ff  // Draw your own marker here.
  }

  map
}
```

## Rules and limits

NOTES.md has the finer points, such as ties and rounding.

### Pictures

- Pictures show the whole world with evenly spaced latitudes and longitudes (equirectangular), with
  north at the top and the date line at the sides. Pixels are `0xAARRGGBB`, row by row.
- The two pictures have to be the same size, and a frame that you keep needs as many pixels as the map.
- It's full daylight where the sun is at least 6° up, and full night where it's at least 18° down. In
  between, the map goes through gold, orange, rose, violet and deep blue.
- `Picture(…)` fails if the number of pixels is wrong. Writing such a `Picture { … }` panics, and so
  does a negative size.

### Routes

- A route is two or more waypoints in order of time, with altitudes in meters. A *leg* is the flight
  from one to the next, along a great circle. Include the climb and the descent, since a plan of just
  two airports is flown at their height.
- Waypoints may share a time, so long as there are two different times. The first of them is flown,
  or at the arrival the last, and the route answers as if the others had been left out.
- Any finite longitude is accepted, so 235 is the same as -125.
- A route is refused with a `RouteError` if a latitude is beyond a pole, a number isn't finite, a leg
  joins exactly opposite places, or a waypoint is earlier than the one before (`time_not_later`). One
  that lasts over 48 hours is refused at the first waypoint past that limit. An error's index is that
  in your own list.

### Sunrises, sunsets and windows

- A sunrise or sunset is when the sun's top edge crosses the horizon as seen from the cabin. That can
  be hours from the map's, which shows the light on the ground.
- The solar model is good to about 0.01° from 1950 to 2050. Light bends as it does at sea level, so at
  cruising height an almanac's time differs, usually by a minute or two and sometimes by much more.
- An event's `window` has the side, and `degrees_from_nose`, which tells you if the sun is too far
  ahead or behind to see well.
- There's no window on a leg whose waypoints are under 100 meters apart over the ground, whatever new
  arrival times you give. So a flight whose waypoints are all under 100 meters apart has no windows,
  however fast it goes.

### New arrival times

- After `route = route.with_arrival(now, arrival)`, the flight is as it was up to `now`. The rest
  follows the same path at the same altitudes, stretched or squeezed evenly in time, from the
  departure if it hasn't left yet. The departure never moves, so a late departure needs a new plan.
- It's refused with an `ArrivalError`: `already_landed` from the old arrival on, `too_early` unless the
  new one is after both `now` and the departure, and `too_long` if it's over 48 hours after the
  departure.
- A `now` that's earlier than the last one applies to the route as it stands, and may move the
  aircraft. That's the way back from a mistaken arrival that has already passed.
- Passing the same arrival again changes nothing, and slows no later call. A different one takes about
  0.1 ms, but thousands get slower: 2,000 take about a second in all, and 20,000 over a minute.

### Views

- A view has a screen of 1 to 16,384 pixels a side, a center, and a span of 0.1° to 360° of longitude.
  Anything else is refused with a `ViewError`. North is up, a pixel covers as many degrees down as
  across, and the date line leaves no seam. You can read its span as `view.span`.
- A view that would pass a pole slides until its edge is there, and `view.center` is its center after
  sliding. One that's taller than the world is centered on the equator, and is transparent black
  beyond the poles.
- Each pixel blends the pictures' pixels that hold the place at its center, by the sun's height there.
  The pictures needn't be the screen's size, but they can't be empty. There's no smoothing, so pass
  coarser pictures for a wide view, or small lights may drop out and flicker.
- Mark a waypoint with `pixel_at`, which takes any numbers. A latitude beyond a pole, or a number that
  isn't finite, has no pixel. A `Place` only holds longitudes from -180 to 180, and making one that's
  out of range panics.
- The view of a whole flight is centered on the path that's flown. It has the least span, from 5° to
  360°, at which the path takes at most 80% of the width and the height. A path that comes within 0.1°
  of a pole, or covers every longitude, gets 360°. One that's taller than the screen even then is
  refused with `flight_too_tall`, which takes a screen more than twice as wide as it's tall.

## Speed

These are the mean times of a frame on four cores with AVX-512. One core takes two to five times as
long, and AVX2 about half as long again. The views are from pictures of 4096 × 2048 on a slower
machine, and finer pictures take longer. To time your own, `stet build` the programs in bench/.

| Frame | As a new map | Into a kept frame |
|-|-:|-:|
| The whole map at 1920 × 1080 | 0.25 ms | 0.14 ms |
| The whole map at 3840 × 2160 | 1.1 ms | 0.7 ms |
| A view of 120° at 1920 × 1080 | 0.8 ms | 0.6 ms |
| A view of 120° at 3840 × 2160 | 1.9 ms | 1.4 ms |

The shading uses all the cores that `STET_CORES` allows, and besides the map it allocates only a few
bytes for each column. Make a `Route` once and keep it, since it finds its events when it's made.

## What's proved

The prover can't follow trigonometry. So the proofs take the places of the sun and the aircraft, and
the sun's height, as the package works them out, and four of them rest on a *condition*. They cover
calls that return or fail. Only `pixel_at` is proved never to panic.

- A map or a view is exactly the day picture in full daylight and the night picture in full night, and
  is within one color level of the slow *plain version* in src/plain.stet. The condition is that sines
  and cosines are from -1 to 1. How the work is divided among cores changes no pixel.
- Sunrises and sunsets alternate, in order of time and within the flight, even across the date line.
  `render` and `render_view` give just those from `now` on.
- They're what you'd find by looking out once a second, so a glimpse between two looks is missed. The
  condition is that the sun and the horizon move smoothly, as src/looks.stet spells out.
- The sun is on the reported side, unless it's within rounding of straight ahead or behind. The
  condition is that the unit vectors to the waypoints and the sun have no coordinate beyond 1.01.
  A window is missing just when the package measures the leg as under 100 meters.
- The view of a whole flight has the aircraft on the screen. The condition is that `flight_view` has
  rightly found how far north, south, east and west the path goes.
- If you touch a pixel and mark its place, the marker lands on that pixel.
- A route is the very same as it would be without its skipped waypoints.
- With a new arrival, the flight leaves when it did, keeps its path, and lands at the same place at the
  time given. At every time up to the `now` that you give, the aircraft is where it was, to a
  trillionth of its leg.
- Every call but `flight_view` is refused just when its input has a fault, and for one that it has. A
  kept frame is then left as it was.

## What's only tested

- The four conditions hold, and no call panics, for generated pictures, times and routes.
- The solar model agrees with published equinoxes, solstices and sunrise times, and with a finer model.
  Nothing compares a sunrise at altitude with a published one.
- Generated flights, with and without new arrivals, have the places, events, windows and views of slow
  models, which look out every second. That also checks when `flight_view` is refused.
- A view's pixels are at the right places on the Earth, and a longitude past 180 is marked in the right
  pixel.
- The plain version puts day and night in the right places, and its twilight is warm and smooth. It
  shares the solar model and the twilight colors with the fast one.
- Built programs, with their real vector instructions, keep the map's rules at some 300 sizes, and draw
  the same maps on any number of cores and without AVX-512. None of this has been run on ARM.
- The demo and the examples above run, and new programs that add the package can be released.

To check a change, run `stet prove --thorough`, `stet test --thorough --scripts` and
slow/first_release.sh.
