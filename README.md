# flightmap

A Stet package that shades a seatback world map with daylight, twilight and city lights, and tells
passengers when and on which side the sun will appear. It reads no clock and no files.

Add it to a program with `stet add PATH_TO_THIS_FOLDER seatback/flightmap`. The first `stet prove` or
`stet release` on a machine takes a few minutes, since it proves the package's code that you use.

```stet
import seatback/flightmap { Picture, Route, Waypoint }

fn main() {
  // Use your own pictures here. The night one has the city lights.
  day = Picture(360, 180, List.filled(360 * 180, u32(0xff_1d_56_9c)))
  night = Picture(360, 180, List.filled(360 * 180, u32(0xff_03_07_16)))

  takeoff = Moment.from_seconds(1_813_564_800)  // 08:00 UTC on 21 June 2027.
  route = Route([
    Waypoint { time: takeoff, latitude: 35.55, longitude: 139.78, altitude: 0.0 },
    Waypoint { time: takeoff + 25m, latitude: 35.9, longitude: 143.0, altitude: 11_000.0 },
    Waypoint { time: takeoff + 9h, latitude: 38.6, longitude: -125.0, altitude: 11_000.0 },
  ])

  world = flightmap.render(day, night, takeoff + 1h, route)  // Show world.map.pixels on the screen.
  for event in world.upcoming {
    side = if event.window is some(window) { ", on the {window.side.name}" } else { "" }
    Console.print("{event.kind.name} at {event.time}{side}")
  }
}
```

| Call | What it does |
|-|-|
| `render(day, night, now, route)` | Returns the map, and the sunrises and sunsets from `now` on. |
| `shade(day, night, time)` | Returns just the map. |
| `shade_into(edit frame, day, night, time)` | Draws the map over pixels that you already have. |
| `sun_events(route)` | Returns the whole flight's sunrises and sunsets. |
| `sun_place(time)`, `route.place_at(time)` | Say where to draw the sun and the aircraft. |
| `route.with_arrival(now, arrival)` | Returns the route as it stands with a new arrival time. |
| `View(width, height, latitude, longitude, span)` | Makes a view, for panning and zooming. |
| `flight_view(route, width, height)` | Returns the view of a whole flight. |
| `render_view`, `shade_view`, `shade_view_into` | Are like the first three, with a view as the last argument. |
| `view.pixel_of(place)` | Returns the `Pixel` for a marker, or none if it's off the screen. The edges count as on it. |
| `view.pixel_at(latitude, longitude)` | Does the same for a waypoint, or any other position of your own. |
| `view.place_of(Pixel { column, row })` | Returns the place of a touch, or none if it's off the screen or beyond a pole. |

**Pictures** show the whole world with evenly spaced latitudes and longitudes (equirectangular),
north at the top and the date line at the sides. Pixels are `0xAARRGGBB`, row by row. The two have to
be the same size. It's full daylight where the sun is at least 6° up, and full night where it's at
least 18° down. In between, the map goes through gold, orange, rose, violet and deep blue.

**A route** is two or more waypoints in order of time, with altitudes in meters. The aircraft flies a
great circle between them. A sunrise or sunset is when the sun's top edge crosses the horizon as seen
from the cabin. Its `window` has the side, left or right, and `degrees_from_nose`, which tells you if
the sun is too far ahead or behind to see well. The solar model is good to about 0.01° from 1950
to 2050. The light bends as it does at sea level, so at cruising height an almanac's time differs from
ours, usually by a minute or two and sometimes by much more.

**There's no window** between two flown waypoints that are under 100 meters apart over the ground,
whether the aircraft is parked, holding or just has waypoints that close. It's the waypoints that
count, whatever new arrival times you give. Right at 100 meters, rounding may decide.

**A plan needs its climb and descent.** One of just two airports is flown at their height.

**The cabin's sunrise and sunset can be hours from the map's,** which shows the light on the ground.

**Waypoints may share a time,** as in a plan that's timed in whole minutes. The first of them is flown
and the others are skipped, but at the arrival time the last is flown, so that the flight still begins
and ends at its airports. The route answers as if the skipped ones had been left out. It needs two
different times, and a waypoint that's earlier than the one before it is refused, with
`time_not_later`. An index in an error is that in your own list, with the skipped waypoints counted.

**The longest flight** is 48 hours. A route that lasts any longer is refused with `too_long`, which
names the first waypoint that's more than 48 hours after the departure.

**A new arrival time** goes in with `route = route.with_arrival(now, arrival)`. Up to `now`, the
flight is as it was. The rest follows the same path at the same altitudes, stretched or squeezed
evenly in time, from the departure if it hasn't left yet. It's refused with an `ArrivalError`:
`already_landed` from the old arrival on, `too_early` unless the new one is after both `now` and the
departure, and `too_long` if it's over 48 hours after the departure. The route that you call it on is
unchanged.

**Pass the same arrival as often as you like,** until the flight has landed. It changes nothing, and
slows no later call. A different one takes about 0.1 ms, even after hundreds of others. But thousands
of different estimates do get slower: 2,000 take about a second in all, and 20,000 over a minute.

**Once the arrival has passed,** a new one is refused, even if the last was a mistake. The way back is
to give an earlier `now`, such as that of the last accepted estimate.

**An earlier `now` is allowed.** It applies to the route as it stands, and may move the aircraft.

**A late departure needs a new plan,** since a new arrival never moves the departure.

## Panning and zooming

This frames the whole flight, or follows the aircraft, and marks where the aircraft is.

```stet
fn screen(day: Picture, night: Picture, route: Route, now: Moment, follows: Bool) -> Picture {
  aircraft = route.place_at(now)  // This is none before the departure and after the arrival.
  view = if follows and aircraft is some(place) {
    flightmap.View(1280, 720, place.latitude, place.longitude, 20.0)
  } else {
    flightmap.flight_view(route, 1280, 720)
  }

  var map = flightmap.shade_view(day, night, now, view)
  if aircraft is some(place) and view.pixel_of(place) is some(pixel) {
    map.pixels[pixel.row * map.width + pixel.column] = 0xff_ff_ff_ff  // Draw your own marker here.
  }

  map
}
```

**To mark a waypoint,** use `view.pixel_at(waypoint.latitude, waypoint.longitude)`. Like a route, it
takes any finite longitude, so 235 is the same as -125. A latitude beyond a pole, or a number that
isn't finite, has no pixel. Don't make a `Place { … }` of such numbers, since it only holds longitudes
from -180 to 180.

**A view** has a screen of 1 to 16,384 pixels a side, a center, and a span of 0.1° to 360° of
longitude across the screen. Anything else is refused with a `ViewError`. North is up, a pixel covers
as many degrees down as across, and the date line leaves no seam. A view that would pass a pole slides
until its edge is there. One that's taller than the world is centered on the equator, and is
transparent black beyond the poles. `view.span` is its span, and `view.center` its center after sliding.

**Each pixel of a view** takes the day and night pixels that hold the place at its center, and blends
them by the sun's height at that place, so zoomed twilight stays smooth. The pictures needn't be the
screen's size, but they can't be empty. A kept frame has to be the screen's size.

**Small lights can drop out** when the pictures are finer than the screen, since there's no smoothing.
They may also flicker as the view moves. For a wide view, pass coarser pictures.

**The view of a whole flight** is centered on the path that's flown, with its bulges. It has the least
span at which the path takes at most 80% of the width and the height, but never under 5° or over 360°.
A path that comes within 0.1° of a pole, or covers every longitude, gets 360°. One that's taller than
the screen even then is refused with `flight_too_tall`, which can only happen on a screen that's more
than twice as wide as it's tall.

## Demo and speed

The demo draws a flight over the Pacific in one piece, at 1280 × 720.

    stet build demo/main.stet -o tmp/demo
    tmp/demo tmp/map.bmp                        # an hour out of Tokyo
    tmp/demo tmp/map.bmp 2027-06-21T14:00:00Z   # or at any time

    stet build bench/timelapse.stet -o tmp/timelapse   # whole flights, frame by frame
    stet build bench/main.stet -o tmp/bench            # one map, beside the plain version
    stet build bench/unusual.stet -o tmp/unusual       # tiny and oddly shaped inputs
    stet build bench/views.stet -o tmp/views           # views, at several zooms

These are the mean times of a frame in the time-lapse, with its sunrises and sunsets, on an AMD EPYC
with AVX-512. With only AVX2, they're about half as long again.

| Map | Cores | `render` | `shade_into` and `sun_events` | The plain version |
|-|-:|-:|-:|-:|
| 1920 × 1080 | 4 | 0.25 ms | 0.14 ms | |
| 1920 × 1080 | 1 | 0.6 ms | 0.5 ms | 52 ms |
| 3840 × 2160 | 4 | 1.1 ms | 0.7 ms | |
| 3840 × 2160 | 1 | 3.3 ms | 2.5 ms | 210 ms |

The shading uses all the cores that the program may, which `STET_CORES` limits, and the map is the
same on any number. Besides the map, it allocates only 4 bytes for each column. Make a `Route` once
and keep it, since it finds its sunrises and sunsets when it's made.

These are the mean times of a view, from pictures of 4096 × 2048. They're from a slower machine, an
Intel Xeon with AVX-512, on which the first row above is 0.36 ms and 0.26 ms.

| Screen | Span | Cores | `shade_view` | `shade_view_into` | The plain version |
|-|-:|-:|-:|-:|-:|
| 1920 × 1080 | 5° | 4 | 0.4 ms | 0.2 ms | |
| 1920 × 1080 | 120° | 4 | 0.8 ms | 0.6 ms | |
| 1920 × 1080 | 360° | 4 | 1.0 ms | 0.7 ms | |
| 1920 × 1080 | 120° | 1 | 2.3 ms | 1.7 ms | 75 ms |
| 3840 × 2160 | 120° | 4 | 1.9 ms | 1.4 ms | |
| 3840 × 2160 | 120° | 1 | 8.7 ms | 7 ms | 305 ms |

A view reads at most one pixel of each picture for each pixel of the screen, however large they are.
But those reads are slower when they're far apart: from pictures of 16,384 × 8,192, the third row
takes about 3.5 ms. Besides the map, it allocates 12 bytes for each column of the screen, and 8 more
on each core. `flight_view` takes about 0.2 µs for each leg.

## What's proved

These are proved of the public calls, with three gaps:

- The prover can't follow trigonometry. So where the sun and the aircraft are, and how high the sun
  is, are only tested. The rules take those as the package works them out.
- For the same reason, four proofs rest on a *condition*, which is only tested.
- The rules are about calls that return or fail. That a call doesn't panic is only tested, except for
  `pixel_at`.

A *leg* is the flight from one waypoint to the next. The *plain version* is the slow shading in
src/plain.stet.

**The map** of `render`, `shade` and `shade_into`, at any size and time:

- It's exactly the day picture where the sun is at least 6° up, and exactly the night picture where
  it's at least 18° down. Each pixel's alpha, red, green and blue are within one level of the plain
  version's. *The condition* is that sines and cosines are from -1 to 1.
- Each pixel is just what shading it by itself would give, however the work is divided.
- A call fails just when the sizes don't match, with the error for that mismatch. `shade_into` then
  leaves the frame as it was.
- A new map has the pictures' size, and `Picture(…)` keeps the size and the pixels that it's given.

**A view:**

- The map's first rule holds for `render_view`, `shade_view` and `shade_view_into` too, on the same
  condition. A pixel whose center is beyond a pole is transparent black.
- Those calls fail just when the pictures are empty or the sizes don't match, with the error for
  that. A kept frame is then left as it was.
- If you touch a pixel and mark its place, the marker lands on that pixel. Every pixel on the screen
  has a place, unless its center is beyond a pole. That it's the right place is only tested.
- `pixel_at` never panics, whatever numbers it's given. It gives no pixel beyond a pole, or for a number
  that isn't finite, and agrees with `pixel_of` for longitudes from -180 to 180. That any other
  longitude gets a pixel, and the right one, is only tested.
- `View(…)` is refused just when its size, span or center is out of range, for a fault that it has.
- The view of a whole flight has the aircraft on the screen, even after sliding or across the date
  line. *The condition* is that `flight_view` has rightly found how far north, south, east and west
  the path goes. That the view is no wider than it should be, and when it's refused, are only tested.

**A route:**

- It's accepted just when it has no fault, and so never lasts over 48 hours. A refusal names a fault
  that it has, by its index in your list. For `too_long`, that's the first waypoint past the limit.
- As planned, it has a leg from each waypoint that isn't skipped to the next, and no others.
- A plan with repeated times gives the very same route as it would without its skipped waypoints.
  If its times are in order and none of its positions is bad, both are accepted or neither is.
- `place_at` gives a place from departure to arrival, and at no other time. It uses the leg that's
  being flown then.

**A new arrival time,** on any route:

- It's refused just when one of its three reasons applies, and for one that does.
- If it's accepted and is the arrival that the route already has, you get the very same route.
- The flight leaves when it did, and lands at exactly the time given, at the very same place.
- The aircraft doesn't jump. At every time up to the `now` that you give, it's as far along the same
  leg as it was, to a trillionth of the leg, which is at most 0.02 mm. A `now` that's out of date can
  still move the aircraft on the screen.
- The path and its altitudes don't change. A waypoint that was due a third of the way to the old
  arrival is due a third of the way to the new one, and so on, to a picosecond. That the stretch is
  even between waypoints too is only tested.

**The sunrises and sunsets** of any route, with or without new arrival times:

- They alternate, across the date line or not. They're in order of time, and within the flight.
- The sun is up at each sunrise, and down at each sunset. The first event is a sunset just when the
  flight leaves in the sun, and the last is a sunrise just when it lands in the sun.
- They're just what you'd find by looking out once a second, so a glimpse of the sun between two
  looks is missed. The looks start afresh at each waypoint, and where a new arrival took effect.
  *The condition* is that the sun and the horizon move smoothly, as src/looks.stet spells out. Above
  all, the sun's height changes no faster than the Earth turns and the aircraft travels.
- `render` and `render_view` give all of the flight's events from `now` on, and no others.
- The events that a route keeps are those that a new search would find, and a search always ends.
- Each has the place and the window of its own time. At a waypoint, those are from the leg that ends
  there.
- The sun is on the reported side, unless it's within rounding of straight ahead or behind. An exact
  tie is on the right. *The condition* is that the unit vectors to the waypoints and the sun have no
  coordinate beyond 1.01.
- A window is missing just when the leg's two waypoints are under 100 meters apart. Measuring that
  distance is only tested.

## What's only tested

- Whether the sun is up at one look, where the aircraft is then, and `degrees_from_nose`. The claims
  share that arithmetic with the code. Generated flights are compared with a model that uses a
  navigator's formulas, including flights of 48 hours and with fractions of a second.
- With new arrival times, generated flights have that model's places, events and windows, and keep
  their view. Over hundreds of wild estimates, none moves the past by a millimeter or changes its events.
- The solar model agrees with published equinoxes, solstices and sunrise times, and is within 0.011°
  of a finer model from 1950 to 2050. Nothing compares a sunrise at altitude with a published one.
- The plain version puts day and night in the right places, and its twilight is warm and smooth. It
  shares the solar model and the table of twilight colors with the fast one.
- A route that's too long is refused at once, even with dates at the ends of the clock.
- The four conditions above hold for generated pixels, times and routes.
- Where a view's pixels are on the Earth, how far it slides, where its edges are, and which of the
  pictures' pixels holds a place. The claims share that arithmetic with the code.
- A flight's view has the right center and span, and is refused only if the path is too tall.
  Generated flights are compared with a model that follows the aircraft in small steps.
- Built programs, with their real vector instructions, keep the map's rules at some 300 wide sizes
  and times, up to 3840 × 2160, and in as many views. Whole maps of nine sizes have the fingerprints
  that were taken before any tuning, with `STET_CORES` at 1, 2, 3 and 16, and without AVX-512. None of
  this has been run on ARM.
- The demo prints and draws what it should, and the examples above run in a project of their own.
- New programs that add the package prove and release. test/release.sh tries one with every call that
  takes no pictures. Before you ship a change, run slow/first_release.sh too. It starts from an empty
  cache, and also tries the first example, all the table's calls together, and each by itself.
- A generated position is marked just when a route accepts it, and where the aircraft would be.
- Generated pictures, times and routes cause no panic.

## What's checked at run time

A few ranges are, such as that of each latitude and longitude that's returned. So a negative size
panics, and so does a `Place { … }` that's out of range, or a `Picture { … }` with the wrong number of
pixels. `Picture(…)` reports that count as a failure.
