// Checks the shading in a built program, at the sizes of real screens and in every season, and at
// hundreds of other wide sizes and times. It checks a view of each size too.

import flightmap { Picture, Pixel, View }
import random
import ../src/globe
import ../src/plain
import ../src/sun
import ./samples { noise }

fn count_wrong_pixels(day: Picture, night: Picture, time: Moment) -> Int {
  map = flightmap.shade(day, night, time)
  toward_sun = sun.direction(time)
  var wrong = 0
  for at, expected in plain.shade(day, night, time) {
    place = plain.place_of(at, day.width, day.height)
    height = globe.up_at(place.latitude, place.longitude).dot(toward_sun).asin().to_degrees()
    pixel = map.pixels[at]
    if plain.levels_apart(pixel, expected) > 1 { wrong += 1 }
    if height >= 6.0 and pixel != day.pixels[at] { wrong += 1 }
    if height <= -18.0 and pixel != night.pixels[at] { wrong += 1 }
  }

  wrong
}

fn count_wrong_in_view(day: Picture, night: Picture, time: Moment, view: View) -> Int {
  map = flightmap.shade_view(day, night, time, view)
  toward_sun = sun.direction(time)
  var wrong = 0
  for at, expected in plain.shade_view(day, night, time, view) {
    pixel = map.pixels[at]
    place = view.place_of(Pixel { column: at % view.width, row: at / view.width }) else {
      if pixel != 0 { wrong += 1 }
      continue
    }

    height = globe.up_at(place.latitude, place.longitude).dot(toward_sun).asin().to_degrees()
    source = plain.index_of(place, day.width, day.height)
    if plain.levels_apart(pixel, expected) > 1 { wrong += 1 }
    if height >= 6.0 and pixel != day.pixels[source] { wrong += 1 }
    if height <= -18.0 and pixel != night.pixels[source] { wrong += 1 }
  }

  wrong
}

// Returns a view of each map's size, and some with the longest side. Each has any zoom, and is near
// a sunrise or a sunset, so that even a close one has twilight.
fn views_and_times() -> List<(View, Moment)> {
  var rng = random.new(4), screens = sizes_and_times()
  screens += [(16_384, 40, Moment.epoch()), (40, 16_384, Moment.epoch())]
  screens.map(((width, height, time)) => {
    east = flightmap.sun_place(time).longitude + [-90.0, 90.0][rng.below(2)]
    span = 0.1 + 359.9 * rng.float().powi(3)
    (View(width, height, rng.float() * 80.0 - 40.0, east, span), time)
  })
}

fn sizes_and_times() -> List<(Size, Size, Moment)> {
  solstice = Moment.from_seconds(1_797_850_000)  // In December 2026.
  var maps = List<(Size, Size, Moment)>(), rng = random.new(3)
  for season, (width, height) in [(3840, 2160), (1366, 768), (1920, 1080), (1023, 511)] {
    maps.push((width, height, solstice + season * (91 * 24h + 7h)))
  }

  for _ in 0..300 {
    maps.push((800 + rng.below(3200), 1 + rng.below(70), solstice + rng.below(1 << 29) * 1s))
  }

  maps
}

fn main() -> u8 {
  for (width, height, time) in sizes_and_times() {
    wrong = count_wrong_pixels(noise(width, height, 1), noise(width, height, 2), time)
    if wrong > 0 {
      Log.line("{wrong} pixels of {width} by {height} are wrong at {time}")
      return 1
    }
  }

  (day, night) = (noise(2047, 1023, 1), noise(2047, 1023, 2))
  for (view, time) in views_and_times() {
    wrong = count_wrong_in_view(day, night, time, view)
    if wrong > 0 {
      Log.line("{wrong} pixels of a view of {view.width} by {view.height} are wrong at {time}")
      return 1
    }
  }

  0
}
