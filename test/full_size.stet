// Checks the shading in a built program, at the sizes of real screens and in every season, and at
// hundreds of other wide sizes and times.

import flightmap { Picture }
import random
import ../src/globe
import ../src/plain
import ../src/sun

fn noise(width: Size, height: Size, seed: Int) -> Picture {
  var rng = random.new(seed)
  Picture(width, height, List.filled_by(width * height, _ => u32(rng.below(1 << 32))))
}

fn count_wrong_pixels(day: Picture, night: Picture, time: Moment) -> Int {
  map = flightmap.shade(day, night, time)
  toward_sun = sun.direction(time)
  var wrong = 0
  for at, expected in plain.shade(day, night, time) {
    place = plain.place_of(at, day.width, day.height)
    height = globe.up_at(place.latitude, place.longitude).dot(toward_sun).asin().to_degrees()
    pixel = map.pixels[at]
    if plain.levels_apart(pixel, expected) > 1 { wrong += 1 }
    if height >= 6.0 and pixel != day.pixels[at] { wrong += 1 }
    if height <= -18.0 and pixel != night.pixels[at] { wrong += 1 }
  }

  wrong
}

fn sizes_and_times() -> List<(Size, Size, Moment)> {
  solstice = Moment.from_seconds(1_797_850_000)  // In December 2026.
  var maps = List<(Size, Size, Moment)>(), rng = random.new(3)
  for season, (width, height) in [(3840, 2160), (1366, 768), (1920, 1080), (1023, 511)] {
    maps.push((width, height, solstice + season * (91 * 24h + 7h)))
  }

  for _ in 0..300 {
    maps.push((800 + rng.below(3200), 1 + rng.below(70), solstice + rng.below(1 << 29) * 1s))
  }

  maps
}

fn main() -> u8 {
  for (width, height, time) in sizes_and_times() {
    wrong = count_wrong_pixels(noise(width, height, 1), noise(width, height, 2), time)
    if wrong > 0 {
      Log.line("{wrong} pixels of {width} by {height} are wrong at {time}")
      return 1
    }
  }

  0
}
