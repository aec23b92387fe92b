// Shades views as a caller would, and compares them with known pixels and the plain version.

import flightmap { Picture, Pixel, View, shade_view, shade_view_into }
import ../src/globe
import ../src/helpers { any_view, utc }
import ../src/plain
import ../src/rows
import ../src/sun
import ../test/samples { noise }

// Wide enough for several blocks, with every length of remainder.
type Width = Int where 1 <= it <= 70
type Height = Int where 1 <= it <= 12

fn noon() -> Moment { utc("2027-06-21 12:00") }

fn color(map: Picture, column: Int, row: Int) -> u32 { map.pixels[row * map.width + column] }

test "a view of the Pacific has the pictures' pixels from both sides of the date line" {
  (day, night) = (noise(360, 180, 1), noise(360, 180, 2))
  map = shade_view(day, night, noon(), View(1200, 600, 40.0, 180.0, 120.0))
  expect map.width == 1200 and map.height == 600
  expect color(map, 0, 0) == color(day, 300, 20)
  expect color(map, 599, 300) == color(night, 359, 50)
  expect color(map, 600, 300) == color(night, 0, 50)
}

test "twilight is smooth across a single pixel of the pictures" {
  var day = noise(360, 180, 1), night = noise(360, 180, 2)
  day.pixels[89 * 360 + 270] = 0xff1d_569c
  night.pixels[89 * 360 + 270] = 0xff03_0716
  map = shade_view(day, night, noon(), View(100, 100, 0.5, 90.5, 1.0))
  expect plain.levels_apart(color(map, 0, 50), 0xff_7a_55_54) <= 1   // 122, 85 and 84.
  expect plain.levels_apart(color(map, 99, 50), 0xff_7e_50_4c) <= 1  // 126, 80 and 76.
  for at, pixel in map.pixels {
    if at % 100 > 0 { expect plain.levels_apart(pixel, map.pixels[at - 1]) <= 1 }
    if at >= 100 { expect plain.levels_apart(pixel, map.pixels[at - 100]) <= 1 }
  }
}

test "beyond the poles it's transparent black, even over a frame's last map" {
  (day, night) = (noise(360, 180, 1), noise(360, 180, 2))
  view = View(1920, 1080, 40.0, 150.0, 360.0)
  var frame = List.filled(1920 * 1080, u32(7))
  shade_view_into(edit frame, day, night, noon(), view)
  expect frame == shade_view(day, night, noon(), view).pixels
  for row in 0..1080 {
    blank = frame[row * 1920..(row + 1) * 1920].count(pixel => pixel == 0)
    expect blank == if 60 <= row < 1020 { 0 } else { 1920 }
  }
}

test "bad pictures and a frame of the wrong size are refused, and the frame is left alone" {
  (day, view) = (noise(360, 180, 1), View(1200, 600, 40.0, 180.0, 120.0))
  var frame = List.filled(1200 * 600, u32(7))
  expect shade_view_into(edit frame[..360 * 180], day, day, noon(), view) fails :wrong_pixel_count(
    1200,
    600,
    64_800,
  )
  expect shade_view_into(edit frame, day, noise(180, 360, 2), noon(), view) fails :different_sizes
  for empty in [Picture(0, 0, []), Picture(1 << 50, 0, []), Picture(0, 1 << 50, [])] {
    expect shade_view_into(edit frame, empty, empty, noon(), view) fails :empty
    expect shade_view_into(edit frame, day, empty, noon(), view) fails :different_sizes
    expect shade_view(empty, empty, noon(), view) fails :empty
  }

  expect frame.all(pixel => pixel == 7)
}

test "a view of the whole world at the pictures' size is the whole map" (time: Moment) {
  (day, night) = (noise(64, 32, 1), noise(64, 32, 2))
  view = View(64, 32, 0.0, 0.0, 360.0)
  expect shade_view(day, night, time, view) == flightmap.shade(day, night, time)
}

fn expect_to_keep_the_rules(view: View, picture_width: Size, picture_height: Size, time: Moment) {
  (day, night) = (noise(picture_width, picture_height, 1), noise(picture_width, picture_height, 2))
  map = shade_view(day, night, time, view)
  for at, expected in plain.shade_view(day, night, time, view) {
    pixel = map.pixels[at]
    expect plain.levels_apart(pixel, expected) <= 1
    place = view.place_of(Pixel { column: at % view.width, row: at / view.width }) else {
      expect pixel == 0
      continue
    }

    // The place is within half a pixel of the center of the one that's taken.
    source = plain.index_of(place, day.width, day.height)
    center = plain.place_of(source, day.width, day.height)
    expect center.latitude.is_near(place.latitude, 90.0 / F64(day.height) + 1e-12)
    expect center.longitude.is_near(place.longitude, 180.0 / F64(day.width) + 1e-12)

    expect plain.has_sines_in_range(place, sun.direction(time).place())  // The claims' condition.
    height = sun.height(globe.up_at(place.latitude, place.longitude), time)
    if height >= 6.0 { expect pixel == day.pixels[source] }
    if height <= -18.0 { expect pixel == night.pixels[source] }
  }
}

test "a view is exact by day and by night, and within one level of the plain one" (
  screen: (Width, Height),
  pictures: (Width, Width),
  seed: u32,
  time: Moment,
) {
  expect_to_keep_the_rules(any_view(screen.0, screen.1, seed), pictures.0, pictures.1, time)
}

test "so is a view that's wide enough for runs" (extra: Width, seed: u32, time: Moment) {
  set_time_limit(120s)
  expect_to_keep_the_rules(any_view(rows.least_run_width - 2 + extra, 3, seed), 90, 45, time)
}

test "so is a view of several strips, from pictures that are coarser or finer" {
  expect_to_keep_the_rules(View(40, 900, 0.0, 90.0, 9.0), 100, each(50, 2000), noon())
}

test "so is a view whose pixels are centered on the pictures' borders, poles and date line" {
  expect_to_keep_the_rules(View(36, 19, 0.0, each(-5.0, 5.0), 360.0), 36, 18, noon())
}
