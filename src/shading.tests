import ./helpers { utc }
import ./plain
import ./globe
import ../test/samples { noise }

// Wide enough for several blocks, with every length of remainder.
type Width = Int where 0 <= it <= 70
type Height = Int where 0 <= it <= 12

fn expect_to_match_the_plain_map(width: Size, height: Size, time: Moment) {
  (day, night) = (noise(width, height, 1), noise(width, height, 2))
  map = shade(day, night, time)
  expect map.width == width and map.height == height
  for at, expected in plain.shade(day, night, time) {
    expect plain.levels_apart(map.pixels[at], expected) <= 1
  }
}

test "a map is within one level of the plain one" (width: Width, height: Height, time: Moment) {
  expect_to_match_the_plain_map(width, height, time)
}

test "so is a map that's wide enough for runs" (extra: Width, height: Height, time: Moment) {
  set_time_limit(120s)
  expect_to_match_the_plain_map(rows.least_run_width - 1 + extra, height, time)
}

test "full daylight and full night are exact, and only twilight is blended" (time: Moment) {
  set_time_limit(120s)
  (width, row_count) = each((75, 20), (rows.least_run_width + 5, 5))
  (day, night) = (noise(width, row_count, 3), noise(width, row_count, 4))
  map = shade(day, night, time)
  for at, pixel in map.pixels {
    place = plain.place_of(at, width, row_count)
    height = sun.height(globe.up_at(place.latitude, place.longitude), time)
    if height >= 6.0 { expect pixel == day.pixels[at] }
    if height <= -18.0 { expect pixel == night.pixels[at] }
    if -12.0 < height < 3.0 { expect pixel != day.pixels[at] and pixel != night.pixels[at] }
  }
}

test "opaque pictures give an opaque map, and bright ones don't wrap around to dark" {
  white = Picture(360, 3, List.filled(360 * 3, u32(0xffff_ffff)))
  map = shade(white, white, utc("2027-03-20 12:00"))
  expect map.pixels.all(pixel => pixel.be_bytes()[0] == 255)
  expect map.pixels.all(pixel => pixel.be_bytes().all(level => level > 100))
}

test "a single pixel fades from an opaque day to a transparent night" {
  (day, night) = (Picture(1, 1, [0xff1d_569c]), Picture(1, 1, [0x0003_0716]))
  expect shade(day, night, utc("2027-06-21 12:00")) == day
  expect shade(day, night, utc("2027-06-21 23:00")) == night

  dusk = shade(day, night, utc("2027-06-21 18:15"))
  expect plain.levels_apart(dusk.pixels[0], 0x7f_5e_31_4f) <= 1  // 127, 94, 49 and 79.
}

test "nothing of a frame's last map is left" {
  (day, night, time) = (noise(50, 9, 1), noise(50, 9, 2), utc("2027-01-07 06:00"))
  var frame = noise(50, 9, 3).pixels
  shade_into(edit frame, day, night, time)
  expect frame == shade(day, night, time).pixels
}

test "sizes that don't match are refused, and the frame is left alone" {
  var frame: List<u32> = [1, 2, 3, 4, 5, 6]
  time = Moment.epoch()
  expect shade_into(edit frame, noise(3, 2, 1), noise(2, 3, 2), time) fails :different_sizes
  expect shade_into(edit frame, noise(2, 2, 1), noise(2, 2, 2), time) fails :wrong_pixel_count(
    2,
    2,
    6,
  )
  expect frame == [1, 2, 3, 4, 5, 6]
}

test "an empty picture takes no time or memory, however long its other side is" {
  empty = each(Picture(1 << 50, 0, []), Picture(0, 1 << 50, []))
  expect shade(empty, empty, Moment.epoch()) == empty
}

// Several strips, of which the last is short, and several groups of rows in each.
test "each row of a tall map gets its own light" {
  expect_to_match_the_plain_map(40, 900, utc("2027-05-07 06:00"))
}
