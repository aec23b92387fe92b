// Shades the whole map with SIMD. Read plain.stet first, which the claims compare it with.

part proofs/maps

import ./blend { is_shaded, lanes }
import ./globe { Place }
import ./light {
  RowLight, cosine_at, keeps_the_rules_at, light_at, shaded_pixel_keeps_the_rules, sine_at,
}
import ./picture { Picture, PictureError, have_one_size, size_error }
import ./plain
import ./rows { shade_row, strip_rows }
import ./sun

// The lights of several rows, which are worked out side by side.
data RowLights { offsets: [F32; lanes], swings: [F32; lanes] }

inline fn RowLights.at(self, k: Size) -> RowLight {
  RowLight { offset: @offsets[k], swing: @swings[k] }
}

// Each pixel is exact in full daylight and full night, and within one level of the plain version.
// It's also just what shading it by itself would give, however the work was divided.
pub spec fn is_map(pixels: [u32], day: Picture, night: Picture, time: Moment) -> Bool {
  overhead = sun.direction(time).place()
  pixels.size == day.pixels.size
    and (every at in 0..pixels.size { is_map_pixel(pixels[at], day, night, at, overhead) })
}

// For the rules, it's the plain version that says where the pixel is.
spec fn is_map_pixel(pixel: u32, day: Picture, night: Picture, at: Int, overhead: Place) -> Bool {
  opaque

  if day.width == 0 or not (0 <= at < min(day.pixels.size, night.pixels.size)) { return false }
  sine = sine_at(day.latitude_of(at / day.width), day.longitude_of(at % day.width), overhead)
  is_shaded(pixel, day.pixels[at], night.pixels[at], sine)
    and (if plain.place_of(at, day.width, day.height) returns place {
      keeps_the_rules_at(pixel, day.pixels[at], night.pixels[at], place, overhead)
    })
}

// Returns the map as it looks at the given time.
pub fn shade(day: Picture, night: Picture, time: Moment) -> Picture fails PictureError {
  claim if have_one_size(day, night) { succeeds } else { fails :different_sizes }
  claim if succeeds {
    have_one_size(result, day) and is_map(result.pixels, day, night, time)
  }

  var pixels = List.filled(day.pixels.size, u32(0))
  shade_into(edit pixels, day, night, time)
  Picture { width: day.width, height: day.height, pixels }
}

// The spec's rule, about the two versions' whole maps.
pub proof fn map_is_near_the_plain_one(day: Picture, night: Picture, time: Moment, at: Size) {
  require have_one_size(day, night), at < day.pixels.size

  claim if shade(day, night, time) returns map and plain.shade(day, night, time) returns wanted {
    place = plain.place_of(at, day.width, day.height)
    if plain.has_sines_in_range(place, sun.direction(time).place()) {
      blend.is_within_one_level(map.pixels[at], wanted[at])
    }
  }
}

// Draws the map over every pixel of `frame`, which has to have as many as each picture.
pub fn shade_into(edit frame: [u32], day: Picture, night: Picture, time: Moment)
    fails PictureError {
  claim succeeds == (have_one_size(day, night) and frame.size == day.pixels.size)
  claim if fails problem {
    problem == size_error(day, night, day.width, day.height, frame.size)
  }

  claim if succeeds { is_map(frame, day, night, time) } else { frame == old frame }

  (width, height) = (day.width, day.height)
  if night.width != width or night.height != height { fail :different_sizes }
  if frame.size != day.pixels.size { fail :wrong_pixel_count(width, height, frame.size) }

  // A picture with no rows can still have any number of columns, and the other way around.
  if frame.is_empty() { return }

  overhead = sun.direction(time).place()
  cosines = column_cosines(day, overhead)
  frame.parallel_chunks(strip_rows(width) * width, (start, edit strip) => {
    shade_strip(edit strip, start, day, night, cosines, overhead)
  })
}

// Draws a strip of whole rows, which begins at the map's pixel `start`.
fn shade_strip(
  edit strip: [u32],
  start: Size,
  day: Picture,
  night: Picture,
  cosines: [F32],
  overhead: Place,
) {
  require day.width > 0, start % day.width == 0
  proved require are_cosines(cosines, day, overhead)

  claim every x in 0..strip.size { is_map_pixel(strip[x], day, night, start + x, overhead) }

  width = day.width
  var done: Size = 0, row = start / width, top = row, lights = row_lights(day, top, overhead)
  while done < strip.size {
    invariant start + done == row * width
    invariant 0 <= top <= row <= top + lanes and are_lights(lights, day, top, overhead)

    if row == top + lanes { (top, lights) = (row, row_lights(day, row, overhead)) }
    first = start + done
    light = lights.at(row - top)
    shade_row(
      edit strip[done..done + width],
      day.pixels[first..first + width],
      night.pixels[first..first + width],
      cosines,
      light,
    )

    proof row_is_shaded(strip[done..done + width], day, night, cosines, row, overhead)
    (done, row) = (done + width, row + 1)
  }
}

inline fn row_light(map: Picture, row: Int, overhead: Place) -> RowLight {
  light_at(map.latitude_of(row), overhead)
}

// Returns the lights of the rows from `top` on. It doesn't matter if some are past the last row.
simd fn row_lights(map: Picture, top: Size, overhead: Place) -> RowLights {
  claim are_lights(result, map, top, overhead)

  var offsets = [F32(0); lanes], swings = [F32(0); lanes]
  for k in 0..lanes {
    light = row_light(map, top + k, overhead)
    (offsets[k], swings[k]) = (light.offset, light.swing)
  }

  RowLights { offsets, swings }
}

inline fn column_cosine(map: Picture, column: Size, overhead: Place) -> F32 {
  cosine_at(map.longitude_of(column), overhead)
}

simd fn column_cosines(map: Picture, overhead: Place) -> List<F32> {
  claim are_cosines(result, map, overhead)

  var cosines = List.filled(map.width, F32(0)), at: Size = 0
  while at + lanes <= cosines.size {
    var block = [F32(0); lanes]
    for k in 0..lanes {
      invariant every x in at..at + k { identical(block[x - at], column_cosine(map, x, overhead)) }

      block[k] = column_cosine(map, at + k, overhead)
    }

    for k in 0..lanes { cosines[at + k] = block[k] }
    at += lanes
  }

  for column in at..cosines.size {
    invariant every x in 0..column { identical(cosines[x], column_cosine(map, x, overhead)) }

    cosines[column] = column_cosine(map, column, overhead)
  }

  cosines
}

spec fn are_cosines(cosines: [F32], map: Picture, overhead: Place) -> Bool {
  cosines.size == map.width
    and every x in 0..map.width { identical(cosines[x], column_cosine(map, x, overhead)) }
}

spec fn are_lights(lights: RowLights, map: Picture, top: Size, overhead: Place) -> Bool {
  every k in 0..lanes { identical(lights.at(k), row_light(map, top + k, overhead)) }
}
