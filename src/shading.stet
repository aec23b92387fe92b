// Shades the map with SIMD. plain.stet is the version to read first, and the tests compare the two.
//
// The sine of the sun's height at a pixel is `offset + swing * cosine`, where the first two depend
// only on the row, and the last only on the column. So a pixel needs no trigonometry.

import ./blend { is_exact }
import ./globe { Place }
import ./picture { Picture, PictureError }
import ./rows { RowLight, lanes, shade_row }
import ./sun

// Each core takes a strip of rows at a time. Fewer pixels than this aren't worth handing out.
const least_strip_size = 16_384

// The lights of several rows, which are worked out side by side.
data RowLights { offsets: [F32; lanes], swings: [F32; lanes] }

inline fn RowLights.at(self, k: Size) -> RowLight {
  RowLight { offset: @offsets[k], swing: @swings[k] }
}

// Returns the map as it looks at the given time.
pub fn shade(day: Picture, night: Picture, time: Moment) -> Picture fails PictureError {
  var pixels = List.filled(day.pixels.size, u32(0))
  shade_into(edit pixels, day, night, time)
  Picture { width: day.width, height: day.height, pixels }
}

// Draws the map over every pixel of `frame`, which has to have as many as each picture.
pub fn shade_into(edit frame: [u32], day: Picture, night: Picture, time: Moment)
    fails PictureError {
  claim succeeds
    == (day.width == night.width and day.height == night.height and frame.size == day.pixels.size)
  claim if fails { frame == old frame }
  tested claim if succeeds {
    every y in 0..day.height {
      is_exact_row(frame, day, night, y, sun.direction(time).place())
    }
  }

  (width, height) = (day.width, day.height)
  if night.width != width or night.height != height { fail :different_sizes }
  if frame.size != day.pixels.size { fail :wrong_pixel_count(width, height, frame.size) }

  // A picture with no rows can still have any number of columns, and the other way around.
  if frame.is_empty() { return }

  overhead = sun.direction(time).place()
  cosines = column_cosines(day, overhead)
  strip_rows = lanes * least_strip_size.ceil_div(lanes * width)
  frame.parallel_chunks(strip_rows * width, (start, edit strip) => {
    shade_strip(edit strip, start / width, day, night, cosines, overhead)
  })
}

// Draws the whole rows that `strip` holds, starting with row `top` of the map.
fn shade_strip(
  edit strip: [u32],
  top: Size,
  day: Picture,
  night: Picture,
  cosines: [F32],
  overhead: Place,
) {
  width = cosines.size
  var lights = row_lights(day, top, overhead)
  for y in 0..strip.size / width {
    if y > 0 and y % lanes == 0 { lights = row_lights(day, top + y, overhead) }
    shade_row(
      edit strip.chunk(y, width),
      day.pixels.chunk(top + y, width),
      night.pixels.chunk(top + y, width),
      cosines,
      lights.at(y % lanes),
    )
  }
}

inline fn row_light(map: Picture, row: Size, overhead: Place) -> RowLight {
  (latitude, declination) = (map.latitude_of(row).to_radians(), overhead.latitude.to_radians())
  RowLight {
    offset: F32(latitude.sin() * declination.sin()),
    swing: F32(latitude.cos() * declination.cos()),
  }
}

// Returns the lights of the rows from `top` on. It doesn't matter if some are past the last row.
simd fn row_lights(map: Picture, top: Size, overhead: Place) -> RowLights {
  var offsets = [F32(0); lanes], swings = [F32(0); lanes]
  for k in 0..lanes {
    light = row_light(map, top + k, overhead)
    (offsets[k], swings[k]) = (light.offset, light.swing)
  }

  RowLights { offsets, swings }
}

// Returns the cosine of the angle between a column's longitude and the sun's.
inline fn column_cosine(map: Picture, column: Size, overhead: Place) -> F32 {
  F32((map.longitude_of(column) - overhead.longitude).to_radians().cos())
}

simd fn column_cosines(map: Picture, overhead: Place) -> List<F32> {
  var cosines = List.filled(map.width, F32(0)), at: Size = 0
  while at + lanes <= cosines.size {
    var block = [F32(0); lanes]
    for k in 0..lanes { block[k] = column_cosine(map, at + k, overhead) }
    for k in 0..lanes { cosines[at + k] = block[k] }
    at += lanes
  }

  for x in at..cosines.size { cosines[x] = column_cosine(map, x, overhead) }
  cosines
}

spec fn is_exact_row(
  frame: [u32],
  day: Picture,
  night: Picture,
  row: Size,
  overhead: Place,
) -> Bool {
  start = row * day.width
  start + day.width <= min(frame.size, min(day.pixels.size, night.pixels.size))
    and every x in 0..day.width {
      sine = row_light(day, row, overhead).sine(column_cosine(day, x, overhead))
      is_exact(frame[start + x], day.pixels[start + x], night.pixels[start + x], sine)
    }
}
