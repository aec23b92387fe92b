// Shades the map with SIMD. plain.stet is the version to read first, and the tests compare the two.
//
// The sine of the sun's height at a pixel is `offset + swing * cosine`, where the first two depend
// only on the row, and the last only on the column. So a pixel needs no trigonometry.

import ./globe { Place }
import ./picture { Picture, PictureError }
import ./sun
import ./twilight { Stop, stops }

// How many pixels are shaded side by side.
const lanes = 16

// Each core takes a strip of rows at a time. Fewer pixels than this aren't worth handing out.
const least_strip_size = 16_384

// The sine of the sun's height at each stop.
const edges = stop_sines()
const full_night = edges[0]
const full_day = edges[stops.size - 1]

// One number of a stop, as a straight line in the sine for each band between two stops. Eight F32s
// fill a vector, so every lane finds its own band's line in a single shuffle.
data Ramp { starts: [F32; 8], slopes: [F32; 8] }

type Band = u32 where it < 8

const night_ramp = ramp_of(stop => stop.night)
const day_ramps = color_ramps(stop => stop.day)
const glow_ramps = color_ramps(stop => stop.glow)

fn stop_sines() -> [F32; 8] {
  var sines = [F32(0); 8]
  for at, stop in stops { sines[at] = F32(stop.sine()) }
  sines
}

fn color_ramps(colors: fn(Stop) -> [F64; 3]) -> [Ramp; 3] {
  [
    ramp_of(stop => colors(stop)[0]),
    ramp_of(stop => colors(stop)[1]),
    ramp_of(stop => colors(stop)[2]),
  ]
}

fn ramp_of(value: fn(Stop) -> F64) -> Ramp {
  var ramp = Ramp { starts: [0.0; 8], slopes: [0.0; 8] }
  for band in 0..stops.size - 1 {
    (low, high) = (stops[band], stops[band + 1])
    slope = (value(high) - value(low)) / (high.sine() - low.sine())
    ramp.slopes[band] = F32(slope)
    ramp.starts[band] = F32(value(low) - slope * low.sine())
  }

  ramp
}

inline fn Ramp.at(self, band: Band, sine: F32) -> F32 { @starts[band] + @slopes[band] * sine }

// How the sun's height varies along one row of pixels.
data RowLight { offset: F32, swing: F32 }

inline fn RowLight.sine(self, cosine: F32) -> F32 { @offset + @swing * cosine }

// The same for several rows, which are worked out side by side.
data RowLights { offsets: [F32; lanes], swings: [F32; lanes] }

inline fn RowLights.at(self, k: Size) -> RowLight {
  RowLight { offset: @offsets[k], swing: @swings[k] }
}

// Returns the map as it looks at the given time.
pub fn shade(day: Picture, night: Picture, time: Moment) -> Picture fails PictureError {
  var pixels = List.filled(day.pixels.size, u32(0))
  shade_into(edit pixels, day, night, time)
  Picture { width: day.width, height: day.height, pixels }
}

// Draws the map over every pixel of `frame`, which has to have as many as each picture.
pub fn shade_into(edit frame: [u32], day: Picture, night: Picture, time: Moment)
    fails PictureError {
  claim succeeds
    == (day.width == night.width and day.height == night.height and frame.size == day.pixels.size)
  claim if fails { frame == old frame }
  tested claim if succeeds {
    every y in 0..day.height {
      is_exact_row(frame, day, night, y, sun.direction(time).place())
    }
  }

  (width, height) = (day.width, day.height)
  if night.width != width or night.height != height { fail :different_sizes }
  if frame.size != day.pixels.size { fail :wrong_pixel_count(width, height, frame.size) }

  // A picture with no rows can still have any number of columns, and the other way around.
  if frame.is_empty() { return }

  overhead = sun.direction(time).place()
  cosines = column_cosines(day, overhead)
  strip_rows = lanes * least_strip_size.ceil_div(lanes * width)
  frame.parallel_chunks(strip_rows * width, (start, edit strip) => {
    shade_strip(edit strip, start / width, day, night, cosines, overhead)
  })
}

// Draws the whole rows that `strip` holds, starting with row `top` of the map.
fn shade_strip(
  edit strip: [u32],
  top: Size,
  day: Picture,
  night: Picture,
  cosines: [F32],
  overhead: Place,
) {
  width = cosines.size
  var lights = row_lights(day, top, overhead)
  for y in 0..strip.size / width {
    if y > 0 and y % lanes == 0 { lights = row_lights(day, top + y, overhead) }
    shade_row(
      edit strip.chunk(y, width),
      day.pixels.chunk(top + y, width),
      night.pixels.chunk(top + y, width),
      cosines,
      lights.at(y % lanes),
    )
  }
}

inline fn row_light(map: Picture, row: Size, overhead: Place) -> RowLight {
  (latitude, declination) = (map.latitude_of(row).to_radians(), overhead.latitude.to_radians())
  RowLight {
    offset: F32(latitude.sin() * declination.sin()),
    swing: F32(latitude.cos() * declination.cos()),
  }
}

// Returns the lights of the rows from `top` on. It doesn't matter if some are past the last row.
simd fn row_lights(map: Picture, top: Size, overhead: Place) -> RowLights {
  var offsets = [F32(0); lanes], swings = [F32(0); lanes]
  for k in 0..lanes {
    light = row_light(map, top + k, overhead)
    (offsets[k], swings[k]) = (light.offset, light.swing)
  }

  RowLights { offsets, swings }
}

// Returns the cosine of the angle between a column's longitude and the sun's.
inline fn column_cosine(map: Picture, column: Size, overhead: Place) -> F32 {
  F32((map.longitude_of(column) - overhead.longitude).to_radians().cos())
}

simd fn column_cosines(map: Picture, overhead: Place) -> List<F32> {
  var cosines = List.filled(map.width, F32(0)), at: Size = 0
  while at + lanes <= cosines.size {
    var block = [F32(0); lanes]
    for k in 0..lanes { block[k] = column_cosine(map, at + k, overhead) }
    for k in 0..lanes { cosines[at + k] = block[k] }
    at += lanes
  }

  for x in at..cosines.size { cosines[x] = column_cosine(map, x, overhead) }
  cosines
}

spec fn is_exact_row(
  frame: [u32],
  day: Picture,
  night: Picture,
  row: Size,
  overhead: Place,
) -> Bool {
  start = row * day.width
  start + day.width <= min(frame.size, min(day.pixels.size, night.pixels.size))
    and every x in 0..day.width {
      sine = row_light(day, row, overhead).sine(column_cosine(day, x, overhead))
      is_exact(frame[start + x], day.pixels[start + x], night.pixels[start + x], sine)
    }
}

// In full daylight a pixel is the day picture's, and in full night it's the night picture's.
spec fn is_exact(pixel: u32, day: u32, night: u32, sine: F32) -> Bool {
  (if sine >= full_day { pixel == day }) and (if sine <= full_night { pixel == night })
}

simd fn shade_row(edit out: [u32], day: [u32], night: [u32], cosines: [F32], light: RowLight) {
  require day.size == out.size, night.size == out.size, cosines.size == out.size

  claim every x in 0..out.size { is_exact(out[x], day[x], night[x], light.sine(cosines[x])) }

  var at: Size = 0
  while at + lanes <= out.size {
    invariant every x in 0..at { is_exact(out[x], day[x], night[x], light.sine(cosines[x])) }

    block = shade_block(day, night, cosines, light, at)
    for k in 0..lanes { out[at + k] = block[k] }
    at += lanes
  }

  for x in at..out.size {
    out[x] = shade_pixel(day[x], night[x], light.sine(cosines[x]))
  }
}

// Most blocks are all day or all night. Those are copied, and the other picture isn't even read.
inline fn shade_block(
  day: [u32],
  night: [u32],
  cosines: [F32],
  light: RowLight,
  at: Size,
) -> [u32; lanes] {
  require at + lanes <= day.size, night.size == day.size, cosines.size == day.size

  claim every x in at..at + lanes {
    is_exact(result[x - at], day[x], night[x], light.sine(cosines[x]))
  }

  var sines = [F32(0); lanes], not_day: u32 = 0, not_night: u32 = 0
  for k in 0..lanes { sines[k] = light.sine(cosines[at + k]) }
  for k in 0..lanes {
    not_day |= if sines[k] >= full_day { 0 } else { u32(1) << k }
    not_night |= if sines[k] <= full_night { 0 } else { u32(1) << k }
  }

  var block = [u32(0); lanes]
  if not_day == 0 {
    for k in 0..lanes { block[k] = day[at + k] }
  } else if not_night == 0 {
    for k in 0..lanes { block[k] = night[at + k] }
  } else {
    for k in 0..lanes { block[k] = shade_pixel(day[at + k], night[at + k], sines[k]) }
  }

  block
}

inline fn shade_pixel(day: u32, night: u32, sine: F32) -> u32 {
  claim is_exact(result, day, night, sine)

  mixed = twilight_pixel(day, night, sine)
  if sine >= full_day { day } else if sine <= full_night { night } else { mixed }
}

inline fn twilight_pixel(day: u32, night: u32, sine: F32) -> u32 {
  band = band_of(sine)
  night_share = night_ramp.at(band, sine)
  alpha = channel(day, 0) + (channel(night, 0) - channel(day, 0)) * night_share

  var pixel = level(alpha)
  for color in 0..3 {
    lit = channel(day, color + 1) * day_ramps[color].at(band, sine)
    dark = channel(night, color + 1) * night_share
    pixel = (pixel <<% 8) | level(lit + dark + glow_ramps[color].at(band, sine))
  }

  pixel
}

inline fn band_of(sine: F32) -> Band {
  var band: u32 = 0
  for stop in 1..stops.size - 1 {
    band = if sine >= edges[stop] { u32(stop) } else { band }
  }

  band
}

// Returns alpha, red, green or blue, in that order.
inline fn channel(pixel: u32, index: Int) -> F32 {
  require 0 <= index < 4

  F32((pixel >> (24 - 8 * index)) & 0xff)
}

inline fn level(value: F32) -> u32 { u32((value + 0.5).to_int_clamped(0, 255)) }
