// Shades one pixel, in single precision and simply enough that loops of it are vectorized.

part proofs/lines, proofs/one_level, proofs/shortcuts, proofs/weights

import ./plain
import ./twilight { Stop, stops }

// How many pixels are shaded side by side.
pub const lanes = 16

// The sine of the sun's height at each stop.
pub const edges = stop_sines()
pub const full_night = edges[0]
pub const full_day = edges[stops.size - 1]

// Twilight has a band between each stop and the next.
const band_count = stops.size - 1

pub type Band = u32 where it < band_count

// A table of stops or bands is padded to this size. Eight F32s fill a vector, so every lane finds
// its own band's entry in a single shuffle.
const table_size = 8

// One number of a stop, as a straight line in the sine for each band.
data Ramp { starts: [F32; table_size], slopes: [F32; table_size] }

const night_ramp = ramp_of(stop => stop.night)
const day_ramps = color_ramps(stop => stop.day)

// The glow of each color, times that color's unit in a pixel.
const placed_glow_ramps =
  color_ramps(stop => [stop.glow[0] * 65_536.0, stop.glow[1] * 256.0, stop.glow[2]])

// Whether the night picture has any part in each band.
pub const has_night = bands_with_night()

fn bands_with_night() -> [Bool; table_size] {
  var found = [false; table_size]
  for band in 0..band_count {
    found[band] = night_ramp.starts[band] != 0.0 or night_ramp.slopes[band] != 0.0
  }

  found
}

fn stop_sines() -> [F32; table_size] {
  var sines = [F32(0); table_size]
  for at, stop in stops { sines[at] = F32(stop.sine()) }
  sines
}

fn color_ramps(colors: fn(Stop) -> [F64; 3]) -> [Ramp; 3] {
  [
    ramp_of(stop => colors(stop)[0]),
    ramp_of(stop => colors(stop)[1]),
    ramp_of(stop => colors(stop)[2]),
  ]
}

fn ramp_of(value: fn(Stop) -> F64) -> Ramp {
  var ramp = Ramp { starts: [0.0; table_size], slopes: [0.0; table_size] }
  for band in 0..band_count {
    (low, high) = (stops[band], stops[band + 1])
    slope = (value(high) - value(low)) / (high.sine() - low.sine())
    ramp.slopes[band] = F32(slope)
    ramp.starts[band] = F32(value(low) - slope * low.sine())
  }

  ramp
}

inline fn Ramp.at(self, band: Band, sine: F32) -> F32 { @starts[band] + @slopes[band] * sine }

// In full daylight a pixel is the day picture's, and in full night it's the night picture's.
pub spec fn is_exact(pixel: u32, day: u32, night: u32, sine: F32) -> Bool {
  (if sine >= full_day { pixel == day }) and (if sine <= full_night { pixel == night })
}

// Whether a pixel is just what `shade_pixel` gives, whichever shortcut drew it.
pub spec fn is_shaded(pixel: u32, day: u32, night: u32, sine: F32) -> Bool {
  opaque

  sine.is_nan() or pixel == shade_pixel(day, night, sine)
}

pub inline fn shade_pixel(day: u32, night: u32, sine: F32) -> u32 {
  claim is_exact(result, day, night, sine)

  if sine >= full_day { return day }
  if sine <= full_night { return night }
  twilight_pixel(day, night, sine)
}

inline fn twilight_pixel(day: u32, night: u32, sine: F32) -> u32 {
  band = band_of(sine)
  colors = colors_in_band(day, night, sine, band)
  (alpha_in_band(day, night, sine, band) <<% 24) | colors
}

// The same as `band_of(sine) == band`, for a sine that's in twilight, and false for any other.
pub inline fn is_in_band(sine: F32, band: Band) -> Bool {
  is_above = if band == 0 { not (sine <= full_night) } else { sine >= edges[band] }
  is_above & (not (sine >= edges[band + 1]))
}

pub inline fn alpha_in_band(day: u32, night: u32, sine: F32, band: Band) -> u32 {
  level(channel(day, 0) + (channel(night, 0) - channel(day, 0)) * night_ramp.at(band, sine))
}

// Returns a twilight pixel's red, green and blue. A caller that knows that the night picture has no
// part in the band can save some work with `skips_night`.
pub inline fn colors_in_band(
  day: u32,
  night: u32,
  sine: F32,
  band: Band,
  skips_night: Bool = false,
) -> u32 {
  placed_color(day, night, sine, band, 0, skips_night)
    | placed_color(day, night, sine, band, 1, skips_night)
    | placed_color(day, night, sine, band, 2, skips_night)
}

// Mixes a color where it lies in the pixel, which saves three shifts. That multiplies every term by
// a power of two, so it doesn't change how any of them is rounded.
inline fn placed_color(
  day: u32,
  night: u32,
  sine: F32,
  band: Band,
  color: Int,
  skips_night: Bool,
) -> u32 {
  require 0 <= color < 3

  unit = u32(1) << (16 - 8 * color)
  mask = 255 * unit
  lit = F32(day & mask) * day_ramps[color].at(band, sine)
  mixed = if skips_night { lit } else { lit + F32(night & mask) * night_ramp.at(band, sine) }
  value = mixed + placed_glow_ramps[color].at(band, sine)
  u32((value + 0.5 * F32(unit)).to_int_clamped(0, mask)) & mask
}

inline fn band_of(sine: F32) -> Band {
  var band: u32 = 0
  for stop in 1..band_count {
    band = if sine >= edges[stop] { u32(stop) } else { band }
  }

  band
}

// Returns alpha, red, green or blue, in that order.
inline fn channel(pixel: u32, index: Int) -> F32 {
  require 0 <= index < 4

  F32((pixel >> (24 - 8 * index)) & 0xff)
}

inline fn level(value: F32) -> u32 { u32((value + 0.5).to_int_clamped(0, 255)) }
