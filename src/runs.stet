// Shades a wide row in runs of pixels that are all day, all night, or all in one band of twilight.
//
// Day and night are copied, and a band is blended with its own ramps as constants, so no pixel has
// to look them up. A run is drawn a whole block at a time, and spills past its end. The next run
// starts at the first pixel that didn't belong, and draws over the spill.
//
// The processor can't foresee where a row switches from one picture to the other. But the next row
// will switch at nearly the same places, so each block prefetches the pixels that are below its
// own.

import ./blend { Band, edges, full_day, full_night, is_shaded, lanes }
import ./light { RowLight }

// How many pixels ahead the frame is prefetched.
const write_ahead = 512

// Blending a block takes about as long as it takes memory to deliver this many.
const fetches_per_blend = 4

// Returns how many pixels are finished. That's all but the last few, which don't fill a block.
pub simd fn shade_runs(
  edit out: [u32],
  day: [u32],
  night: [u32],
  cosines: [F32],
  light: RowLight,
) -> Size {
  require day.size == out.size, night.size == out.size, cosines.size == out.size

  claim terminates
  claim out.size - lanes < result <= out.size
  claim every x in 0..result { is_shaded(out[x], day[x], night[x], light.sine(cosines[x])) }

  var at: Size = 0, fetched: Size = 0
  while at + lanes <= out.size {
    // Whatever has spilled is at `at` or beyond.
    invariant every x in 0..at { is_shaded(out[x], day[x], night[x], light.sine(cosines[x])) }
    decreases out.size - at

    sine = light.sine(cosines[at])

    // Each band is a literal, so that it gets its own copy of the loop.
    at = if sine >= full_day {
      copy_run(edit out, day, cosines, light, at, next => next >= full_day)
    } else if sine <= full_night {
      copy_run(edit out, night, cosines, light, at, next => next <= full_night)
    } else if sine >= edges[5] {
      blend_run(edit out, edit fetched, day, night, cosines, light, at, 5)
    } else if sine >= edges[4] {
      blend_run(edit out, edit fetched, day, night, cosines, light, at, 4)
    } else if sine >= edges[3] {
      blend_run(edit out, edit fetched, day, night, cosines, light, at, 3)
    } else if sine >= edges[2] {
      blend_run(edit out, edit fetched, day, night, cosines, light, at, 2)
    } else if sine >= edges[1] {
      blend_run(edit out, edit fetched, day, night, cosines, light, at, 1)
    } else {
      blend_run(edit out, edit fetched, day, night, cosines, light, at, 0)
    }
  }

  at
}

// Copies pixels for as long as their sines belong, and returns where it stopped.
inline fn copy_run(
  edit out: [u32],
  picture: [u32],
  cosines: [F32],
  light: RowLight,
  start: Size,
  belongs: fn(F32) -> Bool,
) -> Size {
  require picture.size == out.size, cosines.size == out.size, start + lanes <= out.size

  claim start <= result <= out.size
  claim if belongs(light.sine(cosines[start])) { result > start }
  claim every x in 0..start { out[x] == (old out)[x] }
  claim every x in start..result { out[x] == picture[x] }
  claim every x in start..result { belongs(light.sine(cosines[x])) }

  var at = start
  while at + lanes <= out.size {
    invariant start <= at <= out.size
    invariant every x in start..at { out[x] == picture[x] }
    invariant every x in start..at { belongs(light.sine(cosines[x])) }

    out.prefetch(at + write_ahead)
    picture.prefetch(at + out.size)

    var block = [u32(0); lanes], outside: u32 = 0
    for k in 0..lanes { block[k] = picture[at + k] }
    for k in 0..lanes { out[at + k] = block[k] }
    for k in 0..lanes {
      outside |= if belongs(light.sine(cosines[at + k])) { 0 } else { u32(1) << k }
    }

    if outside != 0 { return at + outside.trailing_zeros() }

    // After the first, the blocks line up with the row's cache lines.
    at = at / lanes * lanes + lanes
  }

  at
}

// Blends pixels for as long as they're in the band, and returns where it stopped.
inline fn blend_run(
  edit out: [u32],
  edit fetched: Size,
  day: [u32],
  night: [u32],
  cosines: [F32],
  light: RowLight,
  start: Size,
  band: Band,
) -> Size {
  require day.size == out.size, night.size == out.size, cosines.size == out.size
  require start + lanes <= out.size

  claim start <= result <= out.size
  claim if blend.is_in_band(light.sine(cosines[start]), band) { result > start }
  claim every x in 0..start { out[x] == (old out)[x] }
  claim every x in start..result { is_shaded(out[x], day[x], night[x], light.sine(cosines[x])) }

  var at = start
  while at + lanes <= out.size {
    invariant every x in start..at { is_shaded(out[x], day[x], night[x], light.sine(cosines[x])) }

    out.prefetch(at + write_ahead)
    day.prefetch(at + out.size)
    if blend.has_night[band] { night.prefetch(at + out.size) }
    fetch_next_row(edit fetched, day, night, cosines, light)

    var sines = [F32(0); lanes], outside: u32 = 0
    for k in 0..lanes { sines[k] = light.sine(cosines[at + k]) }
    for k in 0..lanes {
      outside |= if blend.is_in_band(sines[k], band) { 0 } else { u32(1) << k }
    }

    block = blend_block(day, night, sines, at, band)
    prove every x in at..at + lanes {
      if blend.is_in_band(light.sine(cosines[x]), band) {
        is_shaded(block[x - at], day[x], night[x], light.sine(cosines[x]))
      }
    } by {
      blend.run_pixel_is_shaded(block[x - at], day[x], night[x], sines[x - at], band)
    }

    for k in 0..lanes { out[at + k] = block[k] }
    prove every x in start..at { is_shaded(out[x], day[x], night[x], light.sine(cosines[x])) }
    prove every x in at..at + min(outside.trailing_zeros(), lanes) {
      blend.is_in_band(light.sine(cosines[x]), band)
    }

    if outside != 0 { return at + outside.trailing_zeros() }
    at += lanes
  }

  at
}

// Memory would be idle during a blend, and then the copies would wait for it. So each blend also
// prefetches a few more blocks of the next row, from its left end on. `fetched` is how far that
// got.
inline fn fetch_next_row(
  edit fetched: Size,
  day: [u32],
  night: [u32],
  cosines: [F32],
  light: RowLight,
) {
  if fetched >= cosines.size { return }

  picture = if light.sine(cosines[fetched]) > 0.0 { day } else { night }
  for block in 0..fetches_per_blend { picture.prefetch(cosines.size + fetched + block * lanes) }
  fetched = min(fetched + fetches_per_blend * lanes, cosines.size)
}

inline fn blend_block(
  day: [u32],
  night: [u32],
  sines: [F32; lanes],
  at: Size,
  band: Band,
) -> [u32; lanes] {
  require at + lanes <= day.size, night.size == day.size

  claim every k in 0..lanes {
    blend.is_run_pixel(result[k], day[at + k], night[at + k], sines[k], band)
  }

  skips_night = not blend.has_night[band]
  var block = [u32(0); lanes], fading: u32 = 0
  for k in 0..lanes {
    colors = blend.colors_in_band(day[at + k], night[at + k], sines[k], band, skips_night)
    block[k] = (day[at + k] & 0xff00_0000) | colors
  }

  // Alpha is the day picture's unless the night picture has another, and a part in the mix.
  if skips_night { return block }
  for k in 0..lanes {
    fading |= if (day[at + k] ^ night[at + k]) > 0xff_ffff { u32(1) << k } else { 0 }
  }

  if fading != 0 {
    for k in 0..lanes {
      alpha = blend.alpha_in_band(day[at + k], night[at + k], sines[k], band)
      block[k] = (alpha <<% 24) | (block[k] & 0xff_ffff)
    }
  }

  block
}
