// Shades one row of the whole map or of a view, and says how many rows each core takes.

import ./blend { full_day, full_night, is_shaded, lanes, shade_pixel }
import ./light { RowLight }
import ./runs

// In a narrower row, the runs are too short to be worth finding.
pub const least_run_width = 800

// Each core takes a strip of rows at a time. Fewer pixels than this aren't worth handing out.
const least_strip_size = 16_384

internal inline fn strip_rows(width: Size) -> Int {
  lanes * least_strip_size.ceil_div(lanes * width)
}

pub simd fn shade_row(edit out: [u32], day: [u32], night: [u32], cosines: [F32], light: RowLight) {
  require day.size == out.size, night.size == out.size, cosines.size == out.size

  claim every x in 0..out.size { is_shaded(out[x], day[x], night[x], light.sine(cosines[x])) }

  if out.size < lanes {
    for x in 0..out.size {
      out[x] = shade_pixel(day[x], night[x], light.sine(cosines[x]))
    }

    return
  }

  var done: Size = 0
  if out.size >= least_run_width { done = runs.shade_runs(edit out, day, night, cosines, light) }
  while done < out.size {
    at = min(done, out.size - lanes)  // The last block may overlap the one before it.
    block = shade_block(day, night, cosines, light, at)
    for k in 0..lanes { out[at + k] = block[k] }
    done = at + lanes
  }
}

// Most blocks are all day or all night. Those are copied, and the other picture isn't even read.
inline fn shade_block(
  day: [u32],
  night: [u32],
  cosines: [F32],
  light: RowLight,
  at: Size,
) -> [u32; lanes] {
  require at + lanes <= day.size, night.size == day.size, cosines.size == day.size

  claim every x in at..at + lanes {
    is_shaded(result[x - at], day[x], night[x], light.sine(cosines[x]))
  }

  var sines = [F32(0); lanes], not_day: u32 = 0, not_night: u32 = 0
  for k in 0..lanes { sines[k] = light.sine(cosines[at + k]) }
  for k in 0..lanes {
    not_day |= if sines[k] >= full_day { 0 } else { u32(1) << k }
    not_night |= if sines[k] <= full_night { 0 } else { u32(1) << k }
  }

  var block = [u32(0); lanes]
  if not_day == 0 {
    for k in 0..lanes { block[k] = day[at + k] }
  } else if not_night == 0 {
    for k in 0..lanes { block[k] = night[at + k] }
  } else {
    for k in 0..lanes { block[k] = shade_pixel(day[at + k], night[at + k], sines[k]) }
  }

  block
}
