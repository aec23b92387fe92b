import random
import ./blend { edges }
import ./plain
import ./twilight { stops }
import ../test/samples { any_pixels }

test "any colors are within one level of the plain blend, all through twilight" (
  day: u32,
  night: u32,
) {
  padding = List.filled(each(0, least_run_width), F32(1))  // A wide row is shaded in runs.
  sines = List.filled_by(500, step => F32(step - 350) / 1000.0) + edges + padding
  var row = List.filled(sines.size, u32(0))
  light = RowLight { offset: 0.0, swing: 1.0 }
  shade_row(edit row, List.filled(row.size, day), List.filled(row.size, night), sines, light)
  for x, sine in sines {
    expect plain.levels_apart(row[x], plain.blend(day, night, F64(sine))) <= 1
  }
}

// Returns stretches of rising, falling and level sines, many of which start right by an edge.
fn any_sines(edit rng: random.Rng, width: Size) -> List<F32> {
  var sines = List<F32>()
  while sines.size < width {
    edge = edges[rng.below(stops.size)]
    first = [edge, edge.nextafter(-1.0), edge.nextafter(1.0), F32(rng.float() - 0.6)][rng.below(4)]
    step = if rng.below(3) == 0 { F32(0) } else { F32((rng.float() - 0.5) / 100.0) }
    for k in 0..=rng.below(50) { sines.push(first + step * F32(k)) }
  }

  sines.truncate(width)
  sines
}

test "a row of any width is exactly what each pixel gives by itself" (seed: u32, extra: u8) {
  var rng = random.new(seed)
  (width, gap) = (each(0, least_run_width) + Int(extra), [1, 30, 10_000][rng.below(3)])
  sines = any_sines(edit rng, width)
  (day, night) = (any_pixels(edit rng, width, gap), any_pixels(edit rng, width, gap))
  var row = any_pixels(edit rng, width, 1)
  shade_row(edit row, day, night, sines, RowLight { offset: 0.0, swing: 1.0 })
  for x, sine in sines { expect row[x] == shade_pixel(day[x], night[x], sine) }
}
