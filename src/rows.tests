import ./blend { edges }
import ./plain

test "any colors are within one level of the plain blend, all through twilight" (
  day: u32,
  night: u32,
) {
  sines = List.filled_by(500, step => F32(step - 350) / 1000.0) + edges
  var row = List.filled(sines.size, u32(0))
  light = RowLight { offset: 0.0, swing: 1.0 }
  shade_row(edit row, List.filled(row.size, day), List.filled(row.size, night), sines, light)
  for x, sine in sines {
    expect plain.levels_apart(row[x], plain.blend(day, night, F64(sine))) <= 1
  }
}
