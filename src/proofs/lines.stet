// Proves that a ramp which meets two stops stays close to the plain version's line between them.
// Nothing here depends on the table of colors.

part of blend

// `exact` is the plain version's sine, and `sine` is the fast code's.
pub spec fn is_near_sine(sine: F32, exact: F64) -> Bool {
  exact.abs() <= 3.0 and sine.abs() <= 3.0 and (F64(sine) - exact).abs() <= 1e-6
}

// One weight across one band, as its ramp has it and as the two stops do. The weight is at most
// `most`, and the ramp is multiplied by `unit`.
spec data Line {
  start: F32,
  slope: F32,
  low: F64,
  high: F64,
  low_sine: F64,
  high_sine: F64,
  most: F64,
  unit: F64,
}

spec fn between(low: F64, high: F64, part: F64) -> F64 { low + (high - low) * part }

spec fn Line.fast(self, sine: F32) -> F32 { @start + @slope * sine }

spec fn Line.precise(self, exact: F64) -> F64 { F64(@start) + F64(@slope) * exact }

spec fn Line.part(self, exact: F64) -> F64 { (exact - @low_sine) / (@high_sine - @low_sine) }

spec fn Line.plain(self, exact: F64) -> F64 { between(@low, @high, @part(exact)) }

spec fn is_scale(most: F64, unit: F64) -> Bool {
  (most == 1.0 and unit == 1.0)
    or (most == 256.0 and (unit == 1.0 or unit == 256.0 or unit == 65_536.0))
}

// The ramp meets both stops, and nothing is so large or steep that rounding would matter.
spec fn Line.fits(self) -> Bool {
  size = @most * @unit
  is_scale(@most, @unit)
    and (@low_sine.abs() <= 1.0 and @high_sine.abs() <= 1.0 and @high_sine - @low_sine >= 0.04)
    and (0.0 <= @low <= @most and 0.0 <= @high <= @most)
    and (F64(@start).abs() <= 25.0 * size and F64(@slope).abs() <= 25.0 * size)
    and (@precise(@low_sine) - @low * @unit).abs() <= 1e-6 * size
    and (@precise(@high_sine) - @high * @unit).abs() <= 1e-6 * size
}

proof fn line_meets_stops(line: Line, exact: F64) {
  require line.fits(), exact.abs() <= 3.0

  claim if (exact - line.low_sine).abs() <= 2e-6 {
    (line.plain(exact) - line.low).abs() <= 6e-5 * line.most
  } by {
    prove line.part(exact).abs() <= 5.5e-5
  }

  claim if (exact - line.high_sine).abs() <= 2e-6 {
    (line.plain(exact) - line.high).abs() <= 6e-5 * line.most
  } by {
    prove (line.part(exact) - 1.0).abs() <= 5.5e-5
  }

  prove 1.0 <= line.most <= 256.0
}

proof fn ramp_follows_line(line: Line, sine: F32, exact: F64) {
  require line.fits(), is_near_sine(sine, exact)
  require line.low_sine - 2e-6 <= exact <= line.high_sine + 2e-6

  claim line.plain(exact).abs() <= 2.0 * line.most
  claim (F64(line.fast(sine)) - line.plain(exact) * line.unit).abs()
    <= 7e-5 * (line.most * line.unit)

  (part, unit, size) = (line.part(exact), line.unit, line.most * line.unit)
  (low, high) = (line.precise(line.low_sine), line.precise(line.high_sine))
  prove 1.0 <= line.most <= 256.0 and 1.0 <= unit <= 65_536.0
  prove -0.01 <= part <= 1.01
  prove (between(line.low_sine, line.high_sine, part) - exact).abs() <= 1e-14
  single_precision_is_near(line.start, line.slope, sine, exact, size)
  line_is_straight(line.start, line.slope, line.low_sine, line.high_sine, part, exact)
  near_ends_give_near_lines(low, high, line.low * unit, line.high * unit, part, 1e-6 * size)
  line_scales(line.low, line.high, part, unit)
  errors_add_up(
    line.fast(sine),
    line.precise(exact),
    between(low, high, part),
    between(line.low * unit, line.high * unit, part),
    line.plain(exact) * unit,
    size,
  )
}

proof fn single_precision_is_near(start: F32, slope: F32, sine: F32, exact: F64, size: F64) {
  require size == 1.0 or size == 256.0 or size == 65_536.0 or size == 16_777_216.0
  require is_near_sine(sine, exact), exact.abs() <= 1.01
  require F64(start).abs() <= 25.0 * size, F64(slope).abs() <= 25.0 * size

  claim (F64(start + slope * sine) - (F64(start) + F64(slope) * exact)).abs() <= 5e-5 * size
}

proof fn line_is_straight(start: F64, slope: F64, from: F64, to: F64, part: F64, at: F64) {
  require start.abs() <= 5e8, slope.abs() <= 5e8, from.abs() <= 1.0, to.abs() <= 1.0
  require -0.01 <= part <= 1.01, at.abs() <= 2.0, (between(from, to, part) - at).abs() <= 1e-14

  claim (start + slope * at - between(start + slope * from, start + slope * to, part)).abs() <= 1e-5
}

proof fn near_ends_give_near_lines(a: F64, b: F64, low: F64, high: F64, part: F64, error: F64) {
  require low.abs() <= 2e7, high.abs() <= 2e7, -0.01 <= part <= 1.01, 0.0 <= error <= 100.0
  require (a - low).abs() <= error, (b - high).abs() <= error

  claim (between(a, b, part) - between(low, high, part)).abs() <= 4.0 * error + 1e-6
}

proof fn line_scales(low: F64, high: F64, part: F64, unit: F64) {
  require low.abs() <= 256.0, high.abs() <= 256.0, -0.01 <= part <= 1.01, 1.0 <= unit <= 65_536.0

  claim (between(low * unit, high * unit, part) - between(low, high, part) * unit).abs() <= 1e-6
}

proof fn errors_add_up(a: F64, b: F64, c: F64, d: F64, e: F64, size: F64) {
  require 1.0 <= size <= 2e7, e.abs() <= 1e8
  require (a - b).abs() <= 5e-5 * size, (b - c).abs() <= 1e-5
  require (c - d).abs() <= 4.0 * (1e-6 * size) + 1e-6, (d - e).abs() <= 1e-6

  claim (a - e).abs() <= 7e-5 * size
}
