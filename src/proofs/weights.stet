// Proves that the fast code mixes a pixel with nearly the plain version's weights.
//
// The stops cut the sines into zones. The first is full night, the last is full day, and the rest
// are the bands. Rounding may put the two versions in different zones, but only right by a stop,
// where both have nearly that stop's weights.

part of blend

const day_zone = stops.size

spec fn is_plain_zone(exact: F64, zone: Int) -> Bool {
  0 <= zone <= day_zone
    and (zone == 0 or stops[zone - 1].sine() <= exact)
    and (zone == day_zone or exact <= stops[zone].sine())
}

spec fn is_fast_zone(sine: F32, zone: Int) -> Bool {
  0 <= zone <= day_zone
    and (zone == 0 or edges[zone - 1] <= sine)
    and (zone == day_zone or sine <= edges[zone])
}

spec fn is_by_stop(exact: F64, stop: Int) -> Bool {
  0 <= stop < stops.size and (exact - stops[stop].sine()).abs() <= 2e-6
}

// A color is `day picture * day + night picture * night + glow`.
spec type Weight = day | night | glow

spec fn most_of(weight: Weight) -> F64 {
  if weight is :glow { 256.0 } else { 1.0 }
}

spec fn unit_of(weight: Weight, color: Int) -> F64 {
  if weight is not :glow or color == 2 { 1.0 } else if color == 1 { 256.0 } else { 65_536.0 }
}

spec fn weight_at(stop: Int, weight: Weight, color: Int) -> F64 {
  require 0 <= stop < stops.size, 0 <= color < 3

  match weight {
    :day => stops[stop].day[color]
    :night => stops[stop].night
    :glow => stops[stop].glow[color]
  }
}

spec fn line_of(band: Int, weight: Weight, color: Int) -> Line {
  require 0 <= band < band_count, 0 <= color < 3

  ramp = match weight {
    :day => day_ramps[color]
    :night => night_ramp
    :glow => placed_glow_ramps[color]
  }

  Line {
    start: ramp.starts[band],
    slope: ramp.slopes[band],
    low: weight_at(band, weight, color),
    high: weight_at(band + 1, weight, color),
    low_sine: stops[band].sine(),
    high_sine: stops[band + 1].sine(),
    most: most_of(weight),
    unit: unit_of(weight, color),
  }
}

spec fn plain_weight(exact: F64, zone: Int, weight: Weight, color: Int) -> F64 {
  require 0 <= color < 3

  if zone <= 0 {
    return if weight is :night { 1.0 } else { 0.0 }
  }

  if zone >= day_zone {
    return if weight is :day { 1.0 } else { 0.0 }
  }

  line_of(zone - 1, weight, color).plain(exact)
}

spec fn is_near_weight(fast: F64, wanted: F64, most: F64, unit: F64) -> Bool {
  wanted.abs() <= 2.0 * most and (fast - wanted * unit).abs() <= 2e-4 * (most * unit)
}

proof fn ramp_is_near(sine: F32, band: Int, exact: F64, zone: Int, weight: Weight, color: Int) {
  require 0 <= band < band_count, 0 <= color < 3
  require is_near_sine(sine, exact), is_fast_zone(sine, band + 1), is_plain_zone(exact, zone)

  spec line = line_of(band, weight, color)
  spec wanted = plain_weight(exact, zone, weight, color)

  claim is_near_weight(line.fast(sine), wanted, line.most, line.unit)

  line_fits(band, weight, color)
  edges_are_near_stops()
  sines_pass_a_stop_together(sine, exact, edges[band], line.low_sine)
  sines_pass_a_stop_together(sine, exact, edges[band + 1], line.high_sine)
  ramp_follows_line(line, sine, exact)
  if zone == band + 1 {
    prove 1.0 <= line.most <= 256.0 and 1.0 <= line.unit <= 65_536.0
    prove 7e-5 * (line.most * line.unit) <= 2e-4 * (line.most * line.unit)
    return
  }

  stop = min(zone, band + 1)
  zones_are_neighbors(sine, band + 1, exact, zone)
  weights_meet(exact, zone, stop, weight, color)
  weights_meet(exact, band + 1, stop, weight, color)
  near_across_a_stop(
    line.fast(sine),
    line.plain(exact),
    weight_at(stop, weight, color),
    wanted,
    line.most,
    line.unit,
  )
}

proof fn near_across_a_stop(fast: F64, here: F64, stop: F64, there: F64, most: F64, unit: F64) {
  require is_scale(most, unit), 0.0 <= stop <= most
  require (fast - here * unit).abs() <= 7e-5 * (most * unit)
  require (here - stop).abs() <= 6e-5 * most, (there - stop).abs() <= 6e-5 * most

  claim is_near_weight(fast, there, most, unit) by { cases most == 1.0, unit == 1.0, unit == 256.0 }

  prove 1.0 <= most <= 256.0 and 1.0 <= unit <= 65_536.0
  prove here.abs() <= 300.0 and there.abs() <= 300.0
  prove fast.abs() <= 1e8
}

proof fn weights_meet(exact: F64, zone: Int, stop: Int, weight: Weight, color: Int) {
  require is_by_stop(exact, stop), exact.abs() <= 3.0, zone == stop or zone == stop + 1
  require 0 <= color < 3

  claim (plain_weight(exact, zone, weight, color) - weight_at(stop, weight, color)).abs()
    <= 6e-5 * most_of(weight)

  if 0 < zone < day_zone {
    line_fits(zone - 1, weight, color)
    line_meets_stops(line_of(zone - 1, weight, color), exact)
  } else {
    ends_are_the_pictures(weight, color)
    cases weight
  }
}

proof fn zones_are_neighbors(sine: F32, zone: Int, exact: F64, plain_zone: Int) {
  require is_near_sine(sine, exact), is_fast_zone(sine, zone), is_plain_zone(exact, plain_zone)

  claim plain_zone == zone
    or ((plain_zone - zone).abs() == 1 and is_by_stop(exact, min(zone, plain_zone)))

  edges_are_near_stops()
  prove every high in 0..stops.size {
    every low in 0..high {
      stops[high].sine() > stops[low].sine() + 2e-6
        and stops[high].sine() - 2e-6 > stops[low].sine()
    }
  }

  if plain_zone > zone {
    sines_pass_a_stop_together(sine, exact, edges[zone], stops[zone].sine())
  } else if plain_zone < zone {
    sines_pass_a_stop_together(sine, exact, edges[zone - 1], stops[zone - 1].sine())
  }
}

proof fn sines_pass_a_stop_together(sine: F32, exact: F64, edge: F32, stop: F64) {
  require is_near_sine(sine, exact), stop.abs() <= 1.0, (F64(edge) - stop).abs() <= 1e-7

  claim if sine <= edge {
    exact <= stop + 2e-6 and (exact < stop or (exact - stop).abs() <= 2e-6)
  }

  claim if sine >= edge {
    exact >= stop - 2e-6 and (exact > stop or (exact - stop).abs() <= 2e-6)
  }
}

// The prover works out the rest from the table of colors. They're all that the proof asks of it.

proof fn edges_are_near_stops() {
  claim every stop in 0..stops.size {
    stops[stop].sine().abs() <= 1.0 and (F64(edges[stop]) - stops[stop].sine()).abs() <= 1e-7
  }
}

proof fn ends_are_the_pictures(weight: Weight, color: Int) {
  require 0 <= color < 3

  claim identical(weight_at(0, weight, color), plain_weight(0.0, 0, weight, color))

  claim identical(
    weight_at(day_zone - 1, weight, color),
    plain_weight(0.0, day_zone, weight, color),
  )
}

proof fn line_fits(band: Int, weight: Weight, color: Int) {
  require 0 <= band < band_count, 0 <= color < 3

  claim line_of(band, weight, color).fits()

  prove every at in 0..band_count {
    every hue in 0..3 {
      line_of(at, :day, hue).fits()
        and line_of(at, :night, hue).fits()
        and line_of(at, :glow, hue).fits()
    }
  }
}
