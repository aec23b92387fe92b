// Proves that a pixel is within one level of the plain blend. The two versions have nearly the same
// weights, so in each channel they round nearly the same number.

part of blend

// The rules for a pixel, at a place where the plain version finds `exact` for the sun's sine.
pub spec fn keeps_the_rules(pixel: u32, day: u32, night: u32, exact: F64) -> Bool {
  (if exact >= F64(6).to_radians().sin() { pixel == day })
    and (if exact <= F64(-18).to_radians().sin() { pixel == night })
    and is_within_one_level(pixel, plain.blend(day, night, exact))
}

pub spec fn is_within_one_level(a: u32, b: u32) -> Bool {
  every at in 0..4 { -1 <= Int(a.be_bytes()[at]) - Int(b.be_bytes()[at]) <= 1 }
}

// Two levels that both round one value this loosely are at most one apart.
spec fn is_rounding(rounded: Int, value: F64) -> Bool {
  opaque

  0 <= rounded <= 255
    and value.abs() <= 2000.0
    and (rounded == 0 or F64(rounded) - value <= 0.75)
    and (rounded == 255 or value - F64(rounded) <= 0.75)
}

spec data Mix { day: F64, night: F64, glow: F64 }

spec fn mix_of(exact: F64, zone: Int, color: Int) -> Mix {
  require 0 <= color < 3

  Mix {
    day: plain_weight(exact, zone, :day, color),
    night: plain_weight(exact, zone, :night, color),
    glow: plain_weight(exact, zone, :glow, color),
  }
}

spec fn Mix.color(self, day: u8, night: u8) -> F64 { F64(day) * @day + F64(night) * @night + @glow }

spec fn Mix.alpha(self, day: u8, night: u8) -> F64 { between(F64(day), F64(night), @night) }

// What the plain version rounds, for alpha, red, green or blue.
spec fn plain_value(day: u32, night: u32, exact: F64, zone: Int, at: Int) -> F64 {
  require 0 <= at < 4

  (lit, dark) = (day.be_bytes()[at], night.be_bytes()[at])
  if at == 0 {
    mix_of(exact, zone, 0).alpha(lit, dark)
  } else {
    mix_of(exact, zone, at - 1).color(lit, dark)
  }
}

spec fn plain_level(value: F64) -> u32 { u32(value.round().to_int_clamped(0, 255)) }

pub proof fn pixel_keeps_the_rules(day: u32, night: u32, sine: F32, exact: F64) {
  require is_near_sine(sine, exact)

  claim keeps_the_rules(shade_pixel(day, night, sine), day, night, exact)

  (pixel, wanted) = (shade_pixel(day, night, sine), plain.blend(day, night, exact))
  if is_plain_zone(exact, 0) { pixel_is_exact(day, night, sine, exact, 0) }
  if is_plain_zone(exact, day_zone) { pixel_is_exact(day, night, sine, exact, day_zone) }

  zone = stops.find_where(stop => stop.sine() > exact) else day_zone
  zone_is_found(exact)
  if not (0 < zone < day_zone) { return }

  prove every at in 0..4 {
    -1 <= Int(pixel.be_bytes()[at]) - Int(wanted.be_bytes()[at]) <= 1
  } by {
    channel_is_rounding(day, night, sine, exact, zone, at)
    plain_channels(day, night, exact, zone, at)
    roundings_are_near(pixel.be_bytes()[at], plain_value(day, night, exact, zone, at))
  }
}

proof fn zone_is_found(exact: F64) {
  require exact.abs() <= 3.0

  claim is_plain_zone(exact, stops.find_where(stop => stop.sine() > exact) else day_zone)

  edges_are_near_stops()
}

// This holds even where the fast code's sine is just short of full day or full night.
proof fn pixel_is_exact(day: u32, night: u32, sine: F32, exact: F64, zone: Int) {
  require is_near_sine(sine, exact), is_plain_zone(exact, zone), zone == 0 or zone == day_zone

  spec wanted = if zone == 0 { night } else { day }

  claim shade_pixel(day, night, sine) == wanted

  pixel = shade_pixel(day, night, sine)
  prove every at in 0..4 { pixel.be_bytes()[at] == wanted.be_bytes()[at] } by {
    channel_is_rounding(day, night, sine, exact, zone, at)
    whole_levels_stay(pixel.be_bytes()[at], day.be_bytes()[at], night.be_bytes()[at])
  }
}

spec fn all_day() -> Mix { Mix { day: 1.0, night: 0.0, glow: 0.0 } }

spec fn all_night() -> Mix { Mix { day: 0.0, night: 1.0, glow: 0.0 } }

proof fn whole_levels_stay(rounded: Int, day: u8, night: u8) {
  claim if is_rounding(rounded, all_day().color(day, night)) { rounded == day }
  claim if is_rounding(rounded, all_day().alpha(day, night)) { rounded == day }
  claim if is_rounding(rounded, all_night().color(day, night)) { rounded == night }
  claim if is_rounding(rounded, all_night().alpha(day, night)) { rounded == night }

  whole_level_stays(rounded, all_day().color(day, night), day)
  whole_level_stays(rounded, all_day().alpha(day, night), day)
  whole_level_stays(rounded, all_night().color(day, night), night)
  whole_level_stays(rounded, all_night().alpha(day, night), night)
}

proof fn whole_level_stays(rounded: Int, value: F64, whole: u8) {
  require (value - F64(whole)).abs() <= 0.1

  claim if is_rounding(rounded, value) { whole - 1 < rounded < whole + 1 }
}

proof fn roundings_are_near(rounded: Int, value: F64) {
  require is_rounding(rounded, value)

  claim -1 <= rounded - plain_level(value) <= 1
}

proof fn plain_channels(day: u32, night: u32, exact: F64, zone: Int, at: Int) {
  require 0 < zone < day_zone, stops.find_where(stop => stop.sine() > exact) == zone, 0 <= at < 4

  claim plain.blend(day, night, exact).be_bytes()[at]
    == plain_level(plain_value(day, night, exact, zone, at))

  alpha = plain.level_below(zone, day, night, exact, 0)
  red = plain.level_below(zone, day, night, exact, 1)
  green = plain.level_below(zone, day, night, exact, 2)
  blue = plain.level_below(zone, day, night, exact, 3)
  prove plain.level_below(zone, day, night, exact, at)
    == plain_level(plain_value(day, night, exact, zone, at))

  bytes_of_sum(plain.blend(day, night, exact), alpha, red, green, blue)
}

proof fn bytes_of_sum(pixel: u32, alpha: u32, red: u32, green: u32, blue: u32) {
  require alpha < 256, red < 256, green < 256, blue < 256
  require pixel == ((alpha * 256 + red) * 256 + green) * 256 + blue

  claim pixel.be_bytes()[0] == alpha and pixel.be_bytes()[1] == red
  claim pixel.be_bytes()[2] == green and pixel.be_bytes()[3] == blue
}

proof fn channel_is_rounding(day: u32, night: u32, sine: F32, exact: F64, zone: Int, at: Int) {
  require is_near_sine(sine, exact), is_plain_zone(exact, zone), 0 <= at < 4

  claim is_rounding(
    shade_pixel(day, night, sine).be_bytes()[at],
    plain_value(day, night, exact, zone, at),
  )

  (lit, dark, color) = (day.be_bytes()[at], night.be_bytes()[at], max(at - 1, 0))
  mix = mix_of(exact, zone, color)
  if sine >= full_day or sine <= full_night {
    copy_has_near_mix(sine, exact, zone, color)
    copy_is_rounding(lit, dark, mix)
    return
  }

  band = band_of(sine)
  band_is_found(sine)
  ramps_are_near(sine, band, exact, zone, color)
  twilight_channels(day, night, sine, at)
  (lit_share, dark_share) = (day_ramps[color].at(band, sine), night_ramp.at(band, sine))
  glow = placed_glow_ramps[color].at(band, sine)
  if at == 0 {
    alpha_is_rounding(lit, dark, dark_share, mix)
  } else {
    color_is_rounding(lit, dark, lit_share, dark_share, glow, mix, color)
  }
}

proof fn band_is_found(sine: F32) {
  require full_night < sine < full_day

  claim is_fast_zone(sine, band_of(sine) + 1)
}

spec fn Mix.is_near(self, other: Mix) -> Bool {
  (@day - other.day).abs() <= 6e-5 * 1.0
    and (@night - other.night).abs() <= 6e-5 * 1.0
    and (@glow - other.glow).abs() <= 6e-5 * 256.0
}

proof fn copy_has_near_mix(sine: F32, exact: F64, zone: Int, color: Int) {
  require is_near_sine(sine, exact), is_plain_zone(exact, zone), 0 <= color < 3
  require sine >= full_day or sine <= full_night

  claim mix_of(exact, zone, color).is_near(if sine >= full_day { all_day() } else { all_night() })

  end = if sine >= full_day { day_zone } else { 0 }
  if zone == end { return }
  zones_are_neighbors(sine, end, exact, zone)
  prove every weight: Weight {
    (plain_weight(exact, zone, weight, color) - plain_weight(0.0, end, weight, color)).abs()
      <= 6e-5 * most_of(weight)
  } by {
    weights_meet(exact, zone, min(zone, end), weight, color)
  }
}

proof fn copy_is_rounding(day: u8, night: u8, mix: Mix) {
  claim if mix.is_near(all_day()) { is_rounding(day, mix.color(day, night)) }
  claim if mix.is_near(all_day()) { is_rounding(day, mix.alpha(day, night)) }
  claim if mix.is_near(all_night()) { is_rounding(night, mix.color(day, night)) }
  claim if mix.is_near(all_night()) { is_rounding(night, mix.alpha(day, night)) }
}

spec fn are_near_weights(lit: F32, dark: F32, glow: F32, mix: Mix, color: Int) -> Bool {
  is_near_weight(lit, mix.day, 1.0, 1.0)
    and is_near_weight(dark, mix.night, 1.0, 1.0)
    and is_near_weight(glow, mix.glow, 256.0, unit_of(:glow, color))
}

proof fn ramps_are_near(sine: F32, band: Band, exact: F64, zone: Int, color: Int) {
  require 0 <= color < 3
  require is_near_sine(sine, exact), is_fast_zone(sine, band + 1), is_plain_zone(exact, zone)

  claim are_near_weights(
    day_ramps[color].at(band, sine),
    night_ramp.at(band, sine),
    placed_glow_ramps[color].at(band, sine),
    mix_of(exact, zone, color),
    color,
  )

  ramp_is_near(sine, band, exact, zone, :day, color)
  ramp_is_near(sine, band, exact, zone, :night, color)
  ramp_is_near(sine, band, exact, zone, :glow, color)
}

spec fn placed_level(day: u8, night: u8, lit: F32, dark: F32, glow: F32, unit: u32) -> Int {
  require 1 <= unit <= 65_536

  value = F32(u32(day) * unit) * lit + F32(u32(night) * unit) * dark + glow
  (value + 0.5 * F32(unit)).to_int_clamped(0, 255 * unit) / unit
}

spec fn color_level(day: u8, night: u8, lit: F32, dark: F32, glow: F32, color: Int) -> Int {
  if color == 0 { return placed_level(day, night, lit, dark, glow, 65_536) }
  if color == 1 { return placed_level(day, night, lit, dark, glow, 256) }
  placed_level(day, night, lit, dark, glow, 1)
}

spec fn alpha_level(day: u8, night: u8, dark: F32) -> u32 {
  level(F32(u32(day)) + (F32(u32(night)) - F32(u32(day))) * dark)
}

proof fn color_is_rounding(
  day: u8,
  night: u8,
  lit: F32,
  dark: F32,
  glow: F32,
  mix: Mix,
  color: Int,
) {
  require 0 <= color < 3, are_near_weights(lit, dark, glow, mix, color)

  claim is_rounding(color_level(day, night, lit, dark, glow, color), mix.color(day, night))

  value = mix.color(day, night)
  if color == 0 {
    prove is_near_weight(glow, mix.glow, 256.0, 65_536.0)
    prove is_rounding(placed_level(day, night, lit, dark, glow, 65_536), value)
  } else if color == 1 {
    prove is_near_weight(glow, mix.glow, 256.0, 256.0)
    prove is_rounding(placed_level(day, night, lit, dark, glow, 256), value)
  } else {
    prove is_near_weight(glow, mix.glow, 256.0, 1.0)
    prove is_rounding(placed_level(day, night, lit, dark, glow, 1), value)
  }
}

proof fn alpha_is_rounding(day: u8, night: u8, dark: F32, mix: Mix) {
  require is_near_weight(dark, mix.night, 1.0, 1.0)

  claim is_rounding(alpha_level(day, night, dark), mix.alpha(day, night))
}

// What the fast code gives for alpha, red, green or blue.
spec fn fast_level(day: u32, night: u32, sine: F32, band: Band, at: Int) -> Int {
  require 0 <= at < 4

  (lit, dark, dark_share) = (day.be_bytes()[at], night.be_bytes()[at], night_ramp.at(band, sine))
  if at == 0 { return alpha_level(lit, dark, dark_share) }
  glow = placed_glow_ramps[at - 1].at(band, sine)
  color_level(lit, dark, day_ramps[at - 1].at(band, sine), dark_share, glow, at - 1)
}

proof fn twilight_channels(day: u32, night: u32, sine: F32, at: Int) {
  require 0 <= at < 4

  claim twilight_pixel(day, night, sine).be_bytes()[at]
    == fast_level(day, night, sine, band_of(sine), at)

  band = band_of(sine)
  alpha = u32(fast_level(day, night, sine, band, 0))
  red = u32(fast_level(day, night, sine, band, 1))
  green = u32(fast_level(day, night, sine, band, 2))
  blue = u32(fast_level(day, night, sine, band, 3))
  bytes_of_sum(twilight_pixel(day, night, sine), alpha, red, green, blue)
}
