const glow_ramps = color_ramps(stop => stop.glow)

// The blend as it was before the tuning, which shifts each color down to mix it.
fn shifted_blend(day: u32, night: u32, sine: F32) -> u32 {
  band = band_of(sine)
  night_share = night_ramp.at(band, sine)
  alpha = channel(day, 0) + (channel(night, 0) - channel(day, 0)) * night_share

  var pixel = level(alpha)
  for color in 0..3 {
    lit = channel(day, color + 1) * day_ramps[color].at(band, sine)
    dark = channel(night, color + 1) * night_share
    pixel = (pixel <<% 8) | level(lit + dark + glow_ramps[color].at(band, sine))
  }

  pixel
}

test "mixing a color where it lies rounds just as shifting it down would" (day: u32, night: u32) {
  for step in -309..=104 {
    sine = F32(step) / 1000.0
    expect twilight_pixel(day, night, sine) == shifted_blend(day, night, sine)
  }
}
