// Proves that the shortcuts which a run takes in a band of twilight change no pixel.

part of blend

// A run leaves out a night picture that has no part in the band. It keeps the day picture's alpha
// there, and wherever the two pictures have the same.
pub spec fn is_run_pixel(pixel: u32, day: u32, night: u32, sine: F32, band: Band) -> Bool {
  opaque

  kept = (day & 0xff00_0000) | colors_in_band(day, night, sine, band, not has_night[band])
  (pixel == kept and keeps_alpha(day, night, band))
    or pixel == (alpha_in_band(day, night, sine, band) <<% 24) | (kept & 0xff_ffff)
}

spec fn keeps_alpha(day: u32, night: u32, band: Band) -> Bool {
  not has_night[band] or (day ^ night) <= 0xff_ffff
}

pub proof fn run_pixel_is_shaded(pixel: u32, day: u32, night: u32, sine: F32, band: Band) {
  require is_in_band(sine, band), is_run_pixel(pixel, day, night, sine, band)

  claim is_shaded(pixel, day, night, sine)

  if sine.is_nan() { return }

  // The pixel would have chosen the run's band for itself.
  prove band_of(sine) == band

  (alpha, colors) = (alpha_in_band(day, night, sine, band), colors_in_band(day, night, sine, band))
  if not has_night[band] { night_adds_nothing(day, night, sine, band) }
  prove ((day & 0xff00_0000) | colors) & 0xff_ffff == colors
  if keeps_alpha(day, night, band) {
    alpha_is_kept(day, night, sine, band)
    prove alpha <<% 24 == day & 0xff00_0000
  }
}

proof fn night_adds_nothing(day: u32, night: u32, sine: F32, band: Band) {
  require not has_night[band], sine.abs() <= 1.0

  claim colors_in_band(day, night, sine, band, true) == colors_in_band(day, night, sine, band)

  prove night_ramp.at(band, sine) == 0.0 by { cases band }
  prove every color in 0..3 {
    placed_color(day, night, sine, band, color, true)
      == placed_color(day, night, sine, band, color, false)
  } by {
    cases color
  }
}

proof fn alpha_is_kept(day: u32, night: u32, sine: F32, band: Band) {
  require sine.abs() <= 1.0, keeps_alpha(day, night, band)

  claim alpha_in_band(day, night, sine, band) == day >> 24

  share = night_ramp.at(band, sine)
  prove share.abs() <= 100.0 by { cases band }
  prove (day >> 24) & 0xff == day >> 24
  if has_night[band] {
    prove (day >> 24) & 0xff == (night >> 24) & 0xff by bits
  } else {
    prove share == 0.0 by { cases band }
  }
}
