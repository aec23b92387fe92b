// How high the sun is at a pixel, and the rules for its color. The whole map and the views share
// both.
//
// The sine of the sun's height is `offset + swing * cosine`, where the first two depend only on the
// row, and the last only on the column. So a pixel needs no trigonometry.

part proofs/sines

import ./blend
import ./globe { Place }
import ./plain

// How the sun's height varies along one row of pixels.
pub data RowLight { offset: F32, swing: F32 }

pub inline fn RowLight.sine(self, cosine: F32) -> F32 { @offset + @swing * cosine }

internal inline fn light_at(latitude: F64, overhead: Place) -> RowLight {
  (north, declination) = (latitude.to_radians(), overhead.latitude.to_radians())
  RowLight {
    offset: F32(north.sin() * declination.sin()),
    swing: F32(north.cos() * declination.cos()),
  }
}

// Returns the cosine of the angle between a longitude and the sun's.
internal inline fn cosine_at(longitude: F64, overhead: Place) -> F32 {
  F32((longitude - overhead.longitude).to_radians().cos())
}

// The fast code's sine of the sun's height, for one place by itself.
internal spec fn sine_at(latitude: F64, longitude: F64, overhead: Place) -> F32 {
  light_at(latitude, overhead).sine(cosine_at(longitude, overhead))
}

// The pixel is exact in full daylight and full night, and within one level of the plain version,
// which also says how high the sun is at the place.
internal spec fn keeps_the_rules_at(
  pixel: u32,
  day: u32,
  night: u32,
  place: Place,
  overhead: Place,
) -> Bool {
  opaque

  if plain.has_sines_in_range(place, overhead) {
    blend.keeps_the_rules(pixel, day, night, plain.sine_of_height(place, overhead))
  }
}

internal proof fn shaded_pixel_keeps_the_rules(
  pixel: u32,
  day: u32,
  night: u32,
  place: Place,
  overhead: Place,
) {
  spec sine = sine_at(place.latitude, place.longitude, overhead)

  require blend.is_shaded(pixel, day, night, sine)

  claim keeps_the_rules_at(pixel, day, night, place, overhead)

  if plain.has_sines_in_range(place, overhead) {
    sine_is_near_at(place, overhead)
    blend.pixel_keeps_the_rules(day, night, sine, plain.sine_of_height(place, overhead))
  }
}
