// How high the sun is at a pixel, as the whole map and the views both work it out.
//
// The sine of the sun's height is `offset + swing * cosine`, where the first two depend only on the
// row, and the last only on the column. So a pixel needs no trigonometry.

import ./globe { Place }

// How the sun's height varies along one row of pixels.
pub data RowLight { offset: F32, swing: F32 }

pub inline fn RowLight.sine(self, cosine: F32) -> F32 { @offset + @swing * cosine }

internal inline fn light_at(latitude: F64, overhead: Place) -> RowLight {
  (north, declination) = (latitude.to_radians(), overhead.latitude.to_radians())
  RowLight {
    offset: F32(north.sin() * declination.sin()),
    swing: F32(north.cos() * declination.cos()),
  }
}

// Returns the cosine of the angle between a longitude and the sun's.
internal inline fn cosine_at(longitude: F64, overhead: Place) -> F32 {
  F32((longitude - overhead.longitude).to_radians().cos())
}
