// The plain version of the shading, which works out each pixel by itself with the textbook formula.

import ./globe { Place }
import ./picture { Picture }
import ./sun
import ./twilight { stops }
import ./views { Pixel, View }

// The two pictures have to be the same size.
pub fn shade(day: Picture, night: Picture, time: Moment) -> List<u32> {
  require day.width == night.width, day.height == night.height

  claim result.size == day.pixels.size
  claim every at in 0..result.size {
    place = place_of(at, day.width, day.height)
    result[at]
      == blend(day.pixels[at], night.pixels[at], sine_of_height(place, sun.direction(time).place()))
  }

  overhead = sun.direction(time).place()
  List.filled_by(day.pixels.size, at => {
    sine = sine_of_height(place_of(at, day.width, day.height), overhead)
    blend(day.pixels[at], night.pixels[at], sine)
  })
}

// Returns the place at the center of a pixel. It has to round just as the fast code does, since the
// prover can't tell that two angles which are close have sines that are close.
pub fn place_of(at: Size, width: Size, height: Size) -> Place {
  Place {
    latitude: 90.0 - 180.0 * (F64(at / width) + 0.5) / F64(height),
    longitude: 360.0 * (F64(at % width) + 0.5) / F64(width) - 180.0,
  }
}

// The two pictures have to be the same size, and not empty.
pub fn shade_view(day: Picture, night: Picture, time: Moment, view: View) -> List<u32> {
  require day.width == night.width, day.height == night.height, day.width > 0, day.height > 0

  overhead = sun.direction(time).place()
  List.filled_by(view.width * view.height, at => {
    place =
      view.place_of(Pixel { column: at % view.width, row: at / view.width }) else return u32(0)
    source = index_of(place, day.width, day.height)
    blend(day.pixels[source], night.pixels[source], sine_of_height(place, overhead))
  })
}

// Returns the index of the picture's pixel that holds a place. It has to round just as the fast
// code does, or at a border the two could take different pixels.
pub fn index_of(place: Place, width: Size, height: Size) -> Int {
  require width > 0, height > 0

  claim 0 <= result < width * height

  row = ((90.0 - place.latitude) / 180.0 * F64(height)).to_int_clamped(0, height - 1)
  column = ((place.longitude + 180.0) / 360.0 * F64(width)).to_int_clamped(0, width - 1)
  row * width + column
}

pub fn sine_of_height(place: Place, overhead: Place) -> F64 {
  latitude = place.latitude.to_radians()
  declination = overhead.latitude.to_radians()
  hour_angle = (place.longitude - overhead.longitude).to_radians()
  latitude.sin() * declination.sin() + latitude.cos() * declination.cos() * hour_angle.cos()
}

// Whether the sines and cosines in `sine_of_height` are from -1 to 1. They always are, but the
// prover can't follow `sin` and `cos`, so the claims about a map have this as their condition.
pub fn has_sines_in_range(place: Place, overhead: Place) -> Bool {
  latitude = place.latitude.to_radians()
  declination = overhead.latitude.to_radians()
  hour_angle = (place.longitude - overhead.longitude).to_radians()
  (latitude.sin().abs() <= 1.0 and latitude.cos().abs() <= 1.0)
    and (declination.sin().abs() <= 1.0 and declination.cos().abs() <= 1.0)
    and hour_angle.cos().abs() <= 1.0
}

// Returns the pixel for a place where the sun's height has the given sine.
pub fn blend(day: u32, night: u32, sine: F64) -> u32 {
  spec above = stops.find_where(stop => stop.sine() > sine) else stops.size

  claim if above == 0 { result == night }
  claim if above == stops.size { result == day }
  claim if 0 < above < stops.size { result == first_levels(above, day, night, sine, 4) }

  next = stops.find_where(stop => stop.sine() > sine) else return day
  if next == 0 { return night }

  (low, high) = (stops[next - 1], stops[next])
  part = (sine - low.sine()) / (high.sine() - low.sine())
  night_share = between(low.night, high.night, part)
  (day_bytes, night_bytes) = (day.be_bytes(), night.be_bytes())

  var pixel = level(between(F64(day_bytes[0]), F64(night_bytes[0]), night_share))
  for color in 0..3 {
    invariant pixel == first_levels(next, day, night, sine, color + 1)

    lit = F64(day_bytes[color + 1]) * between(low.day[color], high.day[color], part)
    dark = F64(night_bytes[color + 1]) * night_share
    pixel = pixel * 256 + level(lit + dark + between(low.glow[color], high.glow[color], part))
  }

  pixel
}

// What `blend` gives for alpha, red, green or blue, in the band below a stop.
pub spec fn level_below(stop: Int, day: u32, night: u32, sine: F64, channel: Int) -> u32 {
  require 0 < stop < stops.size, 0 <= channel < 4

  claim result < 256

  (low, high) = (stops[stop - 1], stops[stop])
  part = (sine - low.sine()) / (high.sine() - low.sine())
  night_share = between(low.night, high.night, part)
  (lit, dark, color) = (F64(day.be_bytes()[channel]), F64(night.be_bytes()[channel]), channel - 1)
  if channel == 0 { return level(between(lit, dark, night_share)) }

  glow = between(low.glow[color], high.glow[color], part)
  level(lit * between(low.day[color], high.day[color], part) + dark * night_share + glow)
}

// The first few of those levels, as the bytes of a number.
pub spec fn first_levels(stop: Int, day: u32, night: u32, sine: F64, count: Int) -> Int {
  require 0 < stop < stops.size, 0 <= count <= 4

  if count == 0 { return 0 }
  first_levels(stop, day, night, sine, count - 1) * 256
    + level_below(stop, day, night, sine, count - 1)
}

fn between(low: F64, high: F64, part: F64) -> F64 { low + (high - low) * part }

fn level(value: F64) -> u32 { u32(value.round().to_int_clamped(0, 255)) }

// Returns how many color levels apart two pixels are, in the channel where they differ most.
pub fn levels_apart(a: u32, b: u32) -> Int {
  var most = 0
  for channel in 0..4 {
    most = max(most, (Int(a.be_bytes()[channel]) - Int(b.be_bytes()[channel])).abs())
  }

  most
}
