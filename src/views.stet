// The part of the world that a screen shows. North is up, and a pixel covers as many degrees down
// as it does across.

part proofs/touches

import ./globe { Latitude, Longitude, Place }

const longest_side = 16_384

// A place that's this many degrees past an edge is still on the screen, or rounding could lose one
// that's right on it, such as the pole. The smallest pixel is 6,000 times as wide.
const edge_tolerance = 1e-9

pub type ScreenSide = Int where 1 <= it <= longest_side

// The degrees of longitude across the screen.
pub type Span = F64 where 0.1 <= it <= 360.0

// Both are counted from 0 at the top left.
pub data Pixel { column: Int, row: Int }

pub type View {
  pub readonly width: ScreenSide,
  pub readonly height: ScreenSide,
  pub readonly center: Place,  // After any sliding away from a pole.
  pub readonly span: Span,
}

View is Equal

pub type ViewError = bad_width(Int) | bad_height(Int) | bad_span | bad_center | flight_too_tall

ViewError is Shown {
  fn text(self) -> Text {
    match self {
      :bad_width(width) => "a view has to be from 1 to {longest_side} pixels wide, not {width}"
      :bad_height(height) => "a view has to be from 1 to {longest_side} pixels tall, not {height}"
      :bad_span => "a view's span has to be from 0.1° to 360°"
      :bad_center => "the view's center is beyond a pole, or has a number that isn't finite"
      :flight_too_tall => "the flight's path is taller than the screen, even at a span of 360°"
    }
  }
}

// Returns the view that's centered on a latitude and longitude. One that would pass a pole slides
// until its edge is there, and one that's taller than the world is centered on the equator.
pub fn View.new(width: Int, height: Int, latitude: F64, longitude: F64, span: F64) -> View
    fails ViewError {
  spec is_center = -90.0 <= latitude <= 90.0 and longitude.is_finite()

  claim succeeds
    == (1 <= width <= 16_384 and 1 <= height <= 16_384 and 0.1 <= span <= 360.0 and is_center)
  claim if fails problem {
    match problem {
      :bad_width(given) => given == width and not (1 <= width <= 16_384)
      :bad_height(given) => given == height and not (1 <= height <= 16_384)
      :bad_span => not (0.1 <= span <= 360.0)
      :bad_center => not is_center
      :flight_too_tall => false
    }
  }

  claim if succeeds {
    result.width == width and result.height == height and result.span == span
  }

  if ScreenSide.of(width) is none { fail :bad_width(width) }
  if ScreenSide.of(height) is none { fail :bad_height(height) }
  if Span.of(span) is none { fail :bad_span }
  if Latitude.of(latitude) is none or not longitude.is_finite() { fail :bad_center }

  farthest = 90.0 - F64(height) / 2.0 * span / F64(width)
  center = Place {
    latitude: if farthest > 0.0 { latitude.clamp(-farthest, farthest) } else { 0.0 },
    longitude: globe.unwound(longitude),
  }

  View { width, height, center, span }
}

// Returns the place at a pixel's center, or none if that's off the screen or beyond a pole.
pub fn View.place_of(self, pixel: Pixel) -> Place? {
  spec is_on_screen = 0 <= pixel.column < @width and 0 <= pixel.row < @height

  claim (result is not none) == (is_on_screen and -90.0 <= @latitude_of(pixel.row) <= 90.0)

  if not (0 <= pixel.column < @width and 0 <= pixel.row < @height) { return none }
  latitude = try Latitude.of(@latitude_of(pixel.row))
  Place { latitude, longitude: @longitude_of(pixel.column) }
}

// Returns the pixel that holds a place, or none if it's off the screen. The screen's outer edges
// count as on it.
pub fn View.pixel_of(self, place: Place) -> Pixel? {
  column = try @index_at(globe.wrapped(place.longitude - @center.longitude), @width)
  row = try @index_at(@center.latitude - place.latitude, @height)
  Pixel { column, row }
}

// Like `pixel_of`, but for a position as a waypoint gives it, with any longitude. One that's beyond
// a pole, or has a number that isn't finite, has no pixel.
pub fn View.pixel_at(self, latitude: F64, longitude: F64) -> Pixel? {
  claim never panics
  claim if not (-90.0 <= latitude <= 90.0 and longitude.is_finite()) { result is none }
  claim if -90.0 <= latitude <= 90.0 and -180.0 <= longitude <= 180.0 {
    result == @pixel_of(Place { latitude, longitude })
  }

  if not longitude.is_finite() { return none }
  north = try Latitude.of(latitude)
  east = try Longitude.of(globe.unwound(longitude))
  @pixel_of(Place { latitude: north, longitude: east })
}

// If I touch a pixel and mark its place, the marker lands on that pixel.
pub proof fn marker_lands_on_the_touch(view: View, pixel: Pixel) {
  claim if view.place_of(pixel) is some(place) { view.pixel_of(place) == pixel }

  if not (0 <= pixel.column < view.width and 0 <= pixel.row < view.height) { return }
  (east, south) = (view.offset_of(pixel.column, view.width), view.offset_of(pixel.row, view.height))
  column_is_within_half_a_turn(view, pixel.column)
  wrapping_is_undone(view.center.longitude, east)
  offset_is_found(
    view,
    pixel.column,
    view.width,
    globe.wrapped(view.longitude_of(pixel.column) - view.center.longitude),
  )
  if -90.0 <= view.latitude_of(pixel.row) <= 90.0 {
    prove south.abs() <= 181.0
    offset_is_found(
      view,
      pixel.row,
      view.height,
      view.center.latitude - view.latitude_of(pixel.row),
    )
  }
}

// Returns the latitude at the center of a row, which may be beyond a pole.
internal fn View.latitude_of(self, row: Int) -> F64 { @center.latitude - @offset_of(row, @height) }

// Returns the longitude at the center of a column.
internal fn View.longitude_of(self, column: Int) -> F64 {
  globe.wrapped(@center.longitude + @offset_of(column, @width))
}

// Returns how many degrees a column's center is east of the screen's, or a row's is south of it.
// `count` is how many columns or rows there are.
fn View.offset_of(self, index: Int, count: ScreenSide) -> F64 {
  @degrees_in(F64(index) + 0.5 - F64(count) / 2.0)
}

// Returns the column or row that holds such an offset, if any does.
fn View.index_at(self, offset: F64, count: ScreenSide) -> Int? {
  if offset.abs() > @degrees_in(F64(count) / 2.0) + edge_tolerance { return none }
  (offset * F64(@width) / @span + F64(count) / 2.0).to_int_clamped(0, count - 1)
}

// This divides last, so that a row that's centered right on a pole isn't rounded past it.
internal fn View.degrees_in(self, pixels: F64) -> F64 { pixels * @span / F64(@width) }
