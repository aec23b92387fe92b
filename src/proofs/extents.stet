// Proves that neither sliding, the date line nor rounding puts any of an extent off its view.

part of framing

proof fn extent_is_on_the_screen(extent: Extent, width: Int, height: Int, place: Place) {
  require extent.holds(place)

  claim if extent.view(width, height) returns view { view.pixel_of(place) is not none }

  if extent.view(width, height) returns view {
    prove view.span == extent.span(width, height)
    span_is_enough(extent, width, height, place)
    half_width_is_half_the_span(F64(width), view.span)
    if view.span < 360.0 {
      longitude_is_shown(extent, place, view.span)
    } else {
      any_longitude_is_shown(place.longitude, view.center.longitude)
    }

    prove globe.wrapped(place.longitude - view.center.longitude).abs() <= view.span / 2.0

    (down, half) = (extent.north - extent.south, view.degrees_in(F64(height) / 2.0))
    height_is_enough(down, F64(width), F64(height), view.span)
    latitude_is_shown(extent.south, extent.north, place.latitude, half)
    prove (view.center.latitude - place.latitude).abs() <= half + 1e-9
  }
}

proof fn span_is_enough(extent: Extent, width: ScreenSide, height: ScreenSide, place: Place) {
  require extent.holds(place)

  spec span = extent.span(width, height)
  spec across = extent.east - extent.west
  spec down = (extent.north - extent.south) * F64(width) / F64(height)

  claim if span < 360.0 { across / path_share <= span and down / path_share <= span }

  prove across.abs() <= 1e21 and down.abs() <= 1e21
  both_fit(across, down)
}

proof fn both_fit(a: F64, b: F64) {
  require a.abs() <= 1e21, b.abs() <= 1e21

  claim a / path_share <= max(a, b) / path_share and b / path_share <= max(a, b) / path_share
}

proof fn any_longitude_is_shown(longitude: Longitude, center: Longitude) {
  claim globe.wrapped(longitude - center).abs() <= 180.0
}

proof fn half_width_is_half_the_span(width: F64, span: Span) {
  require 1.0 <= width <= 16_384.0

  claim span / 2.0 <= width / 2.0 * span / width + 1e-9
}

proof fn longitude_is_shown(extent: Extent, place: Place, span: Span) {
  require extent.holds(place), not extent.is_polar()
  require (extent.east - extent.west) / path_share <= span

  spec middle = globe.wrapped((extent.west + extent.east) / 2.0)

  claim middle.abs() <= 180.0 and globe.wrapped(place.longitude - middle).abs() <= span / 2.0

  prove -470.0 <= extent.west and extent.east <= 470.0
}

proof fn height_is_enough(down: F64, width: F64, height: F64, span: Span) {
  require down.abs() <= 180.0, 1.0 <= width <= 16_384.0, 1.0 <= height <= 16_384.0
  require if span < 360.0 {
    down * width / height / path_share <= span
  } else {
    down <= height * 360.0 / width + rounding
  }

  spec half = height / 2.0 * span / width

  claim 0.0 <= half <= 1e7 and down / 2.0 - 1e-10 <= half by { cases span < 360.0 }
}

proof fn latitude_is_shown(south: Latitude, north: Latitude, latitude: Latitude, half: F64) {
  require south - rounding <= latitude <= north + rounding
  require 0.0 <= half <= 1e7, (north - south) / 2.0 - 1e-10 <= half

  spec farthest = 90.0 - half
  spec center = if farthest > 0.0 {
    ((south + north) / 2.0).clamp(-farthest, farthest)
  } else {
    0.0
  }

  claim (center - latitude).abs() <= half + 1e-9
}
