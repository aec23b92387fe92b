// Carries what's proved of a pixel over to a view's screen.

part of view_shading

proof fn shaded_pixel_keeps_the_rules(
  pixel: u32,
  day: Picture,
  night: Picture,
  view: View,
  column: Size,
  row: Size,
  overhead: Place,
) {
  require are_usable(day, night), column < view.width, row < view.height
  require is_shaded_for(
    pixel,
    day,
    night,
    view.latitude_of(row),
    view.longitude_of(column),
    overhead,
  )
  require -90.0 <= view.latitude_of(row) <= 90.0

  claim keeps_the_rules_at(pixel, day, night, view, row * view.width + column, overhead)

  index_is_undone(view, column, row)
  if view.place_of(Pixel { column, row }) returns some(place)
      and plain.has_sines_in_range(place, overhead) {
    shading.sine_is_near_at(place, overhead)
    source = plain.index_of(place, day.width, day.height)
    sine = light_at(place.latitude, overhead).sine(cosine_at(place.longitude, overhead))
    exact = plain.sine_of_height(place, overhead)
    blend.pixel_keeps_the_rules(day.pixels[source], night.pixels[source], sine, exact)
  }
}

// Whether a pixel is just what the fast code would give for one place by itself.
spec fn is_shaded_for(
  pixel: u32,
  day: Picture,
  night: Picture,
  latitude: F64,
  longitude: F64,
  overhead: Place,
) -> Bool {
  require are_usable(day, night)

  source = day.row_at(latitude) * day.width + day.column_at(longitude)
  sine = light_at(latitude, overhead).sine(cosine_at(longitude, overhead))
  source < min(day.pixels.size, night.pixels.size)
    and is_shaded(pixel, day.pixels[source], night.pixels[source], sine)
}

proof fn blank_pixel_keeps_the_rules(
  day: Picture,
  night: Picture,
  view: View,
  column: Size,
  row: Size,
  overhead: Place,
) {
  require are_usable(day, night), column < view.width, row < view.height
  require not (-90.0 <= view.latitude_of(row) <= 90.0)

  claim keeps_the_rules_at(0, day, night, view, row * view.width + column, overhead)
}

proof fn index_is_undone(view: View, column: Size, row: Size) {
  require column < view.width, row < view.height

  spec at = row * view.width + column

  claim at < view.width * view.height and at / view.width == row and at % view.width == column
}
