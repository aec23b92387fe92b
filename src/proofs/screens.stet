// Carries what's proved of a pixel over to a view's screen.

part of view_shading

proof fn pixel_fits_the_view(
  pixel: u32,
  day: Picture,
  night: Picture,
  view: View,
  column: Size,
  row: Size,
  overhead: Place,
) {
  require are_usable(day, night), column < view.width, row < view.height

  spec latitude = view.latitude_of(row)
  spec longitude = view.longitude_of(column)
  spec source = day.row_at(latitude) * day.width + day.column_at(longitude)
  spec sine = sine_at(latitude, longitude, overhead)

  require -90.0 <= latitude <= 90.0, source < min(day.pixels.size, night.pixels.size)
  require is_shaded(pixel, day.pixels[source], night.pixels[source], sine)

  claim is_view_pixel(pixel, day, night, view, row * view.width + column, overhead)

  index_is_undone(view, column, row)
  if view.place_of(Pixel { column, row }) returns some(place) {
    shaded_pixel_keeps_the_rules(pixel, day.pixels[source], night.pixels[source], place, overhead)
  }
}

proof fn index_is_undone(view: View, column: Size, row: Size) {
  require column < view.width, row < view.height

  spec at = row * view.width + column

  claim at < view.width * view.height and at / view.width == row and at % view.width == column
}
