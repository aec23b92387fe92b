// Carries what's proved of a pixel and of a row over to the whole map.

part of shading

// Restates what `shade_row` claims, in terms of the whole map.
proof fn row_is_shaded(
  pixels: [u32],
  day: Picture,
  night: Picture,
  cosines: [F32],
  row: Size,
  overhead: Place,
) {
  require pixels.size == day.width, are_cosines(cosines, day, overhead)
  require row * day.width + day.width <= min(day.pixels.size, night.pixels.size)
  require every x in 0..day.width {
    at = row * day.width + x
    is_shaded(
      pixels[x],
      day.pixels[at],
      night.pixels[at],
      row_light(day, row, overhead).sine(cosines[x]),
    )
  }

  claim every x in 0..day.width {
    is_shaded_at(pixels[x], day, night, row * day.width + x, overhead)
  } by {
    prove (row * day.width + x) / day.width == row and (row * day.width + x) % day.width == x
  }
}

proof fn shaded_pixel_keeps_the_rules(
  pixel: u32,
  day: Picture,
  night: Picture,
  at: Size,
  overhead: Place,
) {
  require is_shaded_at(pixel, day, night, at, overhead)

  claim keeps_the_rules_at(pixel, day, night, at, overhead)

  if plain.place_of(at, day.width, day.height) returns place
      and plain.has_sines_in_range(place, overhead) {
    sine_is_near_at(place, overhead)
    sine =
      row_light(day, at / day.width, overhead).sine(column_cosine(day, at % day.width, overhead))
    exact = plain.sine_of_height(place, overhead)
    blend.pixel_keeps_the_rules(day.pixels[at], night.pixels[at], sine, exact)
  }
}

pub proof fn sine_is_near_at(place: Place, overhead: Place) {
  require plain.has_sines_in_range(place, overhead)

  claim blend.is_near_sine(
    light_at(place.latitude, overhead).sine(cosine_at(place.longitude, overhead)),
    plain.sine_of_height(place, overhead),
  )

  (north, tilt) = (place.latitude.to_radians(), overhead.latitude.to_radians())
  hour_angle = (place.longitude - overhead.longitude).to_radians()
  sines_are_near(north.sin(), tilt.sin(), north.cos(), tilt.cos(), hour_angle.cos())
}

proof fn sines_are_near(a: F64, b: F64, c: F64, d: F64, e: F64) {
  require a.abs() <= 1.0, b.abs() <= 1.0, c.abs() <= 1.0, d.abs() <= 1.0, e.abs() <= 1.0

  claim blend.is_near_sine(F32(a * b) + F32(c * d) * F32(e), a * b + c * d * e)
}
