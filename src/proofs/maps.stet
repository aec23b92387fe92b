// Carries what's proved of a pixel and of a row over to the whole map.

part of shading

// Restates what `shade_row` claims, in terms of the whole map.
proof fn row_is_shaded(
  pixels: [u32],
  day: Picture,
  night: Picture,
  cosines: [F32],
  row: Size,
  overhead: Place,
) {
  require pixels.size == day.width, are_cosines(cosines, day, overhead)
  require row * day.width + day.width <= min(day.pixels.size, night.pixels.size)
  require every x in 0..day.width {
    at = row * day.width + x
    is_shaded(
      pixels[x],
      day.pixels[at],
      night.pixels[at],
      row_light(day, row, overhead).sine(cosines[x]),
    )
  }

  claim every x in 0..day.width {
    is_map_pixel(pixels[x], day, night, row * day.width + x, overhead)
  } by {
    // The index gives back its row and column.
    prove (row * day.width + x) / day.width == row and (row * day.width + x) % day.width == x
    pixel_fits_the_map(pixels[x], day, night, row * day.width + x, overhead)
  }
}

proof fn pixel_fits_the_map(pixel: u32, day: Picture, night: Picture, at: Size, overhead: Place) {
  require day.width > 0, at < min(day.pixels.size, night.pixels.size)

  spec sine = sine_at(day.latitude_of(at / day.width), day.longitude_of(at % day.width), overhead)

  require is_shaded(pixel, day.pixels[at], night.pixels[at], sine)

  claim is_map_pixel(pixel, day, night, at, overhead)

  if plain.place_of(at, day.width, day.height) returns place {
    shaded_pixel_keeps_the_rules(pixel, day.pixels[at], night.pixels[at], place, overhead)
  }
}
