// Shades a view with SIMD. For each row of the screen, it gathers the pictures' pixels that the row
// shows, and shades them just as it would a row of the whole map.

part proofs/screens

import ./blend { is_shaded }
import ./globe { Latitude, Place }
import ./light { cosine_at, keeps_the_rules_at, light_at, shaded_pixel_keeps_the_rules, sine_at }
import ./picture { Picture, PictureError, have_one_size, size_error }
import ./plain
import ./rows { shade_row, strip_rows }
import ./sun
import ./views { Pixel, View }

// For each column of the screen, the pictures' column that it shows, and its `cosine_at`.
data Columns { sources: List<Size>, cosines: List<F32> }

pub spec fn are_usable(day: Picture, night: Picture) -> Bool {
  have_one_size(day, night) and day.width > 0 and day.height > 0
}

// What a caller is told when the pictures can't be used, or the frame isn't the screen's size.
pub spec fn problem_with(
  frame_size: Int,
  day: Picture,
  night: Picture,
  view: View,
) -> PictureError {
  if have_one_size(day, night) and not are_usable(day, night) { return :empty }
  size_error(day, night, view.width, view.height, frame_size)
}

// Each pixel is exact in full daylight and full night, and within one level of the plain version.
// It's also just what shading it by itself would give. One that has no place is transparent black.
pub spec fn is_view(pixels: [u32], day: Picture, night: Picture, time: Moment, view: View) -> Bool {
  overhead = sun.direction(time).place()
  pixels.size == view.width * view.height
    and every at in 0..pixels.size { is_view_pixel(pixels[at], day, night, view, at, overhead) }
}

// The view says where the pixel is. The plain version says which of the pictures' pixels hold that
// place, and how high the sun is there.
spec fn is_view_pixel(
  pixel: u32,
  day: Picture,
  night: Picture,
  view: View,
  at: Int,
  overhead: Place,
) -> Bool {
  opaque

  if not (are_usable(day, night) and 0 <= at < view.width * view.height) { return false }
  if view.place_of(Pixel { column: at % view.width, row: at / view.width }) returns found {
    place = found else return pixel == 0
    source = plain.index_of(place, day.width, day.height)
    sine = sine_at(place.latitude, place.longitude, overhead)
    is_shaded(pixel, day.pixels[source], night.pixels[source], sine)
      and keeps_the_rules_at(pixel, day.pixels[source], night.pixels[source], place, overhead)
  }
}

// Returns what a view shows at the given time.
pub fn shade(day: Picture, night: Picture, time: Moment, view: View) -> Picture fails PictureError {
  claim succeeds == are_usable(day, night)
  claim if fails problem {
    problem == problem_with(view.width * view.height, day, night, view)
  }

  claim if succeeds { result.width == view.width and result.height == view.height }
  claim if succeeds { is_view(result.pixels, day, night, time, view) }

  var pixels = List.filled(view.width * view.height, u32(0))
  shade_into(edit pixels, day, night, time, view)
  Picture { width: view.width, height: view.height, pixels }
}

// Draws the view over every pixel of `frame`, which has to have as many as the screen.
pub fn shade_into(edit frame: [u32], day: Picture, night: Picture, time: Moment, view: View)
    fails PictureError {
  claim succeeds == (are_usable(day, night) and frame.size == view.width * view.height)
  claim if fails problem { problem == problem_with(frame.size, day, night, view) }
  claim if succeeds { is_view(frame, day, night, time, view) } else { frame == old frame }

  (width, height) = (view.width, view.height)
  if night.width != day.width or night.height != day.height { fail :different_sizes }
  if day.pixels.is_empty() { fail :empty }
  if frame.size != width * height { fail :wrong_pixel_count(width, height, frame.size) }

  overhead = sun.direction(time).place()
  columns = Columns {
    sources: List.filled_by(width, x => day.column_at(view.longitude_of(x))),
    cosines: List.filled_by(width, x => cosine_at(view.longitude_of(x), overhead)),
  }

  // Without this step, a program that calls `shade_view_into` takes minutes longer to prove.
  prove columns.fit(day, view, overhead)
  frame.parallel_chunks(strip_rows(width) * width, (start, edit strip) => {
    shade_strip(edit strip, start, day, night, view, columns, overhead)
  })
}

// Draws a strip of whole rows, which begins at the screen's pixel `start`.
fn shade_strip(
  edit strip: [u32],
  start: Size,
  day: Picture,
  night: Picture,
  view: View,
  columns: Columns,
  overhead: Place,
) {
  require start % view.width == 0, start + strip.size <= view.width * view.height
  proved require are_usable(day, night), columns.fit(day, view, overhead)

  claim every x in 0..strip.size {
    is_view_pixel(strip[x], day, night, view, start + x, overhead)
  }

  width = view.width
  var day_row = List.filled(width, u32(0)), night_row = List.filled(width, u32(0))
  var done: Size = 0, row = start / width, gathered: Size? = none
  while done < strip.size {
    // Only whole rows have been drawn.
    invariant start + done == row * width and done <= strip.size

    // Each of their pixels is right.
    invariant every x in 0..done {
      is_view_pixel(strip[x], day, night, view, start + x, overhead)
    }

    // The buffers still hold the row that was gathered last.
    invariant if gathered is some(last) {
      is_gathered(day_row, day, last, columns.sources)
        and is_gathered(night_row, night, last, columns.sources)
    }

    if Latitude.of(view.latitude_of(row)) is some(latitude) {
      // When it's zoomed in, several rows show the same row of the pictures.
      source = day.row_at(latitude)
      if gathered != source {
        gather(edit day_row, day, source, columns.sources)
        gather(edit night_row, night, source, columns.sources)
        gathered = source
      }

      light = light_at(latitude, overhead)
      shade_row(edit strip[done..done + width], day_row, night_row, columns.cosines, light)
      prove every x in 0..width {
        is_view_pixel(strip[done + x], day, night, view, row * width + x, overhead)
      } by {
        pixel_fits_the_view(strip[done + x], day, night, view, x, row, overhead)
      }
    } else {
      strip[done..done + width].fill(0)
    }

    (done, row) = (done + width, row + 1)
  }
}

// Copies the given columns of one row of a picture.
fn gather(edit out: [u32], map: Picture, row: Size, columns: [Size]) {
  require columns.size == out.size

  claim is_gathered(out, map, row, columns)

  pixels = map.pixels[row * map.width..(row + 1) * map.width]
  for x in 0..out.size { out[x] = pixels[columns[x]] }
}

spec fn is_gathered(pixels: [u32], map: Picture, row: Int, columns: [Size]) -> Bool {
  pixels.size == columns.size and every x in 0..pixels.size {
    at = row * map.width + columns[x]
    0 <= at < map.pixels.size and pixels[x] == map.pixels[at]
  }
}

spec fn Columns.fit(self, map: Picture, view: View, overhead: Place) -> Bool {
  (map.width > 0 and @sources.size == view.width and @cosines.size == view.width)
    and (every x in 0..view.width { @sources[x] == map.column_at(view.longitude_of(x)) })
    and (every x in 0..view.width {
      identical(@cosines[x], cosine_at(view.longitude_of(x), overhead))
    })
}
