// Shades a view with SIMD. For each row of the screen, it gathers the pictures' pixels that the row
// shows, and shades them just as it would a row of the whole map.

import ./globe { Latitude, Place }
import ./picture { Picture, PictureError }
import ./rows { shade_row }
import ./shading { cosine_at, light_at }
import ./sun
import ./views { View }

// For each column of the screen, the pictures' column that it shows, and its `cosine_at`.
data Columns { sources: List<Size>, cosines: List<F32> }

// Draws the view over every pixel of `frame`, which has to have as many as the screen.
pub fn shade_into(edit frame: [u32], day: Picture, night: Picture, time: Moment, view: View)
    fails PictureError {
  (width, height) = (view.width, view.height)
  if night.width != day.width or night.height != day.height { fail :different_sizes }
  if day.pixels.is_empty() { fail :empty }
  if frame.size != width * height { fail :wrong_pixel_count(width, height, frame.size) }

  overhead = sun.direction(time).place()
  columns = Columns {
    sources: List.filled_by(width, x => day.column_at(view.longitude_of(x))),
    cosines: List.filled_by(width, x => cosine_at(view.longitude_of(x), overhead)),
  }

  frame.parallel_chunks(shading.strip_rows(width) * width, (start, edit strip) => {
    shade_strip(edit strip, start, day, night, view, columns, overhead)
  })
}

// Draws a strip of whole rows, which begins at the screen's pixel `start`.
fn shade_strip(
  edit strip: [u32],
  start: Size,
  day: Picture,
  night: Picture,
  view: View,
  columns: Columns,
  overhead: Place,
) {
  require start % view.width == 0

  width = view.width
  var day_row = List.filled(width, u32(0)), night_row = List.filled(width, u32(0))
  var done: Size = 0, row = start / width, gathered: Size? = none
  while done < strip.size {
    if Latitude.of(view.latitude_of(row)) is some(latitude) {
      // When it's zoomed in, several rows show the same row of the pictures.
      source = day.row_at(latitude)
      if gathered != source {
        gather(edit day_row, day, source, columns.sources)
        gather(edit night_row, night, source, columns.sources)
        gathered = source
      }

      light = light_at(latitude, overhead)
      shade_row(edit strip[done..done + width], day_row, night_row, columns.cosines, light)
    } else {
      strip[done..done + width].fill(0)
    }

    (done, row) = (done + width, row + 1)
  }
}

// Copies the given columns of one row of a picture.
fn gather(edit out: [u32], map: Picture, row: Size, columns: [Size]) {
  require columns.size == out.size

  pixels = map.pixels[row * map.width..(row + 1) * map.width]
  for x in 0..out.size { out[x] = pixels[columns[x]] }
}
