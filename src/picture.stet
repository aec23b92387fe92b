// A picture of the whole world, with evenly spaced latitudes and longitudes. Its top edge is the
// North Pole, and its left and right edges are the date line.

// The pixels go row by row from the top left, and each is 0xAARRGGBB.
pub data Picture { width: Size, height: Size, pixels: List<u32> }
  where pixels.size == width * height

pub type PictureError =
  | wrong_pixel_count(width: Int, height: Int, count: Int)
  | different_sizes
  | empty

PictureError is Shown {
  fn text(self) -> Text {
    match self {
      :wrong_pixel_count(width, height, count) => {
        "a picture of {width} by {height} can't have {count} pixels"
      }
      :different_sizes => "the day and night pictures have different sizes"
      :empty => "a view can't be shaded from pictures that have no pixels"
    }
  }
}

pub fn Picture.new(width: Size, height: Size, take pixels: List<u32>) -> Picture
    fails PictureError {
  claim succeeds == (old pixels.size == width * height)
  claim if succeeds {
    result.width == width and result.height == height and result.pixels == old pixels
  }

  claim if fails problem {
    problem == :wrong_pixel_count(width, height, old pixels.size)
  }

  if width.checked_mul(height) != pixels.size {
    fail :wrong_pixel_count(width, height, pixels.size)
  }

  Picture { width, height, pixels }
}

pub spec fn have_one_size(a: Picture, b: Picture) -> Bool {
  a.width == b.width and a.height == b.height
}

// What a caller is told when the pictures differ in size, or the frame isn't `width` by `height`.
pub spec fn size_error(
  day: Picture,
  night: Picture,
  width: Size,
  height: Size,
  frame_size: Int,
) -> PictureError {
  if not have_one_size(day, night) { return :different_sizes }
  :wrong_pixel_count(width, height, frame_size)
}

// Returns the latitude at the center of a row of pixels.
pub fn Picture.latitude_of(self, row: Int) -> F64 { 90.0 - 180.0 * (F64(row) + 0.5) / F64(@height) }

// Returns the longitude at the center of a column of pixels.
pub fn Picture.longitude_of(self, column: Size) -> F64 {
  360.0 * (F64(column) + 0.5) / F64(@width) - 180.0
}

// Returns the row that holds a latitude. The South Pole is in the last.
internal fn Picture.row_at(self, latitude: F64) -> Size {
  require @height > 0

  ((90.0 - latitude) / 180.0 * F64(@height)).to_int_clamped(0, @height - 1)
}

// Returns the column that holds a longitude. 180° east is in the last.
internal fn Picture.column_at(self, longitude: F64) -> Size {
  require @width > 0

  ((longitude + 180.0) / 360.0 * F64(@width)).to_int_clamped(0, @width - 1)
}
