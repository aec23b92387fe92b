test "a picture has exactly one pixel for each row and column" {
  expect Picture.new(2, 1, [1, 2]).pixels == [1, 2]
  expect Picture.new(0, 0, []) succeeds
  expect Picture.new(2, 2, [1, 2, 3]) fails :wrong_pixel_count(2, 2, 3)
  expect Picture.new(1 << 32, 1 << 32, []) fails :wrong_pixel_count(_, _, 0)
}

test "north is at the top, and west is on the left" {
  picture = Picture.new(4, 2, List.filled(8, u32(0)))
  expect picture.latitude_of(0) == 45.0 and picture.latitude_of(1) == -45.0
  expect picture.longitude_of(0) == -135.0 and picture.longitude_of(3) == 135.0
}
