import ./helpers { utc }

fn blend_at(day: u32, night: u32, degrees: F64) -> u32 {
  blend(day, night, degrees.to_radians().sin())
}

test "full day and full night are the pictures themselves" (day: u32, night: u32) {
  expect blend_at(day, night, each(6.0, 45.0, 90.0)) == day
  expect blend_at(day, night, each(-18.0, -45.0, -90.0)) == night
}

test "twilight has no visible edges, even where it meets day and night" (day: u32, night: u32) {
  for step in -950..350 {
    here = blend_at(day, night, F64(step) / 50.0)
    expect levels_apart(here, blend_at(day, night, F64(step + 1) / 50.0)) <= 1
  }
}

test "sunset is warm, even over a blue sea" {
  [alpha, red, green, blue] = blend_at(0xff_1c_50_96, 0xff_03_08_18, 0.0).be_bytes()
  expect alpha == 255 and red > green > blue
}

test "city lights are off in the golden hour, and on by the end of civil twilight" {
  (land, dark, city) = (u32(0xff_40_70_30), u32(0xff_00_00_00), u32(0xff_c0_c0_80))
  expect blend_at(land, city, 3.0) == blend_at(land, dark, 3.0)
  expect levels_apart(blend_at(land, city, -6.0), blend_at(land, dark, -6.0)) > 150
}

test "at noon in Greenwich in June, the Arctic and Africa are lit and the Pacific is dark" {
  day = Picture.new(36, 18, List.filled(36 * 18, u32(0xffff_ffff)))
  night = Picture.new(36, 18, List.filled(36 * 18, u32(0xff00_0000)))
  map = shade(day, night, utc("2027-06-21 12:00"))
  expect map[..36] == day.pixels[..36] and map[17 * 36..] == night.pixels[..36]
  expect map[9 * 36 + 20] == 0xffff_ffff and map[9 * 36] == 0xff00_0000
}

test "the condition of the claims about a map holds at every pixel" (
  width: u16,
  height: u16,
  pick: u32,
  time: Moment,
) {
  (columns, rows) = (Int(width) + 1, Int(height) + 1)
  place = place_of(each(0, pick % (columns * rows), columns * rows - 1), columns, rows)
  expect has_sines_in_range(place, sun.direction(time).place())
}

test levels_apart {
  0x0102_0304, 0x0102_0304 => 0
  0x0102_0304, 0x0902_0305 => 8
  0x0000_00ff, 0x0000_0100 => 255
}
