import ./helpers { any_view, is_at }
import ./plan { Waypoint }
import ./route { Route }

fn View.touch(self, column: Int, row: Int) -> Place? { @place_of(Pixel { column, row }) }

fn View.mark(self, latitude: F64, longitude: F64) -> (Int, Int)? {
  pixel = try @pixel_at(latitude, longitude)
  (pixel.column, pixel.row)
}

test "a view of the Pacific has no seam at the date line" {
  view = View(1200, 600, 40.0, each(180.0, -180.0), 120.0)
  expect is_at(view.touch(0, 0), 69.95, 120.05)
  expect is_at(view.touch(599, 300), 39.95, 179.95)
  expect is_at(view.touch(600, 300), 39.95, -179.95)
  expect view.mark(35.55, 139.78) == (197, 344)
  expect view.mark(37.62, -122.38) == (1176, 323)
  expect view.mark(40.0, each(180.0, -180.0)) == (600, 300)
  expect view.mark(51.47, -0.45) is none
}

test "a pixel that's off the screen has no place" {
  view = View(1200, 600, 40.0, 180.0, 120.0)
  expect view.touch(each(-1, 1200, Int.min_value(), Int.max_value()), 0) is none
  expect view.touch(0, each(-1, 600, Int.min_value(), Int.max_value())) is none
}

test "a view that would pass a pole slides until its edge is there" {
  north = View(1200, 600, 85.0, 10.0, 120.0)
  expect is_at(north.center, 60.0, 10.0) and north.span == 120.0
  expect is_at(north.touch(0, 0), 89.95, -49.95)

  south = View(1200, 600, -85.0, 10.0, 120.0)
  expect is_at(south.center, -60.0, 10.0)
  expect south.mark(-90.0, 10.05) == (600, 599)
}

test "a view that's taller than the world is centered on the equator" {
  view = View(1920, 1080, each(40.0, -40.0), 150.0, 360.0)
  expect "{view.center.latitude}, {view.center.longitude}" == "0, 150"
  expect is_at(view.touch(0, 60), 89.90625, -29.90625)
  for row in 0..1080 {
    expect (view.touch(0, row) is not none) == (60 <= row < 1020)
  }
}

test "a marker right by a pole may be in a pixel that has no place of its own" {
  view = View(101, 60, 0.0, 0.0, 360.0)
  expect view.mark(89.5, 0.0) == (50, 4)
  expect view.touch(50, 4) is none
  expect is_at(view.touch(50, 5), 87.327, 0.0, 0.001)
}

test "a row that's centered right on a pole isn't beyond it" {
  for last_row in 1..=8192 {
    view = View(2 * last_row, last_row + 1, 0.0, 0.0, 360.0)
    expect view.touch(0, 0)?.latitude == 90.0 and view.touch(0, last_row)?.latitude == -90.0
  }
}

test "a bad size, span or center is refused, with the reason" {
  for side in [0, -1, 16_385, Int.min_value(), Int.max_value()] {
    expect View(side, 600, 0.0, 0.0, 120.0) fails :bad_width(side)
    expect View(1200, side, 0.0, 0.0, 120.0) fails :bad_height(side)
  }

  for span in [0.09, 361.0, -120.0, F64.nan(), F64.infinity()] {
    expect View(1200, 600, 0.0, 0.0, span) fails :bad_span
  }

  expect View(1200, 600, each(91.0, -90.01, F64.nan()), 0.0, 120.0) fails :bad_center
  expect View(1200, 600, 0.0, each(F64.nan(), F64.infinity()), 120.0) fails :bad_center
}

test "a center may have any finite longitude" {
  (given, same) = each((190.0, -170.0), (-190.0, 170.0), (3610.0, 10.0), (1e22, -80.0))
  expect View(1200, 600, 40.0, given, 120.0) == View(1200, 600, 40.0, same, 120.0)
}

test "a marker may have any finite longitude" {
  view = View(1280, 720, 40.0, -171.0, 120.0)
  expect view.mark(38.6, each(-125.0, 235.0, 595.0, -485.0)) == (1130, 374)
  expect view.mark(35.55, -220.22) == (114, 407)
  expect view.mark(40.0, 360.0) is none
}

test "a marker that's beyond a pole, or isn't finite, has no pixel" {
  view = View(1280, 720, 40.0, -171.0, each(120.0, 360.0))
  bad = each(F64.nan(), F64.infinity(), -F64.infinity())
  expect view.mark(each(91.0, -90.01), -125.0) is none
  expect view.mark(38.6, bad) is none and view.mark(bad, -125.0) is none
}

test "a view of the world marks just the positions that a route accepts, where the aircraft is" (
  on_earth: Latitude,
  numbers: (F64, F64),
  seed: u32,
) {
  (latitude, longitude) = (each(on_earth, numbers.0), each(F64(seed) / 7.0 - 1000.0, numbers.1))
  world = View(3600, 1800, 0.0, F64(seed), 360.0)
  marker = world.mark(latitude, longitude)

  point = Waypoint { time: Moment.epoch(), latitude, longitude, altitude: 0.0 }
  parked = Route([point, Waypoint { ..point, time: point.time + 1s }]) catch _ {
    expect marker is none
    return
  }

  // A pixel is 0.1° on a side, so its center is within half of that.
  (column, row) = marker else panic("the whole world is on the screen")
  center = world.touch(column, row) else panic("every pixel has a place")
  aircraft = parked.place_at(point.time) else panic("the time is during the flight")
  expect (center.latitude - aircraft.latitude).abs() <= 0.05 + 1e-9
  expect globe.wrapped(center.longitude - aircraft.longitude).abs() <= 0.05 + 1e-9
}

test "a marker lands on the pixel that was touched" (
  width: ScreenSide,
  height: ScreenSide,
  seed: u32,
) {
  view = any_view(width, height, seed)
  for column in [0, width / 2, seed % width, width - 1] {
    for row in [0, height / 2, seed % height, height - 1] {
      place = view.touch(column, row) else continue
      expect view.pixel_of(place) == Pixel { column, row }
    }
  }
}

test "a view slides just as far as it has to" (
  width: ScreenSide,
  height: ScreenSide,
  latitude: Latitude,
  span: Span,
) {
  view = View(width, height, latitude, 0.0, span)
  down = span / F64(width) * F64(height) / 2.0
  if down > 90.0 {
    expect is_at(view.center, 0.0, 0.0)
    return
  }

  past_pole = max(latitude.abs() + down - 90.0, 0.0)
  expect is_at(view.center, latitude - past_pole.copysign(latitude), 0.0)
  expect view.touch(0, 0) is not none and view.touch(width - 1, height - 1) is not none
}

test "the screen's edges are on it, and what's just past them isn't" (
  width: ScreenSide,
  height: ScreenSide,
  seed: u32,
) {
  view = any_view(width, height, seed)
  Place { latitude, longitude } = view.center
  (across, down) = (view.span / 2.0, view.span / F64(width) * F64(height) / 2.0)
  for (sign, column, row) in [(-1.0, 0, 0), (1.0, width - 1, height - 1)] {
    if across < 179.9 {
      expect view.mark(latitude, globe.wrapped(longitude + sign * across))?.0 == column
      expect view.mark(latitude, globe.wrapped(longitude + sign * (across + 1e-8))) is none
    }

    edge = latitude - sign * down
    if down <= 90.0 {
      expect view.mark(edge.clamp(-90.0, 90.0), longitude)?.1 == row
    }

    if edge.abs() < 89.9 { expect view.mark(edge - sign * 1e-8, longitude) is none }
  }
}
