// Frames whole flights as a caller would. Generated ones are compared with a slow model, which
// follows the aircraft in small steps.

import flightmap { Latitude, Place, Route, ScreenSide, View, Waypoint, flight_view }
import random
import ../src/framing
import ../src/helpers { any_estimate, is_at, utc, waypoint }
import ../test/samples { california, pacific, tokyo, top_of_climb }

// Returns a route through some latitudes and longitudes, with an hour for each leg.
fn through(places: [(F64, F64)]) -> Route {
  Route(List.filled_by(places.size, at => {
    (latitude, longitude) = places[at]
    Waypoint { time: utc("2027-06-21 08:00") + at * 1h, latitude, longitude, altitude: 0.0 }
  }))
}

fn path_of(route: Route, step: Duration) -> List<Place> {
  List.filled_by((route.arrival() - route.departure()) / step + 1, at => {
    route.place_at(route.departure() + at * step) else panic("the time is during the flight")
  })
}

// Returns the flight's view, once it has seen the aircraft stay on the screen, and in the
// extent that the proof of that takes as its condition.
fn framed(route: Route, width: Int = 1920, height: Int = 1080) -> View {
  view = flight_view(route, width, height)
  expect view.width == width and view.height == height
  extent = framing.extent_of(route)
  for place in path_of(route, 30s) {
    expect view.pixel_of(place) is not none
    expect extent.holds(place)
  }

  view
}

fn shows(view: View, latitude: F64, longitude: F64, span: F64) -> Bool {
  is_at(view.center, latitude, longitude, 0.001) and view.span.is_near(span, 0.001)
}

test "a Pacific flight is framed in one piece, with its bulge and no skipped waypoint" {
  view = framed(pacific())
  expect shows(view, 41.597, -172.61, 119.025)
  skipped = waypoint("2027-06-21 08:25", -60.0, 0.0)
  expect framed(Route([tokyo, top_of_climb, skipped, california])) == view
}

test "the view of Dubai to San Francisco slides from the pole, and so does its mirror image" {
  north = each(1.0, -1.0)
  ends = [(north * 25.25, 55.36), (north * 37.62, -122.38)]
  expect shows(framed(through(ends)), north * 27.513, -33.51, 222.175)
  expect shows(framed(through(ends.reversed())), north * 27.513, -33.51, 222.175)
}

test "a parked aircraft and a short hop get a span of 5°" {
  expect shows(framed(through([(51.47, -0.45), (51.47, -0.45)])), 51.47, -0.45, 5.0)
  expect shows(framed(through([(0.0, 179.0), (0.0, -178.0)])), 0.0, -179.5, 5.0)
}

test "London to Johannesburg is framed by its height, or refused on a low screen" {
  route = through([(51.47, -0.45), (-26.14, 28.25)])
  expect shows(framed(route), 12.665, 13.9, 172.467)
  expect flight_view(route, 1920, each(200, 413)) fails :flight_too_tall

  // It takes more than 80% of this screen, but it fits.
  expect shows(framed(route, 1920, 414), 12.665, 13.9, 360.0)
}

test "a path that's exactly as tall as the screen is accepted" {
  for step in -890..520 {
    (south, east) = (F64(step) / 10.0, F64(step))
    expect framed(through([(south, east), (south + 37.5, east)]), 1920, 200).span == 360.0
    taller = through([(south, east), (south + 37.500_001, east)])
    expect flight_view(taller, 1920, 200) fails :flight_too_tall
  }
}

test "a path within 0.1° of a pole gets a span of 360°" {
  (north, east) = (each(1.0, -1.0), 37.0 * F64(each(0..10)))
  expect framed(through([(north * 80.0, east), (north * 89.89, east)])).span < 22.0
  expect framed(through([(north * 80.0, east), (north * 89.9, east)])).span == 360.0
  expect framed(through([(north * 90.0, east), (north * 90.0, 0.0)])).span == 360.0
  for turn in [179.5, 180.0] {
    over = through([(north * 70.0, east), (north * 70.0, east + turn)])
    expect framed(over).span == 360.0
    expect flight_view(over, 1920, 100) fails :flight_too_tall
  }
}

test "the band of longitudes follows the path, the long way around or all the way" {
  around = [(0.0, 0.0), (0.0, 140.0), (0.0, -100.0), (0.0, -20.0), (0.0, 100.0)]
  expect shows(framed(through(around[..3])), 0.0, 130.0, 325.0)
  expect shows(framed(through(around[..4])), 0.0, 170.0, 360.0)
  expect framed(through(around)).span == 360.0
  expect shows(framed(through([(0.0, 170.0), (0.0, -150.0), (0.0, 130.0)])), 0.0, 170.0, 100.0)
}

test "a screen of a bad size is refused for that" {
  route = through([(51.47, -0.45), (-26.14, 28.25)])
  side = each(0, -1, 16_385, Int.max_value())
  expect flight_view(route, side, 1) fails :bad_width(side)
  expect flight_view(route, 1920, side) fails :bad_height(side)
}

// Returns up to six legs anywhere on Earth, from short hops to half the world.
fn any_route(seed: u32) -> Route {
  var rng = random.new(seed), places = List<(F64, F64)>()
  var north = rng.float() * 180.0 - 90.0, east = rng.float() * 360.0
  reach = [3.0, 30.0, 120.0][rng.below(3)]
  for _ in 0..2 + rng.below(6) {
    places.push((north.to_radians().sin().asin().to_degrees(), east))  // It bounces off the poles.
    north += (rng.float() - 0.5) * reach
    east += (rng.float() - 0.5) * reach * 3.0
  }

  through(places)
}

// Returns the middle and the width of the narrowest band that holds some longitudes, which is what
// their widest gap leaves.
fn narrowest_band(longitudes: [F64]) -> (F64, F64) {
  sorted = longitudes.sorted_by(east => east)
  var west = sorted[0], across = sorted[sorted.size - 1] - sorted[0]
  for at in 1..sorted.size {
    rest = 360.0 - (sorted[at] - sorted[at - 1])
    if rest < across { (west, across) = (sorted[at], rest) }
  }

  (west + across / 2.0, across)
}

test "a flight has the model's view, or both find it too tall" (seed: u32) {
  set_time_limit(120s)
  route = any_route(seed)
  path = path_of(route, 1s)
  (middle, across) = narrowest_band(path.map(place => place.longitude))
  var south = 90.0, north = -90.0
  for place in path {
    (south, north) = (min(south, place.latitude), max(north, place.latitude))
  }

  // Right by a pole, the model's steps are too long to follow the path.
  is_followed = max(north, -south) < 89.8
  for (width, height) in [(1920, 1080), (1080, 1920), (1920, 200), (16_384, 16_384), (1, 1)] {
    if north - south > 360.0 / F64(width) * F64(height) {
      expect flight_view(route, width, height) fails :flight_too_tall
      continue
    }

    view = framed(route, width, height)
    if not is_followed { continue }

    pixel = max(across / (0.8 * F64(width)), (north - south) / (0.8 * F64(height)))
    span = (pixel * F64(width)).clamp(5.0, 360.0)
    wanted = View(width, height, (south + north) / 2.0, middle, span).center
    expect view.span.is_near(span, 0.01) and view.center.latitude.is_near(wanted.latitude, 0.01)
    if span < 360.0 { expect view.center.longitude.is_near(wanted.longitude, 0.01) }
  }
}

test "new arrival times never change a flight's view, or take the aircraft off it" (seed: u32) {
  var route = any_route(seed), rng = random.new(seed)
  view = framed(route)
  for _ in 0..6 {
    (now, arrival) = any_estimate(route, edit rng)
    route = route.with_arrival(now, arrival)
    expect framed(route) == view
  }
}

// The great circle of such a leg is the most spoiled by rounding.
test "the aircraft stays on the screen on a tiny leg, or one of nearly half the world" (
  latitude: Latitude,
  width: ScreenSide,
  seed: u32,
) {
  var rng = random.new(seed)
  (east, miss) = (rng.float() * 360.0, F64(10).powi(-rng.below(9)))
  (north, turn) = each((latitude, 0.0), (-latitude, 180.0))
  end = (
    (north + (rng.float() - 0.5) * miss).clamp(-90.0, 90.0),
    east + turn + (rng.float() - 0.5) * miss,
  )

  route = through([(latitude, east), end]) catch :opposite_side_of_earth(_) { return }

  // The lowest screen that's accepted has the least room to spare.
  heights = List.filled_by(width, at => at + 1)
  refused = heights.partition_point(height => {
    _ = flight_view(route, width, height) catch _ { return true }
    false
  })

  _ = framed(route, width, heights[refused])
}
