import random
import ./events { SunEventKind }
import ./helpers { WildPoint, any_estimate, utc, waypoint, wild_waypoints }
import ./instant { Instant }
import ./plan { Waypoint }
import ./route { Route, sun_events }
import ./windows { Side }

fn kinds(events: [SunEvent]) -> List<SunEventKind> { events.map(event => event.kind) }

fn SunEvent.is_near(self, time: Str) -> Bool { (@time - utc(time)).abs() <= 1m }

fn standing(latitude: F64, longitude: F64, from: Str, to: Str, altitude: F64 = 0.0) -> Route {
  Route([
    waypoint(from, latitude, longitude, altitude),
    waypoint(to, latitude, longitude, altitude),
  ])
}

fn two_days_at(latitude: F64, longitude: F64, from: Moment) -> Route {
  first = Waypoint { time: from, latitude, longitude, altitude: 0.0 }
  Route([first, Waypoint { ..first, time: from + 48h }])
}

test "on the ground in London, the times are the almanac's, and there's no window" {
  (day, rise, set) = each(("2024-06-21", "03:43", "20:21"), ("2024-12-21", "08:04", "15:53"))
  events = sun_events(standing(51.507, -0.128, "{day} 00:00", "{day} 23:59"))
  expect kinds(events) == [:sunrise, :sunset]
  expect events[0].is_near("{day} {rise}") and events[1].is_near("{day} {set}")
  expect events.all(event => event.window is none)
}

// The horizon dips 3.36° at 11 km, and on the equator the sun climbs a degree in four minutes.
test "the sun rises earlier at cruising altitude, and no later below sea level" {
  [ground] =
    sun_events(standing(0.0, 0.0, "2027-03-20 03:00", "2027-03-20 09:00")) else panic("no sunrise")
  high = sun_events(standing(0.0, 0.0, "2027-03-20 03:00", "2027-03-20 09:00", 11_000.0))
  low = sun_events(standing(0.0, 0.0, "2027-03-20 03:00", "2027-03-20 09:00", -400.0))
  expect (ground.time - high[0].time - 807s).abs() <= 3s
  expect low == [ground]
}

test "a sunrise in the east is on the right going north, and on the left going south" {
  (latitude, side) = each((20.0, Side.right), (-20.0, Side.left))
  route = Route([
    waypoint("2027-03-20 04:00", -latitude, 0.0),
    waypoint("2027-03-20 09:00", latitude, 0.0),
  ])
  events = sun_events(route)
  expect kinds(events) == [:sunrise]
  expect events[0].window is some(window)
    and window.side == side
    and window.degrees_from_nose.is_near(90.0, 1.0)
}

test "flying east across the date line in June, the sun sets behind and rises ahead, on the left" {
  route =
    Route([waypoint("2027-06-21 06:00", 0.0, 150.0), waypoint("2027-06-21 18:00", 0.0, -130.0)])
  events = sun_events(route)
  expect kinds(events) == [:sunset, :sunrise]
  expect events[0].place.longitude > 0.0 and events[1].place.longitude < 0.0
  expect events.all(event => event.window?.side == Side.left)
  expect events.map(event => event.window?.degrees_from_nose.round()) == [157.0, 23.0]
}

test "an aircraft that outruns the sun sees it rise in the west" {
  route =
    Route([waypoint("2027-03-20 19:00", 51.5, -0.5), waypoint("2027-03-20 22:00", 40.6, -73.8)])
  events = sun_events(route)
  expect kinds(events) == [:sunrise]
  expect events[0].window is some(window) and window.degrees_from_nose < 30.0
}

test "the midnight sun and the polar night have no events" {
  month = each("06", "12")
  for day in 0..28 {
    expect sun_events(two_days_at(78.2, 15.6, utc("2027-{month}-01 00:00") + day * 24h)) == []
  }
}

test "a glimpse of the sun that lasts only minutes is found" {
  events = sun_events(standing(67.394, 0.0, "2026-12-21 00:00", "2026-12-22 00:00"))
  expect kinds(events) == [:sunrise, :sunset]
  expect events[1].time - events[0].time < 10m
}

test "a climb brings back a sun that has just set" {
  route = Route([
    waypoint("2027-03-20 18:00", 0.0, 0.0),
    waypoint("2027-03-20 18:12", 0.0, 0.0),
    waypoint("2027-03-20 19:12", 0.0, 0.0, 30_000.0),
  ])

  expect kinds(sun_events(route)) == [:sunset, :sunrise, :sunset]
}

test "a sunrise at a waypoint is reported once" {
  (first, last) = (waypoint("2027-03-20 04:00", 0.0, 0.0), waypoint("2027-03-20 09:00", 0.0, 0.0))
  events = sun_events(Route([first, last]))
  middle = Waypoint { ..first, time: events[0].time + each(-1s, 0s, 1s) }
  expect sun_events(Route([first, middle, last])) == events
}

test "a sunrise right at a turn has the window of the leg that ends there" {
  (first, last) =
    (waypoint("2027-03-20 04:00", -20.0, 0.0), waypoint("2027-03-20 09:00", 20.0, 0.0))
  northward = Route([first, last])
  rise = sun_events(northward)[0].time

  // The aircraft turns back south, which takes the east from its right to its left.
  (time, side) = each((rise + 1s, Side.right), (rise, Side.right), (rise - 1s, Side.left))
  place = northward.place_at(time) else panic("the turn is during the flight")
  turn = Waypoint { ..first, time, latitude: place.latitude }
  events = sun_events(Route([first, turn, Waypoint { ..last, latitude: -20.0 }]))
  expect events.map(event => (event.time, event.window?.side)) == [(rise, side)]
}

// The first leg goes from midnight to just before dawn. A step that's safe at midnight would go
// hours past the sunrise.
test "a sunrise is found on time after a leg that takes under a microsecond" {
  dash = Route([waypoint("2027-03-20 06:00", 0.0, -90.0), waypoint("2027-03-20 07:00", 0.0, 0.0)])
  parked = standing(0.0, 0.0, "2027-03-20 06:00", "2027-03-20 12:00")
  turn = Instant.after(dash.departure(), each(0, 999_999))
  pieces = [Piece { ..dash.pieces[0], end: turn }, Piece { ..parked.pieces[0], start: turn }]

  expect kinds(search(pieces)) == [:sunrise]
  expect search(pieces) == sun_events(parked)
}

test "a flight at either end of the clock has its events" {
  start = each(
    Moment.epoch() - Duration.from_ms(1 << 60),
    Moment.epoch() + Duration.from_ms(1 << 60) - 48h,
  )
  expect sun_events(two_days_at(0.0, 0.0, start)).size == 4
}

test "a year on the date line has one sunrise and one sunset a day" {
  longitude = each(180.0, -180.0)
  for day in 0..364 {
    route = two_days_at(-17.0, longitude, utc("2027-01-01 12:00") + day * 24h)
    expect kinds(sun_events(route)) == [:sunrise, :sunset, :sunrise, :sunset]
  }
}

test "a route keeps the events that a new search finds" {
  route = standing(0.0, 0.0, "2027-03-20 00:00", "2027-03-22 00:00")
  expect kinds(sun_events(route)) == [:sunrise, :sunset, :sunrise, :sunset]
  expect sun_events(route) == search(route.pieces)
}

fn expect_to_be_smooth(pieces: [Piece], seed: u32) {
  var rng = random.new(seed)
  for at, piece in pieces {
    if at > 0 and pieces[at - 1].is_seen_to_end() { expect meet_smoothly(pieces[at - 1], piece) }
    if piece.start.moment == piece.end.moment { continue }

    length = (piece.end.moment - piece.start.moment).micros()
    for _ in 0..100 {
      // These range from the whole piece down to nothing.
      gaps = List.filled_by(3, _ => (rng.below(length + 1) >> rng.below(30)) * 1us)
      first = if rng.below(2) == 0 {
        piece.start.moment + gaps[0]
      } else {
        piece.end.moment - gaps[0]
      }

      middle = min(first + gaps[1], piece.end.moment)
      times = ThreeTimes { first, middle, last: min(middle + gaps[2], piece.end.moment) }
      expect times.are_in(piece) and moves_smoothly(piece, times)
    }
  }
}

fn expect_to_stay_smooth(plan: Route, seed: u32) {
  expect_to_be_smooth(plan.pieces, seed)
  var flight = plan, rng = random.new(seed)
  for _ in 0..4 {
    (now, arrival) = any_estimate(flight, edit rng)
    flight = flight.with_arrival(now, arrival)
    expect_to_be_smooth(flight.pieces, seed)
  }
}

test "any route is as smooth as the proof of the search supposes" (
  start: Moment,
  points: List<WildPoint>,
  seed: u32,
) {
  finite = points.filter(((_, _, east, altitude)) => east.is_finite() and altitude.is_finite())
  flight = Route(wild_waypoints(start, finite)) catch _ { return }
  expect_to_stay_smooth(flight, seed)
}

test "so is a real flight, and one that goes almost nowhere or almost halfway around" (seed: u32) {
  var rng = random.new(seed)
  (latitude, longitude) = (rng.float() * 170.0 - 85.0, rng.float() * 360.0)
  (north, east) = each(
    (rng.float() * 180.0 - 90.0, rng.float() * 360.0),
    (latitude + 5e-8, longitude),
    (latitude + 7e-8, longitude),
    (7e-8 - latitude, longitude + 180.0),
  )

  start = utc("2027-01-01 00:00") + rng.below(366 * 86_400) * 1s
  home = Waypoint { time: start, latitude, longitude, altitude: -100.0 }
  away = Waypoint { time: start + 9h, latitude: north, longitude: east, altitude: 11_000.0 }
  expect_to_stay_smooth(Route([home, away, Waypoint { ..home, time: start + 20h }]), seed)
}
