// Compares generated flights with a slow model, which looks out of the window every second. It
// shares only the sun's position with the package, and uses a navigator's formulas for the rest.

import flightmap { Place, Route, SunEvent, SunEventKind, Waypoint }
import random
import ../src/helpers { WildPoint, any_estimate, wild_waypoints }

// Returns up to four legs anywhere on Earth, in any season, from a crawl to faster than the sun.
fn any_flight(seed: u32) -> List<Waypoint> {
  var rng = random.new(seed)
  var point = Waypoint {
    time: Moment.from_seconds(1_800_000_000 + rng.below(366 * 86_400)),
    latitude: rng.float() * 180.0 - 90.0,
    longitude: rng.float() * 360.0 - 180.0,
    altitude: 0.0,
  }

  var waypoints: List<Waypoint> = [point]
  for _ in 0..=rng.below(4) {
    reach = [1.0, 30.0, 120.0][rng.below(3)]
    latitude = point.latitude + (rng.float() - 0.5) * reach
    point = Waypoint {
      time: point.time + (1 + rng.below([60, 20_000, 30_000][rng.below(3)])) * 1s,
      latitude: if latitude.abs() <= 90.0 {
        latitude
      } else {
        F64(180).copysign(latitude) - latitude
      },
      longitude: point.longitude + (rng.float() - 0.5) * 2.0 * reach,
      altitude: rng.float() * 14_000.0 - 1000.0,
    }

    waypoints.push(point)
  }

  waypoints
}

// Angles are in radians.
data Spot { north: F64, east: F64 }

fn spot(latitude: F64, longitude: F64) -> Spot {
  Spot { north: latitude.to_radians(), east: longitude.to_radians() }
}

fn sun_spot(time: Moment) -> Spot {
  Place { latitude, longitude } = flightmap.sun_place(time)
  spot(latitude, longitude)
}

fn distance(a: Spot, b: Spot) -> F64 {
  across = a.north.cos() * b.north.cos() * ((b.east - a.east) / 2.0).sin().powi(2)
  2.0 * (((b.north - a.north) / 2.0).sin().powi(2) + across).sqrt().asin()
}

// Clockwise from north.
fn bearing(a: Spot, b: Spot) -> F64 {
  turn = b.east - a.east
  northward = a.north.cos() * b.north.sin() - a.north.sin() * b.north.cos() * turn.cos()
  (turn.sin() * b.north.cos()).atan2(northward)
}

fn travel(from: Spot, course: F64, arc: F64) -> Spot {
  north = (from.north.sin() * arc.cos() + from.north.cos() * arc.sin() * course.cos()).asin()
  eastward = course.sin() * arc.sin() * from.north.cos()
  Spot { north, east: from.east + eastward.atan2(arc.cos() - from.north.sin() * north.sin()) }
}

data Look { time: Moment, here: Spot, is_sun_up: Bool, is_parked: Bool, degrees_right_of_nose: F64 }

fn look_out(from: Waypoint, to: Waypoint, time: Moment) -> Look {
  (start, end) = (spot(from.latitude, from.longitude), spot(to.latitude, to.longitude))
  part = (time - from.time).float_seconds() / (to.time - from.time).float_seconds()
  (course, arc) = (bearing(start, end), distance(start, end) * part)
  here = travel(start, course, arc)
  heading = bearing(here, travel(start, course, arc + 0.1))

  altitude = max(0.0, from.altitude + (to.altitude - from.altitude) * part)
  dip = (altitude * (altitude + 2.0 * 6_371_000.0)).sqrt().atan2(6_371_000.0)
  sun = sun_spot(time)
  Look {
    time,
    here,
    is_sun_up: (distance(here, sun) - dip).to_degrees() < 90.833,
    is_parked: distance(start, end) * 6_371_000.0 < 100.0,
    degrees_right_of_nose: ((bearing(here, sun) - heading).to_degrees() + 180.0).floor_mod(360.0)
      - 180.0,
  }
}

// Returns the first look after each time that the sun appears or disappears. There's a look at each
// waypoint too, and the seconds count from there.
fn changes(waypoints: [Waypoint]) -> List<Look> {
  var seen = List<Look>(), last = look_out(waypoints[0], waypoints[1], waypoints[0].time)
  for at in 1..waypoints.size {
    while last.time < waypoints[at].time {
      look = look_out(waypoints[at - 1], waypoints[at], min(last.time + 1s, waypoints[at].time))
      if look.is_sun_up != last.is_sun_up { seen.push(look) }
      last = look
    }
  }

  seen
}

fn expect_to_match_the_model(waypoints: [Waypoint]) {
  events = flightmap.sun_events(Route(waypoints))
  looks = changes(waypoints)
  expect events.map(event => event.time) == looks.map(look => look.time)
  for at, event in events {
    look = looks[at]
    expect (event.kind == SunEventKind.sunrise) == look.is_sun_up
    expect distance(spot(event.place.latitude, event.place.longitude), look.here) < 1e-6
    expect_the_same_window(event, look)
  }
}

fn expect_the_same_window(event: SunEvent, look: Look) {
  expect (event.window is none) == look.is_parked
  window = event.window else return
  expect (window.side is :right) == (look.degrees_right_of_nose > 0.0)
  expect window.degrees_from_nose.is_near(look.degrees_right_of_nose.abs(), 0.001)
}

test "a flight has the model's sunrises, sunsets and windows" (seed: u32) {
  set_time_limit(120s)
  expect_to_match_the_model(any_flight(seed))
}

test "so does a flight whose times aren't whole seconds" (seed: u32) {
  set_time_limit(120s)
  var waypoints = any_flight(seed), rng = random.new(seed)
  for edit point in waypoints { point.time += rng.below(1_000_000) * 1us }
  expect_to_match_the_model(waypoints)
}

test "so does a flight of 48 hours, or just under" (seed: u32) {
  set_time_limit(300s)
  var waypoints = any_flight(seed), rng = random.new(seed)
  first_late = 1 + rng.below(waypoints.size - 1)
  length = if rng.below(2) == 0 { 48h } else { 48h - rng.below(1_000_000) * 1us }
  delay = length - (waypoints[waypoints.size - 1].time - waypoints[0].time)
  for edit point in waypoints[first_late..] { point.time += delay }
  expect_to_match_the_model(waypoints)
}

test "so does a flight whose legs are under or over 100 meters, whatever they climb" (seed: u32) {
  set_time_limit(120s)
  var waypoints = any_flight(seed), rng = random.new(seed)
  for at in 1..waypoints.size {
    meters = [0.0, rng.float(), 99.99, 100.01, rng.float() * 200.0][rng.below(5)]
    last = spot(waypoints[at - 1].latitude, waypoints[at - 1].longitude)
    next = travel(last, (rng.float() * 360.0).to_radians(), meters / 6_371_000.0)
    waypoints[at].latitude = next.north.to_degrees()
    waypoints[at].longitude = next.east.to_degrees()
  }

  expect_to_match_the_model(waypoints)
}

test "so does a flight whose legs are shorter than a second" {
  degrees = each(0.0007, 0.001)  // That's 78 or 111 meters.
  waypoints = List.filled_by(2000, at => Waypoint {
    time: Moment.from_seconds(1_805_522_400) + at * 300ms,  // From 06:00 on 20 March 2027.
    latitude: degrees * F64(at),
    longitude: 0.0,
    altitude: 0.0,
  })

  expect flightmap.sun_events(Route(waypoints)).size == 1
  expect_to_match_the_model(waypoints)
}

test "so does a flight that weaves along the edge of the polar night, over the date line" {
  waypoints = List.filled_by(13, at => Waypoint {
    time: Moment.from_seconds(1_797_800_000) + at * 30m,
    latitude: if at % 2 == 0 { 69.5 } else { 72.0 },
    longitude: 230.0 - 7.5 * F64(at),
    altitude: 11_000.0,
  })

  expect flightmap.sun_events(Route(waypoints)).size == 12
  expect_to_match_the_model(waypoints)
}

// Adds waypoints that have to be skipped, anywhere on Earth: after each of the flight's own, and
// before its last.
fn with_repeated_times(waypoints: [Waypoint], seed: u32) -> List<Waypoint> {
  var rng = random.new(seed), plan = List<Waypoint>()
  for at, point in waypoints {
    extras = List.filled_by(rng.below(4), _ => Waypoint {
      time: point.time,
      latitude: rng.float() * 180.0 - 90.0,
      longitude: rng.float() * 360.0,
      altitude: rng.float() * 14_000.0,
    })

    plan += if at == waypoints.size - 1 { extras + [point] } else { [point] + extras }
  }

  plan
}

test "a plan with repeated times answers as if its skipped waypoints were left out" (seed: u32) {
  waypoints = any_flight(seed)
  (route, padded) = (Route(waypoints), Route(with_repeated_times(waypoints, seed)))
  expect flightmap.sun_events(padded) == flightmap.sun_events(route)
  for point in waypoints {
    for offset in [-10m, -1us, 0s, 1us, 10m] {
      expect padded.place_at(point.time + offset) == route.place_at(point.time + offset)
    }
  }
}

test "the aircraft is where the model puts it, all along every leg" (seed: u32) {
  waypoints = any_flight(seed)
  route = Route(waypoints)
  for at in 1..waypoints.size {
    (from, to) = (waypoints[at - 1], waypoints[at])
    for step in 0..=7 {
      time = from.time + (to.time - from.time) * step / 7
      place = route.place_at(time) else panic("the time is during the flight")
      expect distance(spot(place.latitude, place.longitude), look_out(from, to, time).here) < 1e-6
    }
  }
}

test "any waypoints are refused, or give events that alternate" (points: List<WildPoint>) {
  route = Route(wild_waypoints(Moment.epoch(), points)) catch _ { return }
  events = flightmap.sun_events(route)
  for at in 1..events.size {
    expect events[at].kind != events[at - 1].kind and events[at].time > events[at - 1].time
  }
}

data Estimate { now: Moment, old_arrival: Moment, new_arrival: Moment }

// Undoes the estimates, latest first, to find when the plan would have been where the aircraft is.
fn planned_time(departure: Moment, estimates: [Estimate], time: Moment) -> Moment {
  var seconds = (time - departure).float_seconds()
  for estimate in reverse estimates {
    from = max(estimate.now, departure)
    flown = (from - departure).float_seconds()
    share = (seconds - flown) / (estimate.new_arrival - from).float_seconds()
    if share > 0.0 {
      seconds = flown + share * (estimate.old_arrival - from).float_seconds()
    }
  }

  departure + (Duration.from_float_seconds(seconds) else panic("the time is finite"))
}

fn look_out_after(estimates: [Estimate], plan: [Waypoint], time: Moment) -> Look {
  due = planned_time(plan[0].time, estimates, time)
  at = plan[1..].find_where(point => point.time >= due) else panic("the time is during the flight")
  from = Waypoint { ..plan[at], time: plan[at].time + (time - due) }
  look_out(from, Waypoint { ..plan[at + 1], time: plan[at + 1].time + (time - due) }, time)
}

fn spot_at(route: Route, time: Moment) -> Spot {
  place = route.place_at(time) else panic("the time is during the flight")
  spot(place.latitude, place.longitude)
}

test "a flight with new arrival times has the model's places, events and windows" (seed: u32) {
  set_time_limit(300s)
  plan = any_flight(seed)
  var route = Route(plan), estimates = List<Estimate>(), rng = random.new(seed)
  for _ in 0..=rng.below(4) {
    now = route.arrival() - (route.arrival() - route.departure()) * (1 + rng.below(110)) / 100
    from = max(now, route.departure())
    arrival = from + (route.arrival() - from) * (10 + rng.below(190)) / 100
    if arrival - route.departure() > 48h {
      expect route.with_arrival(now, arrival) fails :too_long
      continue
    }

    estimates.push(Estimate { now, old_arrival: route.arrival(), new_arrival: arrival })
    route = route.with_arrival(now, arrival)
  }

  events = flightmap.sun_events(route)
  for event in events {
    look = look_out_after(estimates, plan, event.time)
    expect (event.kind == SunEventKind.sunrise) == look.is_sun_up
    expect_the_same_window(event, look)
  }

  // An event may be up to a second late, so the reports can't be wrong one way for two looks in a
  // row.
  departs_in_sun = look_out_after(estimates, plan, route.departure()).is_sun_up
  var last_mistake: Bool? = none
  for second in 0..=(route.arrival() - route.departure()) / 1s {
    look = look_out_after(estimates, plan, route.departure() + second * 1s)
    expect distance(spot_at(route, look.time), look.here) < 2e-6

    is_reported_up = departs_in_sun == (events.count(event => event.time <= look.time) % 2 == 0)
    mistake = if is_reported_up == look.is_sun_up { none } else { some(is_reported_up) }
    expect mistake is none or mistake != last_mistake
    last_mistake = mistake
  }
}

test "hundreds of wild estimates never move the past or the airport by a millimeter" (seed: u32) {
  set_time_limit(120s)
  millimeter = 0.001 / 6_371_000.0
  plan = Route(any_flight(seed))
  var route = plan, rng = random.new(seed)
  for _ in 0..200 {
    (now, arrival) = any_estimate(route, edit rng)
    next = route.with_arrival(now, arrival)
    expect next.departure() == plan.departure() and next.arrival() == arrival
    expect next.place_at(arrival) == plan.place_at(plan.arrival())

    flown = max(now - plan.departure(), 0s)
    for elapsed in [0s, rng.below(flown.micros() + 1) * 1us, max(flown - 1us, 0s), flown] {
      time = plan.departure() + elapsed
      expect distance(spot_at(next, time), spot_at(route, time)) < millimeter
    }

    (before, after) = (flightmap.sun_events(route), flightmap.sun_events(next))
    passed = before.count(event => event.time < now)
    expect after.count(event => event.time < now) == passed
    for at in 0..passed {
      expect (after[at].kind, after[at].time) == (before[at].kind, before[at].time)
    }

    route = next
  }
}
