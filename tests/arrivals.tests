// Gives routes new arrival times, as a caller would.

import flightmap { Place, Route, Side, SunEvent, SunEventKind, Waypoint, flight_view, sun_events }
import ../src/helpers { is_at, utc, waypoint }
import ../test/samples { pacific }

fn at(time: Str) -> Moment { utc("2027-06-21 {time}") }

fn passes(route: Route, time: Str, latitude: F64, longitude: F64) -> Bool {
  is_at(route.place_at(at(time)), latitude, longitude, 0.001)
}

fn happens(event: SunEvent, kind: SunEventKind, time: Moment) -> Bool {
  event.kind == kind and (event.time - time).abs() <= 2s
}

fn has_night(route: Route, from: Moment, to: Moment) -> Bool {
  sun_events(route) is [set, rise] and happens(set, :sunset, from) and happens(rise, :sunrise, to)
}

fn is_seen(event: SunEvent, side: Side, degrees: F64) -> Bool {
  window = event.window else return false
  window.side == side and window.degrees_from_nose.is_near(degrees, 0.1)
}

test "a delay stretches the rest of the flight, along the same path" {
  plan = pacific()
  route = plan.with_arrival(at("12:00"), at("18:00"))
  expect passes(route, "12:00", 46.989, 179.474)
  expect passes(route, "15:00", 46.277, -150.716) and passes(plan, "14:30", 46.277, -150.716)
  expect passes(route, "18:00", 38.6, -125.0)
  expect has_night(route, at("09:40") + 16s, at("14:12") + 15s)
  expect is_seen(sun_events(route)[1], :left, 49.0)

  view = flight_view(route, 1920, 1080)
  expect is_at(view.center, 41.597, -172.61, 0.001) and view.span.is_near(119.025, 0.001)
  expect plan == pacific()
}

test "an earlier arrival squeezes it" {
  route = pacific().with_arrival(at("12:00"), at("16:00"))
  expect passes(route, "14:00", 46.277, -150.716)
  expect route.place_at(at("16:01")) is none
  expect has_night(route, at("09:40") + 16s, at("13:52") + 10s)
  expect is_seen(sun_events(route)[1], :left, 52.6)
}

test "a second estimate starts from where the first has got to" {
  route = pacific().with_arrival(at("12:00"), at("18:00")).with_arrival(at("13:00"), at("17:00"))
  expect passes(route, "13:00", 47.622, -170.555) and passes(route, "15:00", 45.422, -146.001)
  expect has_night(route, at("09:40") + 16s, at("14:06") + 11s)
}

test "a delay in the climb slows the rest of the climb" {
  route = pacific().with_arrival(at("08:10"), at("18:46"))
  expect passes(route, "08:10", 35.7, 141.065) and passes(route, "08:28", 35.9, 143.0)
  expect has_night(route, at("09:44") + 46s, at("14:29") + 38s)
}

test "before the departure, the whole flight is stretched from there" {
  route = pacific().with_arrival(each(at("07:00"), at("08:00"), Moment.epoch()), at("18:48"))
  expect route.departure() == at("08:00") and passes(route, "08:30", 35.9, 143.0)
  expect has_night(route, at("09:45") + 15s, at("14:30") + 25s)
}

test "a delay right at a waypoint brings a sunset that the plan didn't have" {
  plan = Route([
    waypoint("2027-06-21 18:30", 51.47, -0.45),
    waypoint("2027-06-21 19:00", 50.2, 1.1, 7000.0),
    waypoint("2027-06-21 19:30", 49.01, 2.55),
  ])
  expect sun_events(plan) == []
  expect sun_events(plan.with_arrival(at("19:00"), at("20:15"))) is [event]
    and happens(event, :sunset, at("20:06") + 20s)
    and is_seen(event, :right, 167.9)
}

test "a new arrival is refused once the flight has landed, or if it's too early" {
  expect pacific().with_arrival(each(at("17:00"), at("17:30")), at("18:00")) fails :already_landed
  expect pacific().with_arrival(at("12:00"), each(at("12:00"), at("11:00"))) fails :too_early
  expect pacific().with_arrival(at("07:00"), each(at("08:00"), at("07:30"))) fails :too_early
  expect pacific().with_arrival(at("17:00") - 1us, at("18:00")).arrival() == at("18:00")
}

test "a flight that has landed is refused for that, even if the new arrival is also too long" {
  expect pacific().with_arrival(at("17:30"), utc("2027-06-24 08:00")) fails :already_landed
}

test "a mistaken arrival that has passed is mended with an earlier now" {
  mistaken = pacific().with_arrival(at("12:00"), at("12:02"))
  expect mistaken.with_arrival(at("12:03"), at("17:00")) fails :already_landed

  mended = mistaken.with_arrival(at("12:00"), at("17:00"))
  expect passes(mended, "12:03", 47.051, -179.935)
  expect has_night(mended, at("09:40") + 16s, at("14:03") + 16s)
}

test "an estimate with an earlier now is accepted, and may move the aircraft" {
  delayed = pacific().with_arrival(at("12:00"), at("18:00"))
  expect passes(delayed, "12:05", 47.075, -179.705)

  route = delayed.with_arrival(at("11:55"), at("17:00"))
  expect passes(route, "12:05", 47.107, -179.382)
  expect sun_events(route) is [_, rise] and happens(rise, :sunrise, at("14:03") + 3s)
}

test "a delay at the gate stretches the wait there, and doesn't move the departure" {
  plan = Route([
    waypoint("2027-06-21 08:00", 51.47, -0.45),
    waypoint("2027-06-21 09:00", 51.47, -0.45),
    waypoint("2027-06-21 10:00", 49.01, 2.55),
  ])
  route = plan.with_arrival(at("08:30"), at("13:00"))
  expect route.departure() == at("08:00")
  expect passes(route, "10:00", 51.47, -0.45) and passes(route, "11:30", 50.25, 1.089)
}

test "a new arrival may be 48 hours after the departure, and not a microsecond more" {
  (now, limit) = (each(at("07:00"), at("12:00")), at("08:00") + 48h)
  expect pacific().with_arrival(now, limit).arrival() == limit
  expect pacific().with_arrival(now, limit + each(1us, Duration.from_ms(1 << 60))) fails :too_long
}

// Its airports are opposite each other, so it would have no path without the waypoints in between.
test "a flight that's squeezed into microseconds keeps its path, and can be stretched back" {
  plan = Route([
    waypoint("2027-06-21 08:00", 10.0, 20.0),
    waypoint("2027-06-21 08:01", 10.1, 20.0),
    waypoint("2027-06-21 13:00", 60.0, 90.0),
    waypoint("2027-06-21 17:00", 0.0, 150.0),
    waypoint("2027-06-21 23:00", -10.0, -160.0),
  ])

  now = each(at("08:00"), at("10:00"), at("13:00"))
  squeezed = plan.with_arrival(now, now + each(1us, 2us, 7us, 1ms))
  expect squeezed.place_at(now) == plan.place_at(now)
  expect is_at(squeezed.place_at(squeezed.arrival()), -10.0, -160.0)
  expect flight_view(squeezed, 1920, 1080) == flight_view(plan, 1920, 1080)

  restored = squeezed.with_arrival(now, at("23:00"))
  expect passes(restored, "08:01", 10.1, 20.0) and passes(restored, "13:00", 60.0, 90.0)
  expect passes(restored, "17:00", 0.0, 150.0)
}

test "an aircraft that crawls the last fraction of a millimeter still has a window" {
  route = pacific().with_arrival(at("17:00") - 1us, at("17:00") + 12h)
  expect sun_events(route) is [_, _, dusk] and dusk.window?.side == Side.left
}

test "after an estimate each minute, the route still has every place that was shown" {
  var route = pacific(), shown = List<(Moment, Place)>()
  for minute in 0..500 {
    now = at("08:00") + minute * 60_000_007us
    shown.push((now, route.place_at(now) else panic("the flight hasn't landed")))
    route = route.with_arrival(now, at("16:30") + (minute * 7919 % 3600) * 1s)
  }

  for (time, place) in shown {
    expect is_at(route.place_at(time), place.latitude, place.longitude)
  }

  expect is_at(route.place_at(route.arrival()), 38.6, -125.0)
}

test "the same estimate, four times a second, changes neither the events nor the places" {
  first = pacific().with_arrival(at("08:30"), at("17:30"))
  expect has_night(first, at("09:41") + 25s, at("14:10") + 58s)

  var route = first, now = at("08:30")
  for _ in 0..20_000 {
    now += 250ms
    route = route.with_arrival(now, first.arrival())
    expect sun_events(route) == sun_events(first)
    for time in [now - 10m, now, now + 5h] { expect route.place_at(time) == first.place_at(time) }
  }

  expect route.with_arrival(at("17:30"), at("17:30")) fails :already_landed
}

test "a flight at either end of the clock takes a new arrival" {
  forever = Duration.from_ms(1 << 60)
  start = each(Moment.epoch() - forever, Moment.epoch() + forever - 48h)
  first = Waypoint { time: start, latitude: 0.0, longitude: 0.0, altitude: 0.0 }
  plan = Route([first, Waypoint { ..first, time: start + 16h, longitude: 40.0 }])
  expect is_at(plan.with_arrival(start + 8h, start + 48h).place_at(start + 28h), 0.0, 30.0)
}
