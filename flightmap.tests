import ./src/helpers { utc, waypoint }
import ./test/samples { noise }

test "the sun is over the Bay of Bengal on a May morning in Europe" {
  place = sun_place(utc("2027-05-01 06:00"))
  expect place.latitude.is_near(15.0, 0.1) and place.longitude.is_near(89.3, 0.1)
}

fn tokyo_to_san_francisco() -> Route {
  Route([
    waypoint("2027-01-07 06:00", 35.55, 139.78),
    waypoint("2027-01-07 06:25", 35.9, 143.0, 11_000.0),
    waypoint("2027-01-07 15:00", 38.6, -125.0, 11_000.0),
    waypoint("2027-01-07 15:30", 37.62, -122.38),
  ])
}

test "the map comes with the events that are still ahead" {
  (day, night, flight) = (noise(40, 20, 1), noise(40, 20, 2), tokyo_to_san_francisco())
  all = sun_events(flight)
  expect all.map(event => event.kind) == [:sunset, :sunrise]

  (now, passed) = each(
    (flight.departure() - 1h, 0),
    (all[0].time, 0),
    (all[0].time + 1s, 1),
    (flight.arrival() + 1h, 2),
  )

  shown = render(day, night, now, flight)
  expect shown.map == shade(day, night, now)
  expect shown.upcoming == all[passed..]
}

test "pictures of different sizes are refused" {
  flight = tokyo_to_san_francisco()
  expect render(noise(4, 2, 1), noise(2, 4, 2), flight.departure(), flight) fails :different_sizes
}

test "a kept frame gets the same map as a new one, or is left alone" {
  (day, night, time) = (noise(40, 20, 1), noise(40, 20, 2), utc("2027-01-07 06:00"))
  var frame = noise(40, 20, 3).pixels
  shade_into(edit frame, day, night, time)
  expect shade_into(edit frame[1..], day, night, time + 6h) fails :wrong_pixel_count(40, 20, 799)
  expect frame == shade(day, night, time).pixels
}

test "a view's map comes with the events that are still ahead, on the screen or not" {
  (day, night, flight) = (noise(40, 20, 1), noise(40, 20, 2), tokyo_to_san_francisco())
  (europe, all) = (View(30, 10, 50.0, 10.0, 40.0), sun_events(flight))
  expect all.all(event => europe.pixel_of(event.place) is none)

  (now, passed) = each((all[0].time, 0), (all[0].time + 1s, 1), (flight.arrival(), 2))
  shown = render_view(day, night, now, flight, europe)
  expect shown.map == shade_view(day, night, now, europe)
  expect shown.upcoming == all[passed..]
  expect render_view(day, noise(20, 40, 2), now, flight, europe) fails :different_sizes
}

test "a failure's message says what's wrong, and where" {
  expect "{RouteError.too_few_waypoints}"
    == "a route needs at least two waypoints with different times"
  expect "{RouteError.bad_position(3)}".starts_with("waypoint 3 is beyond a pole")
  expect "{RouteError.time_not_later(4)}".starts_with("waypoint 4 is earlier than")
  expect "{RouteError.opposite_side_of_earth(5)}".starts_with("waypoint 5 is exactly opposite")
  expect "{RouteError.too_long(6)}".starts_with("waypoint 6 is more than 48 hours after")
  expect "{ArrivalError.already_landed}" == "the flight has already landed"
  expect "{ArrivalError.too_early}".ends_with("later than both now and the departure")
  expect "{ArrivalError.too_long}".ends_with("more than 48 hours after the departure")
  expect "{PictureError.wrong_pixel_count(4, 2, 7)}" == "a picture of 4 by 2 can't have 7 pixels"
  expect "{PictureError.different_sizes}".ends_with("different sizes")
  expect "{PictureError.empty}".ends_with("pictures that have no pixels")
  expect "{ViewError.bad_width(0)}" == "a view has to be from 1 to 16384 pixels wide, not 0"
  expect "{ViewError.bad_height(-2)}" == "a view has to be from 1 to 16384 pixels tall, not -2"
  expect "{ViewError.bad_span}" == "a view's span has to be from 0.1° to 360°"
  expect "{ViewError.bad_center}".starts_with("the view's center is beyond a pole")
  expect "{ViewError.flight_too_tall}".starts_with("the flight's path is taller than the screen")
}
