// Tries the window of an aircraft that hardly moves, as a caller would.

import flightmap { Route, Side, Window, sun_events }
import ../src/helpers { is_at, utc, waypoint }

fn at_the_gate(second_latitude: F64) -> Route {
  Route([
    waypoint("2027-06-21 08:00", 51.47, -0.45),
    waypoint("2027-06-21 22:00", second_latitude, -0.45),
  ])
}

fn sunset_window(route: Route) -> Window? {
  [event] = sun_events(route) else panic("there's just a sunset")
  expect event.kind == :sunset and (event.time - utc("2027-06-21 20:22") - 36s).abs() <= 2s
  event.window
}

test "two fixes that are under 100 meters apart give no window, though the aircraft moves" {
  expect sunset_window(at_the_gate(each(51.4700001, 51.4699999, 51.4708))) is none
  expect is_at(at_the_gate(51.4708).place_at(utc("2027-06-21 15:00")), 51.4704, -0.45)
}

test "nor do they give one if a new arrival makes the aircraft hurry" {
  hurried = at_the_gate(51.4708).with_arrival(utc("2027-06-21 20:22"), utc("2027-06-21 20:23"))
  expect sunset_window(hurried) is none
}

test "two that are farther apart give one, however little is left after a new arrival" {
  (latitude, side, degrees) = each((51.471, Side.left, 48.9), (51.469, Side.right, 131.1))
  plan = at_the_gate(latitude)
  delayed = plan.with_arrival(utc("2027-06-21 20:00"), utc("2027-06-21 23:00"))
  expect sunset_window(each(plan, delayed)) is some(window)
    and window.side == side
    and window.degrees_from_nose.is_near(degrees, 0.1)
}
