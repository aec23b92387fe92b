// A route's sunrises and sunsets, and the rules about their windows.

part of route

// They're what a new search would find, and all that it claims is true of them.
pub spec fn are_events_of(events: [SunEvent], route: Route) -> Bool {
  identical(events, search(route.pieces)[..]) and fit_flight(events, route.pieces)
}

// Returns the whole flight's sunrises and sunsets, each within a second after it happens.
pub fn sun_events(route: Route) -> List<SunEvent> {
  spec departs_in_sun = clearance_at(route.pieces[0], route.departure()) > 0.0
  spec arrives_in_sun = clearance_at(route.pieces[route.pieces.size - 1], route.arrival()) > 0.0

  claim are_events_of(result, route)
  claim alternates(result)
  claim every event in result { route.departure() < event.time <= route.arrival() }

  // A flight that leaves in the sun has a sunset first, and one that lands in it a sunrise last.
  claim if result.first() is some(first) { (first.kind == :sunset) == departs_in_sun }
  claim is_up_after(departs_in_sun, result) == arrives_in_sun

  route.known_events
}

// A passenger who looks out of the side that they're told finds the sun there. The margin is for
// rounding, when the sun is all but straight ahead or behind.
pub proof fn sun_is_on_the_reported_side(waypoints: [Waypoint], at: Size) {
  spec kept = plan.unskipped(waypoints)

  require at + 1 < kept.size

  spec from = waypoints[kept[at]]
  spec to = waypoints[kept[at + 1]]

  claim if Route.new(waypoints) returns flight and sun_events(flight) returns events {
    every event in events {
      if from.time < event.time <= to.time and event.window is some(window) {
        windows.is_on_side(window.side, from.up(), to.up(), sun.direction(event.time))
      }
    }
  }

  if Route.new(waypoints) returns flight and sun_events(flight) returns events {
    prove every event in events {
      if from.time < event.time <= to.time and event.window is some(window) {
        windows.is_on_side(window.side, from.up(), to.up(), sun.direction(event.time))
      }
    } by {
      prove is_seen(event, flight.pieces[at])
      windows.window_is_right(flight.pieces[at], event.time, from, to)
    }
  }
}

// The same holds after any number of new arrival times, which keep each piece between its
// waypoints.
pub proof fn sun_stays_on_the_reported_side(flight: Route, from: Waypoint, to: Waypoint) {
  claim every event in flight.known_events {
    every piece in flight.pieces {
      if piece.leg.is_between(from, to)
          and piece.start.moment < event.time <= piece.end.moment
          and event.window is some(window) {
        windows.is_on_side(window.side, from.up(), to.up(), sun.direction(event.time))
      }
    }
  } by {
    prove is_seen(event, piece)
    windows.window_is_right(piece, event.time, from, to)
  }
}

// A passenger is told no side just when the two waypoints are under 100 meters apart. That goes for
// every piece of the way between them, however short new arrival times have cut it.
pub proof fn only_a_parked_aircraft_has_no_window(flight: Route, from: Waypoint, to: Waypoint) {
  claim every event in flight.known_events {
    every piece in flight.pieces {
      if piece.leg.is_between(from, to) and piece.start.moment < event.time <= piece.end.moment {
        (event.window is none) == windows.are_under_100_meters_apart(from.up(), to.up())
      }
    }
  } by {
    prove is_seen(event, piece)
    windows.window_is_right(piece, event.time, from, to)
  }
}
