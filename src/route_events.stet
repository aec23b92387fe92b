// A route's sunrises and sunsets, and the rules about their windows.

part of route

// They're what a new search would find, and all that it claims is true of them.
pub spec fn are_events_of(events: [SunEvent], route: Route) -> Bool {
  identical(events, search(route.pieces)[..]) and are_events_along(events, route.pieces)
}

// Returns the whole flight's sunrises and sunsets, each within a second after it happens.
pub fn sun_events(route: Route) -> List<SunEvent> {
  claim are_events_of(result, route)

  route.known_events
}

// A passenger who looks out of the side that they're told finds the sun there. `Route.new` claims
// that each leg is between two of the plan's waypoints, and `with_arrival` that no leg changes.
pub proof fn sun_is_on_the_reported_side(flight: Route, from: Waypoint, to: Waypoint) {
  claim every event in flight.known_events {
    every piece in flight.pieces {
      if piece.leg.is_between(from, to)
          and piece.start.moment < event.time <= piece.end.moment
          and event.window is some(window) {
        windows.is_on_side(window.side, from.up(), to.up(), sun.direction(event.time))
      }
    }
  } by {
    prove is_seen(event, piece)
    windows.window_is_right(piece, event.time, from, to)
  }
}

// A passenger is told no side just when the two waypoints are under 100 meters apart. That goes for
// every piece of the way between them, however short new arrival times have cut it.
pub proof fn only_close_waypoints_have_no_window(flight: Route, from: Waypoint, to: Waypoint) {
  claim every event in flight.known_events {
    every piece in flight.pieces {
      if piece.leg.is_between(from, to) and piece.start.moment < event.time <= piece.end.moment {
        (event.window is none) == windows.are_under_100_meters_apart(from.up(), to.up())
      }
    }
  } by {
    prove is_seen(event, piece)

    // So the event has the window that `window_at` gives.
    windows.window_is_right(piece, event.time, from, to)
  }
}
