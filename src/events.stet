// Finds the sunrises and sunsets that are seen from the cabin.
//
// Nothing here knows of calendar days or longitudes. It follows the flight in UTC, and reports each
// time that the sun changes from down to up or back, so the date line can't add or lose one.

part looks, proofs/steps

import ./globe { Place }
import ./horizon { clearance_at, first_gleam, horizon_dip }
import ./piece { Piece, are_joined, pieces_are_in_order }
import ./plan { Waypoint, unskipped }
import ./route { Route }
import ./sun
import ./windows { Window, are_under_100_meters_apart, is_on_side, window_at, window_is_right }

pub type SunEventKind = sunrise | sunset

pub data SunEvent {
  kind: SunEventKind,
  time: Moment,
  place: Place,
  window: Window?,  // This is none between waypoints that are under 100 meters apart.
}

// The sun never moves across the sky faster than this, in degrees a second.
const sun_speed = 362.0 / 86_400.0

// Sunrises and sunsets take turns, and each is later than the one before.
pub spec fn alternates(events: [SunEvent]) -> Bool {
  every i in 1..events.size {
    events[i].kind != events[i - 1].kind and events[i].time > events[i - 1].time
  }
}

// Whether the sun is up after these events, if it was as given before them.
spec fn is_up_after(was_up: Bool, events: [SunEvent]) -> Bool {
  if events.last() is some(event) { event.kind == :sunrise } else { was_up }
}

// The event has the kind, the place and the window of its own time, on the piece that's being
// flown. At a waypoint, that's the piece that ends there.
spec fn is_seen(event: SunEvent, piece: Piece) -> Bool {
  opaque

  if piece.start.moment < event.time <= piece.end.moment {
    is_look(piece, event.time)
      and (event.kind == :sunrise) == (clearance_at(piece, event.time) > 0.0)
      and (if piece.up_at(event.time).place() returns place { identical(event.place, place) })
      and identical(event.window, window_at(piece, event.time))
  }
}

// All that the search claims, in a form that a route can claim of the events that it keeps.
internal spec fn fit_flight(events: [SunEvent], pieces: [Piece]) -> Bool {
  require pieces.size > 0

  (first_piece, last_piece) = (pieces[0], pieces[pieces.size - 1])
  departs_in_sun = clearance_at(first_piece, first_piece.start.moment) > 0.0
  alternates(events)
    and (every event in events {
      first_piece.start.moment < event.time <= last_piece.end.moment
    })
    and (if events.first() is some(first) { (first.kind == :sunset) == departs_in_sun })
    and is_up_after(departs_in_sun, events)
      == (clearance_at(last_piece, last_piece.end.moment) > 0.0)
    and (every event in events {
      every piece in pieces { is_seen(event, piece) }
    })
    and (if is_smooth(pieces) { match_every_look(events, pieces) })
}

// They're what a new search would find, and all that it claims is true of them.
pub spec fn are_events_of(events: [SunEvent], route: Route) -> Bool {
  identical(events, search(route.pieces)[..]) and fit_flight(events, route.pieces)
}

// Returns the whole flight's sunrises and sunsets, each within a second after it happens.
pub fn sun_events(route: Route) -> List<SunEvent> {
  spec departs_in_sun = clearance_at(route.pieces[0], route.departure()) > 0.0
  spec arrives_in_sun = clearance_at(route.pieces[route.pieces.size - 1], route.arrival()) > 0.0

  claim are_events_of(result, route)
  claim alternates(result)
  claim every event in result { route.departure() < event.time <= route.arrival() }

  // A flight that leaves in the sun has a sunset first, and one that lands in it a sunrise last.
  claim if result.first() is some(first) { (first.kind == :sunset) == departs_in_sun }
  claim is_up_after(departs_in_sun, result) == arrives_in_sun

  route.known_events
}

// Follows the flight from its departure to its arrival.
internal fn search(pieces: [Piece]) -> List<SunEvent> {
  require pieces.size > 0
  proved require are_joined(pieces), pieces[pieces.size - 1].is_seen_to_end()

  spec departs_in_sun = clearance_at(pieces[0], pieces[0].start.moment) > 0.0

  claim terminates
  claim fit_flight(result, pieces)

  proof pieces_are_in_order(pieces)
  var events = List<SunEvent>(), time = pieces[0].start.moment

  // This carries over from piece to piece, so a sunrise right at a waypoint is reported only once.
  var clearance = clearance_at(pieces[0], time)
  for at, piece in pieces {
    invariant time == if at == 0 { pieces[0].start.moment } else { pieces[at - 1].end.moment }
    invariant identical(clearance, clearance_seen(pieces, max(at - 1, 0), time))
    invariant match_looks_before(events, pieces, time)  // No earlier piece has a missed event.
    invariant every event in events { pieces[0].start.moment < event.time <= time }
    invariant if events.first() is some(first) { (first.kind == :sunset) == departs_in_sun }

    while time < piece.end.moment {
      // The search only stops at looks, and has accounted for all the earlier ones.
      invariant is_look(piece, time) and match_looks_before(events, pieces, time)
      invariant identical(clearance, clearance_seen(pieces, at, time))
      invariant alternates(events)
      invariant is_up_after(departs_in_sun, events) == (clearance > 0.0)
      invariant every event in events {
        every other in pieces { is_seen(event, other) }
      }

      spec (before, from) = (events, time)
      proof stays_on_track(pieces, at, time)
      was_up = clearance > 0.0
      step = if is_look_stale(pieces, at, time) { 1s } else { safe_step(piece, time, clearance) }
      time = min(time + step, piece.end.moment)
      clearance = clearance_at(piece, time)
      is_up = clearance > 0.0
      if is_up != was_up {
        events.push(event_at(piece, time, if is_up { :sunrise } else { :sunset }))
      }

      proof step_matches_looks(before, events, pieces, at, from, time)
    }
  }

  proof no_looks_left(events, pieces)
  events
}

// The look at a piece's start may be from a little before the aircraft gets there. No speed is too
// fast, so that look says nothing about the sun on this piece.
fn is_look_stale(pieces: [Piece], at: Int, time: Moment) -> Bool {
  require 0 <= at < pieces.size

  at > 0 and time == pieces[at].start.moment and not pieces[at - 1].is_seen_to_end()
}

// Returns the sunrises and sunsets from the given time on.
pub fn upcoming(events: [SunEvent], now: Moment) -> List<SunEvent> {
  proved require alternates(events)

  claim alternates(result)
  claim result.size <= events.size and identical(result[..], events[events.size - result.size..])
  claim every event in events[..events.size - result.size] { event.time < now }
  claim every event in result { event.time >= now }
  claim identical(result, events.filter(event => event.time >= now))

  first = events.find_where(event => event.time >= now) else events.size
  copy events[first..]
}

// Returns a whole number of seconds in which the sun can't reach the horizon, or else one second.
// A fixed step would miss the brief glimpses of the sun that polar flights get.
//
// The turning Earth and the aircraft's travel may use up half of the clearance, and the horizon's
// dip the other half. The dip only changes one way in a piece, so its ends are enough to bound it.
fn safe_step(piece: Piece, time: Moment, clearance: F64) -> Duration {
  claim result >= 1s
  claim result % 1s == 0s or time + result >= piece.end.moment
  claim if result > 1s and is_on_track(piece, time, clearance) {
    is_steady(piece, time, min(time + result, piece.end.moment), clearance > 0.0)
  }

  allowance = clearance.abs() / 2.0
  speed = sun_speed + piece.ground_speed()
  dip = horizon_dip(piece.altitude_at(time))

  var seconds = (allowance / speed).to_int() else panic("the clearance is a finite angle")
  while seconds > 1 {
    later = min(time + seconds * 1s, piece.end.moment)
    if (horizon_dip(piece.altitude_at(later)) - dip).abs() <= allowance {
      proof if is_on_track(piece, time, clearance) {
        long_step_is_steady(piece, time, clearance, seconds)
      }

      return seconds * 1s
    }

    seconds /= 2
  }

  1s
}

fn event_at(piece: Piece, time: Moment, kind: SunEventKind) -> SunEvent {
  SunEvent { kind, time, place: piece.up_at(time).place(), window: window_at(piece, time) }
}

// A passenger who looks out of the side that they're told finds the sun there. The margin is for
// rounding, when the sun is all but straight ahead or behind.
pub proof fn sun_is_on_the_reported_side(waypoints: [Waypoint], at: Size) {
  spec kept = unskipped(waypoints)

  require at + 1 < kept.size

  spec from = waypoints[kept[at]]
  spec to = waypoints[kept[at + 1]]

  claim if Route.new(waypoints) returns flight and sun_events(flight) returns events {
    every event in events {
      if from.time < event.time <= to.time and event.window is some(window) {
        is_on_side(window.side, from.up(), to.up(), sun.direction(event.time))
      }
    }
  }

  if Route.new(waypoints) returns flight and sun_events(flight) returns events {
    prove every event in events {
      if from.time < event.time <= to.time and event.window is some(window) {
        is_on_side(window.side, from.up(), to.up(), sun.direction(event.time))
      }
    } by {
      prove is_seen(event, flight.pieces[at])
      window_is_right(flight.pieces[at], event.time, from, to)
    }
  }
}

// The same holds after any number of new arrival times, which keep each piece between its
// waypoints.
pub proof fn sun_stays_on_the_reported_side(flight: Route, from: Waypoint, to: Waypoint) {
  claim every event in flight.known_events {
    every piece in flight.pieces {
      if piece.leg.is_between(from, to)
          and piece.start.moment < event.time <= piece.end.moment
          and event.window is some(window) {
        is_on_side(window.side, from.up(), to.up(), sun.direction(event.time))
      }
    }
  } by {
    prove is_seen(event, piece)
    window_is_right(piece, event.time, from, to)
  }
}

// A passenger is told no side just when the two waypoints are under 100 meters apart. That goes for
// every piece of the way between them, however short new arrival times have cut it.
pub proof fn only_a_parked_aircraft_has_no_window(flight: Route, from: Waypoint, to: Waypoint) {
  claim every event in flight.known_events {
    every piece in flight.pieces {
      if piece.leg.is_between(from, to) and piece.start.moment < event.time <= piece.end.moment {
        (event.window is none) == are_under_100_meters_apart(from.up(), to.up())
      }
    }
  } by {
    prove is_seen(event, piece)
    window_is_right(piece, event.time, from, to)
  }
}
