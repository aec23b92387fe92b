// Finds the sunrises and sunsets that are seen from the cabin.
//
// Nothing here knows of calendar days or longitudes. It follows the flight in UTC, and reports each
// time that the sun changes from down to up or back, so the date line can't add or lose one.

part looks, proofs/steps

import ./events { SunEvent, alternates, event_at }
import ./horizon { clearance_at, first_gleam, horizon_dip }
import ./piece { Piece, are_joined, pieces_are_in_order }
import ./sun
import ./windows { window_at }

// The sun never moves across the sky faster than this, in degrees a second.
const sun_speed = 362.0 / 86_400.0

// Whether the sun is up after these events, if it was as given before them.
spec fn is_up_after(was_up: Bool, events: [SunEvent]) -> Bool {
  if events.last() is some(event) { event.kind == :sunrise } else { was_up }
}

// The event has the kind, the place and the window of its own time, on the piece that's being
// flown. At a waypoint, that's the piece that ends there.
internal spec fn is_seen(event: SunEvent, piece: Piece) -> Bool {
  opaque

  if piece.start.moment < event.time <= piece.end.moment {
    is_look(piece, event.time)
      and (event.kind == :sunrise) == (clearance_at(piece, event.time) > 0.0)
      and (if piece.up_at(event.time).place() returns place { identical(event.place, place) })
      and identical(event.window, window_at(piece, event.time))
  }
}

// All that the search claims, in a form that a route can claim of the events that it keeps. They
// alternate, within the flight. A flight that leaves in the sun has a sunset first, and one that
// lands in it a sunrise last. Each event is what's seen at its time, and none is missed.
internal spec fn are_events_along(events: [SunEvent], pieces: [Piece]) -> Bool {
  require pieces.size > 0

  (first_piece, last_piece) = (pieces[0], pieces[pieces.size - 1])
  departs_in_sun = clearance_at(first_piece, first_piece.start.moment) > 0.0
  alternates(events)
    and (every event in events {
      first_piece.start.moment < event.time <= last_piece.end.moment
    })
    and (if events.first() is some(first) { (first.kind == :sunset) == departs_in_sun })
    and is_up_after(departs_in_sun, events)
      == (clearance_at(last_piece, last_piece.end.moment) > 0.0)
    and (every event in events {
      every piece in pieces { is_seen(event, piece) }
    })
    and (if is_smooth(pieces) { match_every_look(events, pieces) })
}

// Follows the flight from its departure to its arrival.
internal fn search(pieces: [Piece]) -> List<SunEvent> {
  require pieces.size > 0
  proved require are_joined(pieces), pieces[pieces.size - 1].is_seen_to_end()

  spec departs_in_sun = clearance_at(pieces[0], pieces[0].start.moment) > 0.0

  claim terminates
  claim are_events_along(result, pieces)

  proof pieces_are_in_order(pieces)
  var events = List<SunEvent>(), time = pieces[0].start.moment

  // This carries over from piece to piece, so a sunrise right at a waypoint is reported only once.
  var clearance = clearance_at(pieces[0], time)
  for at, piece in pieces {
    invariant time == if at == 0 { pieces[0].start.moment } else { pieces[at - 1].end.moment }
    invariant identical(clearance, clearance_seen(pieces, max(at - 1, 0), time))
    invariant match_looks_before(events, pieces, time)  // No earlier piece has a missed event.
    invariant every event in events { pieces[0].start.moment < event.time <= time }
    invariant if events.first() is some(first) { (first.kind == :sunset) == departs_in_sun }

    while time < piece.end.moment {
      // The search only stops at looks, and has accounted for all the earlier ones.
      invariant is_look(piece, time) and match_looks_before(events, pieces, time)
      invariant identical(clearance, clearance_seen(pieces, at, time))
      invariant alternates(events)
      invariant is_up_after(departs_in_sun, events) == (clearance > 0.0)
      invariant every event in events {
        every other in pieces { is_seen(event, other) }
      }

      spec (before, from) = (events, time)
      proof stays_on_track(pieces, at, time)
      was_up = clearance > 0.0
      step = if is_look_stale(pieces, at, time) { 1s } else { safe_step(piece, time, clearance) }
      time = min(time + step, piece.end.moment)
      clearance = clearance_at(piece, time)
      is_up = clearance > 0.0
      if is_up != was_up {
        events.push(event_at(piece, time, if is_up { :sunrise } else { :sunset }))
      }

      proof step_matches_looks(before, events, pieces, at, from, time)
    }
  }

  proof no_looks_left(events, pieces)
  events
}

// The look at a piece's start may be from a little before the aircraft gets there. No speed is too
// fast, so that look says nothing about the sun on this piece.
fn is_look_stale(pieces: [Piece], at: Int, time: Moment) -> Bool {
  require 0 <= at < pieces.size

  at > 0 and time == pieces[at].start.moment and not pieces[at - 1].is_seen_to_end()
}

// Returns a whole number of seconds in which the sun can't reach the horizon, or else one second.
// A fixed step would miss the brief glimpses of the sun that polar flights get.
//
// The turning Earth and the aircraft's travel may use up half of the clearance, and the horizon's
// dip the other half. The dip only changes one way in a piece, so its ends are enough to bound it.
fn safe_step(piece: Piece, time: Moment, clearance: F64) -> Duration {
  claim result >= 1s
  claim result % 1s == 0s or time + result >= piece.end.moment
  claim if result > 1s and is_on_track(piece, time, clearance) {
    is_steady(piece, time, min(time + result, piece.end.moment), clearance > 0.0)
  }

  allowance = clearance.abs() / 2.0
  speed = sun_speed + piece.ground_speed()
  dip = horizon_dip(piece.altitude_at(time))

  var seconds = (allowance / speed).to_int() else panic("the clearance is a finite angle")
  while seconds > 1 {
    later = min(time + seconds * 1s, piece.end.moment)
    if (horizon_dip(piece.altitude_at(later)) - dip).abs() <= allowance {
      proof if is_on_track(piece, time, clearance) {
        long_step_is_steady(piece, time, clearance, seconds)
      }

      return seconds * 1s
    }

    seconds /= 2
  }

  1s
}
