// A planned route. From each waypoint to the next, the aircraft follows the shortest great circle
// at a steady speed, and climbs or descends at a steady rate.

part arrivals, proofs/stretching, route_events

import ./events { SunEvent }
import ./globe { Place }
import ./instant { Instant }
import ./leg { Leg, leg_between }
import ./piece {
  Piece, Progress, is_flight, is_flown, one_piece_joins, part_way, pieces_are_in_order,
}
import ./plan { RouteError, Waypoint, longest_flight }
import ./search { are_events_along, is_seen, search }
import ./sun
import ./windows

// A map asks for the same sunrises and sunsets in every frame, so a route finds them when it's
// made.
pub type Route {
  internal readonly pieces: List<Piece>,
  internal readonly known_events: List<SunEvent>,
} where pieces.size > 0
  claim is_flight(@pieces)
  claim @pieces[@pieces.size - 1].end.moment - @pieces[0].start.moment <= 48h
  claim identical(@known_events, search(@pieces))
  claim are_events_along(@known_events, @pieces)

pub fn Route.new(waypoints: [Waypoint]) -> Route fails RouteError {
  spec kept = plan.unskipped(waypoints)

  claim if fails problem { plan.has_fault(waypoints, problem) }
  claim succeeds == plan.has_no_fault(waypoints)

  claim if succeeds {
    result.pieces.size == kept.size - 1 and every i, piece in result.pieces {
      piece.joins(waypoints[kept[i]], waypoints[kept[i + 1]])
    }
  }

  claim if succeeds {
    result.departure() == waypoints[0].time
      and result.arrival() == waypoints[waypoints.size - 1].time
  }

  plan.check_positions_and_times(waypoints)
  flown = plan.flown_indexes(waypoints)
  var pieces = List<Piece>()
  for at in 1..flown.size {
    // There's a piece for each pair of flown waypoints so far.
    invariant pieces.size == at - 1

    // Each joins its pair.
    invariant every i, piece in pieces { piece.joins(waypoints[flown[i]], waypoints[flown[i + 1]]) }

    // None of those pairs is opposite.
    invariant every i in 1..at {
      not plan.are_opposite(waypoints[flown[i - 1]], waypoints[flown[i]])
    }

    (from, to) = (waypoints[flown[at - 1]], waypoints[flown[at]])
    leg = leg_between(from, to, flown[at])
    pieces.push(Piece { leg, start: Instant(from.time), end: Instant(to.time) })
  }

  Route { pieces, known_events: search(pieces) }
}

// A plan gives the very same route as it would without its skipped waypoints, and so the same
// places, events and windows.
pub proof fn skipping_is_leaving_out(full: [Waypoint], shorter: [Waypoint]) {
  require identical(shorter, plan.unskipped(full).map(at => full[at]))

  // Both are accepted or neither is, unless the plan has a bad position or is out of order.
  claim if plan.are_in_order(full) and every point in full { plan.is_position(point) } {
    plan.has_no_fault(full) == plan.has_no_fault(shorter)
  }

  claim if Route.new(full) returns route and Route.new(shorter) returns other {
    identical(route, other)
  }

  if not plan.are_in_order(full) { return }
  plan.faults_are_kept(full, shorter)
  if Route.new(full) returns route and Route.new(shorter) returns other {
    prove every i in 0..route.pieces.size { identical(route.pieces[i], other.pieces[i]) } by {
      one_piece_joins(route.pieces[i], other.pieces[i], shorter[i], shorter[i + 1])
    }

    prove identical(route.pieces, other.pieces)
  }
}

pub fn Route.departure(self) -> Moment { @pieces[0].start.moment }

pub fn Route.arrival(self) -> Moment { @pieces[@pieces.size - 1].end.moment }

// Visits each leg once, however many pieces it's flown in.
internal fn Route.for_each_leg(self, visit: fn(Leg)) {
  for piece in @pieces {
    if piece.start_progress == 0.0 { visit(piece.leg) }
  }
}

// Returns where the aircraft should be, or none before its departure or after its arrival.
pub fn Route.place_at(self, time: Moment) -> Place? {
  claim (result is not none) == (@departure() <= time <= @arrival())

  claim every at, piece in @pieces {
    if is_flown(@pieces, at, time) and piece.up_at(time).place() returns place {
      identical(result, some(place))
    }
  }

  proof pieces_are_in_order(@pieces)
  if time < @departure() { return none }
  piece = try @pieces.get(@pieces.partition_point(each_piece => each_piece.end.moment < time))
  piece.up_at(time).place()
}
