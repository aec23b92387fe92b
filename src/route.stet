// A planned route. From each waypoint to the next, the aircraft follows the shortest great circle
// at a steady speed, and climbs or descends at a steady rate.

part arrivals, proofs/stretching

import ./events { SunEvent }
import ./globe { Place, Vector }
import ./instant { Instant }
import ./plan { RouteError, Waypoint, longest_flight }

// Waypoints that are this close, in radians, are the same place. It's about 6 mm.
const same_place = 1e-9

// How far the aircraft is along a leg.
type Progress = F64 where 0.0 <= it <= 1.0

// The whole way from one waypoint to the next, whenever it's flown.
internal data Leg {
  origin: Vector,
  arc: F64,  // The distance, in radians.
  // The unit vector along the left wing, which is the same all along a great circle. It's none if
  // the aircraft stands still.
  left: Vector?,
  origin_altitude: F64,
  destination_altitude: F64,
}

// A part of a leg that's flown at one speed. As planned, each leg is one piece, and a new arrival
// cuts the piece that's under way in two. Both keep the whole leg, so a cut can't move the path.
internal data Piece {
  leg: Leg,
  start: Instant,
  end: Instant,
  start_progress: Progress = 0.0,
  end_progress: Progress = 1.0,
} where start <= end

// A map asks for the same sunrises and sunsets in every frame, so a route finds them when it's
// made.
pub type Route {
  internal readonly pieces: List<Piece>,
  internal readonly known_events: List<SunEvent>,
} where pieces.size > 0
  claim is_flight(@pieces)
  claim @pieces[@pieces.size - 1].end.moment - @pieces[0].start.moment <= 48h
  claim identical(@known_events, events.search(@pieces))
  claim events.fit_flight(@known_events, @pieces)

// The pieces go from an exact departure to an exact arrival, with no gaps.
spec fn is_flight(pieces: [Piece]) -> Bool {
  pieces.size > 0
    and are_joined(pieces)
    and pieces[0].start.is_whole()
    and pieces[pieces.size - 1].is_seen_to_end()
}

// Each piece starts when the one before it ends.
internal spec fn are_joined(pieces: [Piece]) -> Bool {
  every i in 1..pieces.size { pieces[i].start == pieces[i - 1].end }
}

// The piece is the whole flight from one waypoint to the other.
internal spec fn Piece.joins(self, from: Waypoint, to: Waypoint) -> Bool {
  (@start == Instant(from.time) and @end == Instant(to.time))
    and identical((@start_progress, @end_progress), (0.0, 1.0))
    and @leg.is_between(from, to)
}

// The leg is the way from one waypoint to the other.
internal spec fn Leg.is_between(self, from: Waypoint, to: Waypoint) -> Bool {
  axis = from.up().cross(to.up())
  identical((@origin_altitude, @destination_altitude), (from.altitude, to.altitude))
    and identical((@origin, @arc), (from.up(), from.up().angle_to(to.up())))
    and (@left is not none) == (axis.length() > 1e-9)
    and (if @left is some(left) { identical(left, axis.times(1.0 / axis.length())) })
}

pub fn Route.new(waypoints: [Waypoint]) -> Route fails RouteError {
  spec kept = plan.unskipped(waypoints)

  claim if fails problem { plan.has_fault(waypoints, problem) }
  claim succeeds == plan.has_no_fault(waypoints)

  claim if succeeds {
    result.pieces.size == kept.size - 1 and every i, piece in result.pieces {
      piece.joins(waypoints[kept[i]], waypoints[kept[i + 1]])
    }
  }

  claim if succeeds {
    result.departure() == waypoints[0].time
      and result.arrival() == waypoints[waypoints.size - 1].time
  }

  plan.check_positions_and_times(waypoints)
  flown = plan.flown_indexes(waypoints)
  var pieces = List<Piece>()
  for at in 1..flown.size {
    // There's a piece for each pair of flown waypoints so far.
    invariant pieces.size == at - 1

    // Each joins its pair.
    invariant every i, piece in pieces { piece.joins(waypoints[flown[i]], waypoints[flown[i + 1]]) }

    // None of those pairs is opposite.
    invariant every i in 1..at {
      not plan.are_opposite(waypoints[flown[i - 1]], waypoints[flown[i]])
    }

    (from, to) = (waypoints[flown[at - 1]], waypoints[flown[at]])
    leg = leg_between(from, to, flown[at])
    pieces.push(Piece { leg, start: Instant(from.time), end: Instant(to.time) })
  }

  Route { pieces, known_events: events.search(pieces) }
}

// A plan gives the very same route as it would without its skipped waypoints, and so the same
// places, events and windows.
pub proof fn skipping_is_leaving_out(full: [Waypoint], shorter: [Waypoint]) {
  require identical(shorter, plan.unskipped(full).map(at => full[at]))

  // Both are accepted or neither is, unless the plan has a bad position or is out of order.
  claim if plan.are_in_order(full) and every point in full { plan.is_position(point) } {
    plan.has_no_fault(full) == plan.has_no_fault(shorter)
  }

  claim if Route.new(full) returns route and Route.new(shorter) returns other {
    identical(route, other)
  }

  if not plan.are_in_order(full) { return }
  plan.faults_are_kept(full, shorter)
  if Route.new(full) returns route and Route.new(shorter) returns other {
    prove every i in 0..route.pieces.size { identical(route.pieces[i], other.pieces[i]) } by {
      one_piece_joins(route.pieces[i], other.pieces[i], shorter[i], shorter[i + 1])
    }

    prove identical(route.pieces, other.pieces)
  }
}

proof fn one_piece_joins(piece: Piece, other: Piece, from: Waypoint, to: Waypoint) {
  require piece.joins(from, to), other.joins(from, to)

  claim identical(piece, other)
}

pub fn Route.departure(self) -> Moment { @pieces[0].start.moment }

pub fn Route.arrival(self) -> Moment { @pieces[@pieces.size - 1].end.moment }

// Visits each leg once, however many pieces it's flown in.
internal fn Route.for_each_leg(self, visit: fn(Leg)) {
  for piece in @pieces {
    if piece.start_progress == 0.0 { visit(piece.leg) }
  }
}

// Returns where the aircraft should be, or none before its departure or after its arrival.
pub fn Route.place_at(self, time: Moment) -> Place? {
  claim (result is not none) == (@departure() <= time <= @arrival())

  claim every at, piece in @pieces {
    if is_flown(@pieces, at, time) and piece.up_at(time).place() returns place {
      identical(result, some(place))
    }
  }

  proof events.pieces_are_in_order(@pieces)
  if time < @departure() { return none }
  piece = try @pieces.get(@pieces.partition_point(each_piece => each_piece.end.moment < time))
  piece.up_at(time).place()
}

// Whether a piece is the one being flown. At a waypoint, that's the piece that ends there, if any
// does.
spec fn is_flown(pieces: [Piece], at: Int, time: Moment) -> Bool {
  require 0 <= at < pieces.size

  pieces[at].start.moment < time <= pieces[at].end.moment
    or (at == 0 and time == pieces[at].start.moment)
}

fn leg_between(from: Waypoint, to: Waypoint, to_index: Int) -> Leg fails RouteError {
  (origin, destination) = (from.up(), to.up())
  axis = origin.cross(destination)
  has_heading = axis.length() > same_place

  // Every great circle joins two opposite places, so the path and the window would be guesses.
  if not has_heading and origin.dot(destination) < 0.0 { fail :opposite_side_of_earth(to_index) }

  Leg {
    origin,
    arc: origin.angle_to(destination),
    left: if has_heading { axis.times(1.0 / axis.length()) } else { none },
    origin_altitude: from.altitude,
    destination_altitude: to.altitude,
  }
}

// Whether there's a Moment at which this piece is being flown, and is right at its end.
internal fn Piece.is_seen_to_end(self) -> Bool { @start.moment < @end.moment and @end.is_whole() }

internal fn Piece.seconds(self) -> F64 { @end.seconds_since(@start) }

// Returns the part of the leg that has been flown, from 0 to 1.
internal fn Piece.progress(self, time: Moment) -> F64 {
  if time == @start.moment { return @start_progress }
  part_way(@start_progress, @end_progress, Instant(time).seconds_since(@start) / @seconds())
}

fn part_way(from: F64, to: F64, share: F64) -> F64 {
  if share == 1.0 { return to }  // The sum below could be rounded past it.
  from + (to - from) * share
}

// In degrees a second.
internal fn Piece.ground_speed(self) -> F64 {
  (@leg.arc * (@end_progress - @start_progress).abs()).to_degrees() / @seconds()
}

// Returns the unit vector that points to the aircraft.
internal fn Piece.up_at(self, time: Moment) -> Vector { @leg.up_after(@progress(time)) }

internal fn Leg.up_after(self, progress: F64) -> Vector {
  left = @left else return @origin
  angle = @arc * progress
  @origin.times(angle.cos()).plus(left.cross(@origin).times(angle.sin()))
}

internal fn Piece.altitude_at(self, time: Moment) -> F64 { @leg.altitude_after(@progress(time)) }

internal fn Leg.altitude_after(self, progress: F64) -> F64 {
  @origin_altitude * (1.0 - progress) + @destination_altitude * progress
}
