// A planned route. From each waypoint to the next, the aircraft follows the shortest great circle
// at a steady speed, and climbs or descends at a steady rate.

part arrivals, proofs/skipping, proofs/stretching

import ./events { SunEvent }
import ./globe { Latitude, Place, Vector }
import ./instant { Instant }

pub data Waypoint {
  time: Moment,
  latitude: F64,   // Degrees north.
  longitude: F64,  // Degrees east. Past the date line, 190 and -170 are the same.
  altitude: F64,   // Meters above sea level.
}

// Each number is the index of the waypoint that's at fault, with any skipped ones counted.
pub type RouteError =
  | too_few_waypoints
  | bad_position(Int)
  | time_not_later(Int)
  | opposite_side_of_earth(Int)
  | too_long(Int)

RouteError is Shown {
  fn text(self) -> Text {
    match self {
      :too_few_waypoints => "a route needs at least two waypoints with different times"
      :bad_position(at) => "waypoint {at} is beyond a pole, or has a number that isn't finite"
      :time_not_later(at) => "waypoint {at} is earlier than the one before it"
      :opposite_side_of_earth(at) => {
        "waypoint {at} is exactly opposite the one flown before it, so it needs another in between"
      }
      :too_long(at) => {
        "waypoint {at} is more than {longest_flight / 1h} hours after the departure, which is too long"
      }
    }
  }
}

// A longer route has a wrong date, and searching years for sunrises would freeze the screen.
const longest_flight = 48h

// Waypoints that are this close, in radians, are the same place. It's about 6 mm.
const same_place = 1e-9

// How far the aircraft is along a leg.
type Progress = F64 where 0.0 <= it <= 1.0

// The whole way from one waypoint to the next, whenever it's flown.
internal data Leg {
  origin: Vector,
  arc: F64,  // The distance, in radians.
  // The unit vector along the left wing, which is the same all along a great circle. It's none if
  // the aircraft stands still.
  left: Vector?,
  origin_altitude: F64,
  destination_altitude: F64,
}

// A part of a leg that's flown at one speed. As planned, each leg is one piece, and a new arrival
// cuts the piece that's under way in two. Both keep the whole leg, so a cut can't move the path.
internal data Piece {
  leg: Leg,
  start: Instant,
  end: Instant,
  start_progress: Progress = 0.0,
  end_progress: Progress = 1.0,
} where start <= end

// A map asks for the same sunrises and sunsets in every frame, so a route finds them when it's
// made.
pub type Route {
  internal readonly pieces: List<Piece>,
  internal readonly known_events: List<SunEvent>,
} where pieces.size > 0
  claim is_flight(@pieces)
  claim @pieces[@pieces.size - 1].end.moment - @pieces[0].start.moment <= 48h
  claim identical(@known_events, events.search(@pieces))
  claim events.fit_flight(@known_events, @pieces)

// The pieces go from an exact departure to an exact arrival, with no gaps.
spec fn is_flight(pieces: [Piece]) -> Bool {
  pieces.size > 0
    and are_joined(pieces)
    and pieces[0].start.is_whole()
    and pieces[pieces.size - 1].is_seen_to_end()
}

// Each piece starts when the one before it ends.
internal spec fn are_joined(pieces: [Piece]) -> Bool {
  every i in 1..pieces.size { pieces[i].start == pieces[i - 1].end }
}

// The piece is the whole flight from one waypoint to the other.
internal spec fn Piece.joins(self, from: Waypoint, to: Waypoint) -> Bool {
  (@start == Instant(from.time) and @end == Instant(to.time))
    and identical((@start_progress, @end_progress), (0.0, 1.0))
    and @leg.is_between(from, to)
}

// The leg is the way from one waypoint to the other.
internal spec fn Leg.is_between(self, from: Waypoint, to: Waypoint) -> Bool {
  axis = from.up().cross(to.up())
  identical((@origin_altitude, @destination_altitude), (from.altitude, to.altitude))
    and identical((@origin, @arc), (from.up(), from.up().angle_to(to.up())))
    and (@left is not none) == (axis.length() > 1e-9)
    and (if @left is some(left) { identical(left, axis.times(1.0 / axis.length())) })
}

spec fn is_position(point: Waypoint) -> Bool {
  -90.0 <= point.latitude <= 90.0 and point.longitude.is_finite() and point.altitude.is_finite()
}

spec fn are_opposite(a: Waypoint, b: Waypoint) -> Bool {
  not (a.up().cross(b.up()).length() > 1e-9) and a.up().dot(b.up()) < 0.0
}

spec fn are_in_order(waypoints: [Waypoint]) -> Bool {
  every at in 1..waypoints.size { waypoints[at - 1].time <= waypoints[at].time }
}

// The times are in order, and at least two of them are different.
spec fn has_a_flight(waypoints: [Waypoint]) -> Bool {
  waypoints.size >= 2
    and are_in_order(waypoints)
    and waypoints[0].time < waypoints[waypoints.size - 1].time
}

// Of the waypoints in a row that have one time, all but the first are skipped. At the arrival time,
// all but the last are.
spec fn is_skipped(waypoints: [Waypoint], at: Int) -> Bool {
  require 0 <= at < waypoints.size

  if waypoints[at].time == waypoints[waypoints.size - 1].time {
    at < waypoints.size - 1
  } else {
    at > 0 and waypoints[at].time == waypoints[at - 1].time
  }
}

// The indexes of the waypoints that aren't skipped.
internal spec fn unskipped(waypoints: [Waypoint]) -> [Int] {
  range_list(0, waypoints.size).filter(at => not is_skipped(waypoints, at))
}

spec fn has_no_fault(waypoints: [Waypoint]) -> Bool {
  kept = unskipped(waypoints)
  has_a_flight(waypoints)
    and waypoints[waypoints.size - 1].time - waypoints[0].time <= 48h
    and (every point in waypoints { is_position(point) })
    and (every i in 1..kept.size { not are_opposite(waypoints[kept[i - 1]], waypoints[kept[i]]) })
}

pub fn Route.new(waypoints: [Waypoint]) -> Route fails RouteError {
  spec kept = unskipped(waypoints)

  // A route is refused only for a fault that it has, at the waypoint that's named.
  claim if fails problem {
    match problem {
      :too_few_waypoints => every point in waypoints { point.time == waypoints[0].time }
      :bad_position(at) => 0 <= at < waypoints.size and not is_position(waypoints[at])
      :time_not_later(at) => 0 < at < waypoints.size and waypoints[at].time < waypoints[at - 1].time
      :opposite_side_of_earth(at) => any i in 1..kept.size {
        at == kept[i] and are_opposite(waypoints[kept[i - 1]], waypoints[at])
      }
      :too_long(at) => 0 < at < waypoints.size
        and waypoints[waypoints.size - 1].time - waypoints[0].time > 48h
        and waypoints[at].time - waypoints[0].time > 48h
        and every point in waypoints[..at] { point.time - waypoints[0].time <= 48h }
    }
  }

  claim succeeds == has_no_fault(waypoints)

  claim if succeeds {
    result.pieces.size == kept.size - 1 and every i, piece in result.pieces {
      piece.joins(waypoints[kept[i]], waypoints[kept[i + 1]])
    }
  }

  claim if succeeds {
    result.departure() == waypoints[0].time
      and result.arrival() == waypoints[waypoints.size - 1].time
  }

  if waypoints.size < 2 { fail :too_few_waypoints }
  if waypoints.find_where(point => not point.is_valid()) is some(at) { fail :bad_position(at) }
  for at in 1..waypoints.size {
    if waypoints[at].time < waypoints[at - 1].time { fail :time_not_later(at) }
  }

  proof times_are_in_order(waypoints)
  departure = waypoints[0].time
  if waypoints[waypoints.size - 1].time == departure { fail :too_few_waypoints }
  if waypoints.find_where(point => point.time - departure > longest_flight) is some(at) {
    fail :too_long(at)
  }

  flown = flown_indexes(waypoints)
  var pieces = List<Piece>()
  for at in 1..flown.size {
    // There's a piece for each pair of flown waypoints so far.
    invariant pieces.size == at - 1

    // Each joins its pair.
    invariant every i, piece in pieces { piece.joins(waypoints[flown[i]], waypoints[flown[i + 1]]) }

    // None of those pairs is opposite.
    invariant every i in 1..at {
      not are_opposite(waypoints[flown[i - 1]], waypoints[flown[i]])
    }

    (from, to) = (waypoints[flown[at - 1]], waypoints[flown[at]])
    leg = leg_between(from, to, flown[at])
    pieces.push(Piece { leg, start: Instant(from.time), end: Instant(to.time) })
  }

  Route { pieces, known_events: events.search(pieces) }
}

// A plan gives the very same route as it would without its skipped waypoints, and so the same
// places, events and windows.
pub proof fn skipping_is_leaving_out(plan: [Waypoint], shorter: [Waypoint]) {
  require identical(shorter, unskipped(plan).map(at => plan[at]))

  // Both are accepted or neither is, unless the plan has a bad position or is out of order.
  claim if are_in_order(plan) and every point in plan { is_position(point) } {
    has_no_fault(plan) == has_no_fault(shorter)
  }

  claim if Route.new(plan) returns route and Route.new(shorter) returns other {
    identical(route, other)
  }

  if not are_in_order(plan) { return }
  faults_are_kept(plan, shorter)
  if Route.new(plan) returns route and Route.new(shorter) returns other {
    prove every i in 0..route.pieces.size { identical(route.pieces[i], other.pieces[i]) } by {
      one_piece_joins(route.pieces[i], other.pieces[i], shorter[i], shorter[i + 1])
    }

    prove identical(route.pieces, other.pieces)
  }
}

pub fn Route.departure(self) -> Moment { @pieces[0].start.moment }

pub fn Route.arrival(self) -> Moment { @pieces[@pieces.size - 1].end.moment }

// Visits each leg once, however many pieces it's flown in.
internal fn Route.for_each_leg(self, visit: fn(Leg)) {
  for piece in @pieces {
    if piece.start_progress == 0.0 { visit(piece.leg) }
  }
}

// Returns where the aircraft should be, or none before its departure or after its arrival.
pub fn Route.place_at(self, time: Moment) -> Place? {
  claim (result is not none) == (@departure() <= time <= @arrival())

  claim every at, piece in @pieces {
    if is_flown(@pieces, at, time) and piece.up_at(time).place() returns place {
      identical(result, some(place))
    }
  }

  proof events.pieces_are_in_order(@pieces)
  if time < @departure() { return none }
  piece = try @pieces.get(@pieces.partition_point(each_piece => each_piece.end.moment < time))
  piece.up_at(time).place()
}

// Whether a piece is the one being flown. At a waypoint, that's the piece that ends there, if any
// does.
spec fn is_flown(pieces: [Piece], at: Int, time: Moment) -> Bool {
  require 0 <= at < pieces.size

  pieces[at].start.moment < time <= pieces[at].end.moment
    or (at == 0 and time == pieces[at].start.moment)
}

// Returns the indexes of the waypoints that are flown. Of those that share a time, that's the
// first, or at the arrival the last, so that the flight still begins and ends at its airports.
fn flown_indexes(waypoints: [Waypoint]) -> List<Int> {
  proved require has_a_flight(waypoints)

  claim result == unskipped(waypoints)
  claim result.size >= 2 and result[0] == 0 and result[result.size - 1] == waypoints.size - 1
  claim every at in result { 0 <= at < waypoints.size }
  claim every i in 1..result.size { waypoints[result[i - 1]].time < waypoints[result[i]].time }

  proof times_are_in_order(waypoints)
  last = waypoints.size - 1
  var flown: List<Int> = [0]
  for at in 1..last {
    invariant flown == range_list(0, at).filter(i => not is_skipped(waypoints, i))
    invariant flown.size > 0 and flown[0] == 0
    invariant every i in flown { 0 <= i < at and waypoints[i].time < waypoints[last].time }
    invariant every i in 1..flown.size { waypoints[flown[i - 1]].time < waypoints[flown[i]].time }

    if waypoints[at - 1].time < waypoints[at].time < waypoints[last].time { flown.push(at) }
  }

  flown.push(last)
  flown
}

fn Waypoint.is_valid(self) -> Bool {
  Latitude.of(@latitude) is not none and @longitude.is_finite() and @altitude.is_finite()
}

internal fn Waypoint.up(self) -> Vector { globe.up_at(@latitude, @longitude.floor_mod(360.0)) }

fn leg_between(from: Waypoint, to: Waypoint, to_index: Int) -> Leg fails RouteError {
  (origin, destination) = (from.up(), to.up())
  axis = origin.cross(destination)
  has_heading = axis.length() > same_place

  // Every great circle joins two opposite places, so the path and the window would be guesses.
  if not has_heading and origin.dot(destination) < 0.0 { fail :opposite_side_of_earth(to_index) }

  Leg {
    origin,
    arc: origin.angle_to(destination),
    left: if has_heading { axis.times(1.0 / axis.length()) } else { none },
    origin_altitude: from.altitude,
    destination_altitude: to.altitude,
  }
}

// Whether there's a Moment at which this piece is being flown, and is right at its end.
internal fn Piece.is_seen_to_end(self) -> Bool { @start.moment < @end.moment and @end.is_whole() }

internal fn Piece.seconds(self) -> F64 { @end.seconds_since(@start) }

// Returns the part of the leg that has been flown, from 0 to 1.
internal fn Piece.progress(self, time: Moment) -> F64 {
  if time == @start.moment { return @start_progress }
  part_way(@start_progress, @end_progress, Instant(time).seconds_since(@start) / @seconds())
}

fn part_way(from: F64, to: F64, share: F64) -> F64 {
  if share == 1.0 { return to }  // The sum below could be rounded past it.
  from + (to - from) * share
}

// In degrees a second.
internal fn Piece.ground_speed(self) -> F64 {
  (@leg.arc * (@end_progress - @start_progress).abs()).to_degrees() / @seconds()
}

// Returns the unit vector that points to the aircraft.
internal fn Piece.up_at(self, time: Moment) -> Vector { @leg.up_after(@progress(time)) }

internal fn Leg.up_after(self, progress: F64) -> Vector {
  left = @left else return @origin
  angle = @arc * progress
  @origin.times(angle.cos()).plus(left.cross(@origin).times(angle.sin()))
}

internal fn Piece.altitude_at(self, time: Moment) -> F64 { @leg.altitude_after(@progress(time)) }

internal fn Leg.altitude_after(self, progress: F64) -> F64 {
  @origin_altitude * (1.0 - progress) + @destination_altitude * progress
}
