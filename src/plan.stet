// The waypoints that a caller gives: what can be wrong with them, and which of them are flown.

part proofs/skipping

import ./globe { Latitude, Vector }

pub data Waypoint {
  time: Moment,
  latitude: F64,   // Degrees north.
  longitude: F64,  // Degrees east. Past the date line, 190 and -170 are the same.
  altitude: F64,   // Meters above sea level.
}

// Each number is the index of the waypoint that's at fault, with any skipped ones counted.
pub type RouteError =
  | too_few_waypoints
  | bad_position(Int)
  // This means earlier than the one before, since an equal time is allowed. Callers use the name,
  // so it stays.
  | time_not_later(Int)
  | opposite_side_of_earth(Int)
  | too_long(Int)

RouteError is Shown {
  fn text(self) -> Text {
    match self {
      :too_few_waypoints => "a route needs at least two waypoints with different times"
      :bad_position(at) => "waypoint {at} is beyond a pole, or has a number that isn't finite"
      :time_not_later(at) => "waypoint {at} is earlier than the one before it"
      :opposite_side_of_earth(at) => {
        "waypoint {at} is exactly opposite the one flown before it, so it needs another in between"
      }
      :too_long(at) => {
        "waypoint {at} is more than {longest_flight / 1h} hours after the departure, which is too long"
      }
    }
  }
}

// A longer route has a wrong date, and searching years for sunrises would freeze the screen.
internal const longest_flight = 48h

internal spec fn is_position(point: Waypoint) -> Bool {
  -90.0 <= point.latitude <= 90.0 and point.longitude.is_finite() and point.altitude.is_finite()
}

internal spec fn are_opposite(a: Waypoint, b: Waypoint) -> Bool {
  not (a.up().cross(b.up()).length() > 1e-9) and a.up().dot(b.up()) < 0.0
}

internal spec fn are_in_order(waypoints: [Waypoint]) -> Bool {
  every at in 1..waypoints.size { waypoints[at - 1].time <= waypoints[at].time }
}

// The times are in order, and at least two of them are different.
spec fn has_a_flight(waypoints: [Waypoint]) -> Bool {
  waypoints.size >= 2
    and are_in_order(waypoints)
    and waypoints[0].time < waypoints[waypoints.size - 1].time
}

// Of the waypoints in a row that have one time, all but the first are skipped. At the arrival time,
// all but the last are.
spec fn is_skipped(waypoints: [Waypoint], at: Int) -> Bool {
  require 0 <= at < waypoints.size

  if waypoints[at].time == waypoints[waypoints.size - 1].time {
    at < waypoints.size - 1
  } else {
    at > 0 and waypoints[at].time == waypoints[at - 1].time
  }
}

// The indexes of the waypoints that aren't skipped.
internal spec fn unskipped(waypoints: [Waypoint]) -> [Int] {
  range_list(0, waypoints.size).filter(at => not is_skipped(waypoints, at))
}

spec fn has_good_positions_and_times(waypoints: [Waypoint]) -> Bool {
  has_a_flight(waypoints)
    and waypoints[waypoints.size - 1].time - waypoints[0].time <= 48h
    and (every point in waypoints { is_position(point) })
}

internal spec fn has_no_fault(waypoints: [Waypoint]) -> Bool {
  kept = unskipped(waypoints)
  has_good_positions_and_times(waypoints)
    and (every i in 1..kept.size { not are_opposite(waypoints[kept[i - 1]], waypoints[kept[i]]) })
}

// The plan really has this fault, at the waypoint that's named.
internal spec fn has_fault(waypoints: [Waypoint], problem: RouteError) -> Bool {
  kept = unskipped(waypoints)
  match problem {
    :too_few_waypoints => every point in waypoints { point.time == waypoints[0].time }
    :bad_position(at) => 0 <= at < waypoints.size and not is_position(waypoints[at])
    :time_not_later(at) => 0 < at < waypoints.size and waypoints[at].time < waypoints[at - 1].time
    :opposite_side_of_earth(at) => any i in 1..kept.size {
      at == kept[i] and are_opposite(waypoints[kept[i - 1]], waypoints[at])
    }
    :too_long(at) => 0 < at < waypoints.size
      and waypoints[waypoints.size - 1].time - waypoints[0].time > 48h
      and waypoints[at].time - waypoints[0].time > 48h
      and every point in waypoints[..at] { point.time - waypoints[0].time <= 48h }
  }
}

// Finds every fault but opposite waypoints, which show up when the legs are made.
internal fn check_positions_and_times(waypoints: [Waypoint]) fails RouteError {
  claim if fails problem { has_fault(waypoints, problem) }
  claim succeeds == has_good_positions_and_times(waypoints)

  if waypoints.size < 2 { fail :too_few_waypoints }
  if waypoints.find_where(point => not point.is_valid()) is some(at) { fail :bad_position(at) }
  for at in 1..waypoints.size {
    if waypoints[at].time < waypoints[at - 1].time { fail :time_not_later(at) }
  }

  proof times_are_in_order(waypoints)
  departure = waypoints[0].time
  if waypoints[waypoints.size - 1].time == departure { fail :too_few_waypoints }
  if waypoints.find_where(point => point.time - departure > longest_flight) is some(at) {
    fail :too_long(at)
  }
}

// Returns the indexes of the waypoints that are flown. Of those that share a time, that's the
// first, or at the arrival the last, so that the flight still begins and ends at its airports.
internal fn flown_indexes(waypoints: [Waypoint]) -> List<Int> {
  proved require has_a_flight(waypoints)

  claim result == unskipped(waypoints)
  claim result.size >= 2 and result[0] == 0 and result[result.size - 1] == waypoints.size - 1
  claim every at in result { 0 <= at < waypoints.size }
  claim every i in 1..result.size { waypoints[result[i - 1]].time < waypoints[result[i]].time }

  proof times_are_in_order(waypoints)
  last = waypoints.size - 1
  var flown: List<Int> = [0]
  for at in 1..last {
    invariant flown == range_list(0, at).filter(i => not is_skipped(waypoints, i))
    invariant flown.size > 0 and flown[0] == 0
    invariant every i in flown { 0 <= i < at and waypoints[i].time < waypoints[last].time }
    invariant every i in 1..flown.size { waypoints[flown[i - 1]].time < waypoints[flown[i]].time }

    if waypoints[at - 1].time < waypoints[at].time < waypoints[last].time { flown.push(at) }
  }

  flown.push(last)
  flown
}

fn Waypoint.is_valid(self) -> Bool {
  Latitude.of(@latitude) is not none and @longitude.is_finite() and @altitude.is_finite()
}

internal fn Waypoint.up(self) -> Vector { globe.up_at(@latitude, @longitude.floor_mod(360.0)) }
