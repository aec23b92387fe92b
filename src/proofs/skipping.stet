// Proves what the order of a plan's times says about which waypoints are skipped.

part of plan

proof fn times_are_in_order(waypoints: [Waypoint]) {
  require are_in_order(waypoints)

  claim every later in 0..waypoints.size {
    every at in 0..later { waypoints[at].time <= waypoints[later].time }
  }

  if waypoints.size > 0 { times_are_in_order(waypoints[..waypoints.size - 1]) }
}

proof fn none_is_skipped(waypoints: [Waypoint]) {
  require every at in 1..waypoints.size { waypoints[at - 1].time < waypoints[at].time }

  claim unskipped(waypoints) == range_list(0, waypoints.size)
}

proof fn unskipped_times_rise(waypoints: [Waypoint], count: Int) {
  require are_in_order(waypoints), 0 <= count <= waypoints.size

  spec kept = range_list(0, count).filter(at => not is_skipped(waypoints, at))

  claim every at in kept { 0 <= at < count and not is_skipped(waypoints, at) }
  claim every i in 1..kept.size { waypoints[kept[i - 1]].time < waypoints[kept[i]].time }

  times_are_in_order(waypoints)
  if count > 0 { unskipped_times_rise(waypoints, count - 1) }
}

proof fn ends_are_unskipped(waypoints: [Waypoint]) {
  require has_a_flight(waypoints)

  spec kept = unskipped(waypoints)

  claim kept.size >= 2 and kept[0] == 0 and kept[kept.size - 1] == waypoints.size - 1
}

internal proof fn faults_are_kept(plan: [Waypoint], shorter: [Waypoint]) {
  spec kept = unskipped(plan)

  require are_in_order(plan), identical(shorter, kept.map(at => plan[at]))

  claim unskipped(shorter) == range_list(0, shorter.size)
  claim if has_no_fault(plan) { has_no_fault(shorter) }
  claim if has_no_fault(shorter) and every point in plan { is_position(point) } {
    has_no_fault(plan)
  }

  unskipped_times_rise(plan, plan.size)
  none_is_skipped(shorter)
  times_are_in_order(plan)
  if not has_a_flight(plan) { return }

  ends_are_unskipped(plan)
  prove has_a_flight(shorter)
}
