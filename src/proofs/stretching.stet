// Proves what cutting and stretching do to a flight's legs.

part of route

proof fn stretched_legs_are_a_flight(legs: [Leg], stretched: [Leg], stretch: Stretch) {
  require is_flight(legs),
    legs[0].start <= stretch.from,
    legs[legs.size - 1].end == stretch.old_arrival
  require stretched.size == legs.size
  require every i, leg in legs { stretch.turns(leg, stretched[i]) }

  claim is_flight(stretched)
  claim stretched[0].start == legs[0].start and stretched[legs.size - 1].end == stretch.new_arrival

  last = legs[legs.size - 1]
  only_the_arrival_is_due_last(stretch, picoseconds(last.start, last.start_lag))
  only_the_arrival_is_due_last(stretch, picoseconds(last.end, last.end_lag))
}

proof fn only_the_arrival_is_due_last(stretch: Stretch, time: Int) {
  spec old_arrival = picoseconds(stretch.old_arrival, 0)
  spec new_arrival = picoseconds(stretch.new_arrival, 0)

  claim if time < old_arrival { stretch.due(time) < new_arrival }
  claim if time == old_arrival { stretch.due(time) == new_arrival }
}

proof fn lands_where_its_legs_end(route: Route) {
  spec last = route.legs[route.legs.size - 1]

  claim if route.place_at(route.arrival()) returns found {
    last.up_after(last.end_progress).place() returns _
      and identical(found, some(last.up_after(last.end_progress).place()))
  }

  events.legs_are_in_order(route.legs)
  end_is_reached(last)
}

proof fn end_is_reached(leg: Leg) {
  require leg.is_seen_to_end()

  claim identical(leg.progress(leg.end), leg.end_progress)

  prove 9e-13 <= leg.seconds() <= 1e13
}

// `piece` is what the cut leaves in the leg's place, and `moved` is that piece once it's stretched.
proof fn past_is_kept(leg: Leg, piece: Leg, moved: Leg, stretch: Stretch, time: Moment) {
  require leg.start <= time <= min(leg.end, stretch.from), stretch.turns(piece, moved)
  require leg.start < time or leg.start_lag == 0
  require if leg.is_under_way(stretch.from) {
    any rest: Leg { leg.is_cut_into(piece, rest, stretch.from) }
  } else {
    identical(leg, piece)
  }

  claim moved.start == leg.start and time <= moved.end and moved.shares_way_with(leg)
  claim (moved.progress(time) - leg.progress(time)).abs() <= 1e-12

  if time == leg.start { return }
  prove identical(moved, piece)
  seconds_are_in_range(leg, time)
  if leg.is_under_way(stretch.from) {
    seconds_are_in_range(leg, stretch.from)
    seconds_are_in_range(piece, time)
    part_of_a_part(
      leg.start_progress,
      leg.end_progress,
      leg.seconds_until(time, 0),
      piece.seconds(),
      leg.seconds(),
    )
  } else {
    progress_is_finite(leg, time)
  }
}

proof fn progress_is_finite(leg: Leg, time: Moment) {
  require leg.start <= time <= leg.end

  claim leg.progress(time).abs() <= 3.0

  if leg.start < time { seconds_are_in_range(leg, time) }
}

proof fn seconds_are_in_range(leg: Leg, time: Moment) {
  require leg.start < time <= leg.end

  claim 9e-13 <= leg.seconds_until(time, 0) <= leg.seconds() <= 1e13
}

proof fn part_of_a_part(from: Progress, to: Progress, elapsed: F64, cut: F64, whole: F64) {
  require 9e-13 <= elapsed <= cut <= whole <= 1e13

  claim (
    part_way(from, part_way(from, to, cut / whole), elapsed / cut)
      - part_way(from, to, elapsed / whole)
  ).abs() <= 1e-12
}
