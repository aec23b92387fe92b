// Proves what cutting and stretching do to a flight's legs.

part of route

proof fn stretched_legs_are_a_flight(legs: [Leg], stretched: [Leg], stretch: Stretch) {
  require is_flight(legs),
    legs[0].start.moment <= stretch.from,
    legs[legs.size - 1].end.moment == stretch.old_arrival
  require stretched.size == legs.size
  require every i, leg in legs { stretch.turns(leg, stretched[i]) }

  claim is_flight(stretched)
  claim stretched[0].start.moment == legs[0].start.moment
    and stretched[legs.size - 1].end.moment == stretch.new_arrival

  last = legs[legs.size - 1]
  only_the_arrival_is_due_last(stretch, last.start.picoseconds_since(stretch.from))
  only_the_arrival_is_due_last(stretch, last.end.picoseconds_since(stretch.from))
}

proof fn only_the_arrival_is_due_last(stretch: Stretch, wait: Int) {
  spec old_longest = Instant(stretch.old_arrival).picoseconds_since(stretch.from)
  spec new_longest = Instant(stretch.new_arrival).picoseconds_since(stretch.from)

  claim if wait < old_longest { stretch.new_wait(wait) < new_longest }
  claim if wait == old_longest { stretch.new_wait(wait) == new_longest }
}

proof fn lands_where_its_legs_end(route: Route) {
  spec last = route.legs[route.legs.size - 1]

  claim if route.place_at(route.arrival()) returns found {
    last.up_after(last.end_progress).place() returns _
      and identical(found, some(last.up_after(last.end_progress).place()))
  }

  events.legs_are_in_order(route.legs)
  end_is_reached(last)
}

proof fn end_is_reached(leg: Leg) {
  require leg.is_seen_to_end()

  claim identical(leg.progress(leg.end.moment), leg.end_progress)

  prove 9e-13 <= leg.seconds() <= 1e13
}

// `piece` is what the cut leaves in the leg's place, and `moved` is that piece once it's stretched.
proof fn past_is_kept(leg: Leg, piece: Leg, moved: Leg, stretch: Stretch, time: Moment) {
  require leg.start.moment <= time <= min(leg.end.moment, stretch.from), stretch.turns(piece, moved)
  require leg.start.moment < time or leg.start.is_whole()
  require if leg.is_under_way(stretch.from) {
    any rest: Leg { leg.is_cut_into(piece, rest, stretch.from) }
  } else {
    identical(leg, piece)
  }

  claim moved.start.moment == leg.start.moment
    and time <= moved.end.moment
    and moved.shares_way_with(leg)
  claim (moved.progress(time) - leg.progress(time)).abs() <= 1e-12

  if time == leg.start.moment { return }
  prove identical(moved, piece)
  seconds_are_in_range(leg, time)
  if leg.is_under_way(stretch.from) {
    seconds_are_in_range(leg, stretch.from)
    seconds_are_in_range(piece, time)
    part_of_a_part(
      leg.start_progress,
      leg.end_progress,
      Instant(time).seconds_since(leg.start),
      piece.seconds(),
      leg.seconds(),
    )
  } else {
    progress_is_finite(leg, time)
  }
}

proof fn progress_is_finite(leg: Leg, time: Moment) {
  require leg.start.moment <= time <= leg.end.moment

  claim leg.progress(time).abs() <= 3.0

  if leg.start.moment < time { seconds_are_in_range(leg, time) }
}

proof fn seconds_are_in_range(leg: Leg, time: Moment) {
  require leg.start.moment < time <= leg.end.moment

  claim 9e-13 <= Instant(time).seconds_since(leg.start) <= leg.seconds() <= 1e13
}

proof fn part_of_a_part(from: Progress, to: Progress, elapsed: F64, cut: F64, whole: F64) {
  require 9e-13 <= elapsed <= cut <= whole <= 1e13

  claim (
    part_way(from, part_way(from, to, cut / whole), elapsed / cut)
      - part_way(from, to, elapsed / whole)
  ).abs() <= 1e-12
}
