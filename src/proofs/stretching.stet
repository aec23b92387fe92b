// Proves what cutting and stretching do to a flight's legs.

part of route

proof fn stretched_legs_are_a_flight(legs: [Leg], stretched: [Leg], stretch: Stretch) {
  require is_flight(legs),
    legs[0].start <= stretch.from,
    legs[legs.size - 1].end == stretch.old_arrival
  require stretched.size == legs.size
  require every i, leg in legs { stretch.turns(leg, stretched[i]) }

  claim is_flight(stretched)
  claim stretched[0].start == legs[0].start and stretched[legs.size - 1].end == stretch.new_arrival

  last = legs[legs.size - 1]
  only_the_arrival_is_due_last(stretch, picoseconds(last.start, last.start_lag))
  only_the_arrival_is_due_last(stretch, picoseconds(last.end, last.end_lag))
}

proof fn only_the_arrival_is_due_last(stretch: Stretch, time: Int) {
  spec old_arrival = picoseconds(stretch.old_arrival, 0)
  spec new_arrival = picoseconds(stretch.new_arrival, 0)

  claim if time < old_arrival { stretch.due(time) < new_arrival }
  claim if time == old_arrival { stretch.due(time) == new_arrival }
}
