// Follows a new arrival time, by stretching or squeezing the rest of a route evenly in time.

part of route

pub type ArrivalError = already_landed | too_early | too_long

ArrivalError is Shown {
  fn text(self) -> Text {
    match self {
      :already_landed => "the flight has already landed"
      :too_early => "the new arrival has to be later than both now and the departure"
      :too_long => "the new arrival is more than {longest_flight / 1h} hours after the departure"
    }
  }
}

// Returns the route as it stands with a new arrival time. Up to now, the flight is as it was. The
// rest follows the same path, evenly faster or slower.
pub fn Route.with_arrival(self, now: Moment, arrival: Moment) -> Route fails ArrivalError {
  claim if fails problem {
    match problem {
      :already_landed => now >= @arrival()
      :too_early => arrival <= now or arrival <= @departure()
      :too_long => arrival - @departure() > 48h
    }
  }

  claim if succeeds {
    now < @arrival() and now < arrival and 0s < arrival - @departure() <= 48h
  }

  claim if succeeds {
    result.departure() == @departure() and result.arrival() == arrival
  }

  // An arrival that the route already has leaves no trace, so it can't affect any later call.
  claim if succeeds and arrival == @arrival() { identical(result, self) }

  // For any other, once the leg that's under way is cut, nothing changes but when each leg is due.
  claim if succeeds and arrival != @arrival() {
    change = Stretch { from: max(now, @departure()), old_arrival: @arrival(), new_arrival: arrival }
    cut = cut_at(@legs, change.from)
    result.legs.size == cut.size and every i, leg in cut { change.turns(leg, result.legs[i]) }
  }

  from = max(now, @departure())
  if now >= @arrival() { fail :already_landed }
  if arrival <= from { fail :too_early }
  if arrival - @departure() > longest_flight { fail :too_long }
  if arrival == @arrival() { return self }

  stretch = Stretch { from, old_arrival: @arrival(), new_arrival: arrival }
  pieces = cut_at(@legs, from)
  legs = pieces.map(leg => leg.stretched(stretch))
  proof events.legs_are_in_order(pieces)
  proof stretched_legs_are_a_flight(pieces, legs, stretch)
  Route { legs, known_events: events.search(legs) }
}

// Returns the same flight, with any leg that's under way at the given time cut in two there.
fn cut_at(legs: [Leg], time: Moment) -> List<Leg> {
  proved require is_flight(legs)

  claim is_flight(result)
  claim result[0].start == legs[0].start and result[result.size - 1].end == legs[legs.size - 1].end
  claim result.size == legs.size + if legs.any(leg => leg.is_under_way(time)) { 1 } else { 0 }
  claim every i, leg in legs {
    if leg.is_under_way(time) {
      leg.is_cut_into(result[i], result[i + 1], time)
    } else {
      identical(leg, result[if leg.start < time { i } else { i + result.size - legs.size }])
    }
  }

  proof events.legs_are_in_order(legs)
  at = legs.find_where(leg => leg.is_under_way(time)) else return legs
  legs[..at] + [legs[at].before(time), legs[at].after(time)] + legs[at + 1..]
}

fn Leg.is_under_way(self, time: Moment) -> Bool { @start < time and not @ends_by(time) }

fn Leg.ends_by(self, time: Moment) -> Bool { @end < time or (@end == time and @end_lag == 0) }

fn Leg.before(self, time: Moment) -> Leg {
  Leg { ..self, end: time, end_lag: 0, end_progress: @progress(time) }
}

fn Leg.after(self, time: Moment) -> Leg {
  Leg { ..self, start: time, start_lag: 0, start_progress: @progress(time) }
}

fn Leg.stretched(self, stretch: Stretch) -> Leg {
  claim if @ends_by(stretch.old_arrival) { stretch.turns(self, result) }

  (start, start_lag) = stretch.move(@start, @start_lag)
  (end, end_lag) = stretch.move(@end, @end_lag)
  Leg { ..self, start, start_lag, end, end_lag }
}

data Stretch { from: Moment, old_arrival: Moment, new_arrival: Moment }
  where from < old_arrival and from < new_arrival

// Returns when a point of the flight is now due, given when it was. It's rounded down to a
// picosecond, so nothing but the end of the last leg is ever moved to the arrival.
fn Stretch.move(self, time: Moment, lag: Picoseconds) -> (Moment, Picoseconds) {
  claim if picoseconds(time, lag) <= picoseconds(@old_arrival, 0) {
    picoseconds(result.0, result.1) == @due(picoseconds(time, lag))
  }

  if time < @from { return (time, lag) }

  old_wait = picoseconds(time, lag) - picoseconds(@from, 0)
  wait = Int(old_wait * (@new_arrival - @from).micros() / (@old_arrival - @from).micros())
  (@from + wait / 1_000_000 * 1us, u32(wait % 1_000_000))
}

fn picoseconds(time: Moment, lag: Picoseconds) -> i128 { i128(time.micros()) * 1_000_000 + lag }

// A point is due the same part of the way to the new arrival as it was to the old one. Both times
// are in picoseconds since 1970.
spec fn Stretch.due(self, time: Int) -> Int {
  start = @from.micros() * 1_000_000
  if time < start { return time }
  start + (time - start) * (@new_arrival - @from).micros() / (@old_arrival - @from).micros()
}

// The second leg is the first, with nothing changed but when it's due.
spec fn Stretch.turns(self, leg: Leg, into: Leg) -> Bool {
  into.shares_way_with(leg)
    and identical((into.start_progress, into.end_progress), (leg.start_progress, leg.end_progress))
    and picoseconds(into.start, into.start_lag) == @due(picoseconds(leg.start, leg.start_lag))
    and picoseconds(into.end, into.end_lag) == @due(picoseconds(leg.end, leg.end_lag))
}

// The same progress is the same place and altitude on both legs.
spec fn Leg.shares_way_with(self, other: Leg) -> Bool {
  identical((@origin, @arc, @left), (other.origin, other.arc, other.left))
    and identical((@start_altitude, @end_altitude), (other.start_altitude, other.end_altitude))
}

spec fn Leg.is_cut_into(self, head: Leg, tail: Leg, time: Moment) -> Bool {
  (head.shares_way_with(self) and tail.shares_way_with(self))
    and (head.start == @start and head.start_lag == @start_lag)
    and (head.end == time and head.end_lag == 0)
    and (tail.end == @end and tail.end_lag == @end_lag)
    and identical((head.start_progress, head.end_progress), (@start_progress, @progress(time)))
    and identical((tail.start_progress, tail.end_progress), (@progress(time), @end_progress))
}

// The flight lands at the very same place.
pub proof fn new_arrival_keeps_the_airport(route: Route, now: Moment, arrival: Moment) {
  claim if route.with_arrival(now, arrival) returns next {
    if route.place_at(route.arrival()) returns airport and next.place_at(arrival) returns landing {
      identical(landing, airport)
    }
  }

  if route.with_arrival(now, arrival) returns next {
    (last, next_last) = (route.legs[route.legs.size - 1], next.legs[next.legs.size - 1])
    prove next_last.shares_way_with(last) and identical(next_last.end_progress, last.end_progress)
    prove identical(next_last.up_after(next_last.end_progress), last.up_after(last.end_progress))
    lands_where_its_legs_end(route)
    lands_where_its_legs_end(next)
  }
}

// At every time up to now, the aircraft is between the same two waypoints as it was, and within a
// trillionth of the way. Even on a leg of half the world, that's 0.02 mm.
pub proof fn new_arrival_makes_no_jump(
  route: Route,
  now: Moment,
  arrival: Moment,
  time: Moment,
  at: Size,
) {
  require at < route.legs.size, is_flown(route.legs, at, time), time <= max(now, route.departure())

  claim if route.with_arrival(now, arrival) returns next {
    at < next.legs.size
      and is_flown(next.legs, at, time)
      and next.legs[at].shares_way_with(route.legs[at])
      and (next.legs[at].progress(time) - route.legs[at].progress(time)).abs() <= 1e-12
  }

  if arrival == route.arrival() {
    progress_is_finite(route.legs[at], time)
  } else if route.with_arrival(now, arrival) returns next {
    (leg, from) = (route.legs[at], max(now, route.departure()))
    stretch = Stretch { from, old_arrival: route.arrival(), new_arrival: arrival }
    past_is_kept(leg, cut_at(route.legs, from)[at], next.legs[at], stretch, time)
  }
}
