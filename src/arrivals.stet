// Follows a new arrival time, by stretching or squeezing the rest of a route evenly in time.

part of route

pub type ArrivalError = already_landed | too_early | too_long

ArrivalError is Shown {
  fn text(self) -> Text {
    match self {
      :already_landed => "the flight has already landed"
      :too_early => "the new arrival has to be later than both now and the departure"
      :too_long => "the new arrival is more than {longest_flight / 1h} hours after the departure"
    }
  }
}

// Returns the route as it stands with a new arrival time. Up to now, the flight is as it was. The
// rest follows the same path, evenly faster or slower.
pub fn Route.with_arrival(self, now: Moment, arrival: Moment) -> Route fails ArrivalError {
  claim if fails problem {
    match problem {
      :already_landed => now >= @arrival()
      :too_early => arrival <= now or arrival <= @departure()
      :too_long => arrival - @departure() > 48h
    }
  }

  claim if succeeds {
    now < @arrival() and now < arrival and 0s < arrival - @departure() <= 48h
  }

  claim if succeeds {
    result.departure() == @departure() and result.arrival() == arrival
  }

  // An arrival that the route already has leaves no trace, so it can't affect any later call.
  claim if succeeds and arrival == @arrival() { identical(result, self) }

  // For any other, once the leg that's under way is cut, nothing changes but when each leg is due.
  claim if succeeds and arrival != @arrival() {
    change = Stretch { from: max(now, @departure()), old_arrival: @arrival(), new_arrival: arrival }
    cut = cut_at(@legs, change.from)
    result.legs.size == cut.size and every i, leg in cut { change.turns(leg, result.legs[i]) }
  }

  from = max(now, @departure())
  if now >= @arrival() { fail :already_landed }
  if arrival <= from { fail :too_early }
  if arrival - @departure() > longest_flight { fail :too_long }
  if arrival == @arrival() { return self }

  stretch = Stretch { from, old_arrival: @arrival(), new_arrival: arrival }
  pieces = cut_at(@legs, from)
  legs = pieces.map(leg => leg.stretched(stretch))
  proof events.legs_are_in_order(pieces)
  proof stretched_legs_are_a_flight(pieces, legs, stretch)
  Route { legs, known_events: events.search(legs) }
}

// Returns the same flight, with any leg that's under way at the given time cut in two there.
fn cut_at(legs: [Leg], time: Moment) -> List<Leg> {
  proved require is_flight(legs)

  claim is_flight(result)
  claim result[0].start.moment == legs[0].start.moment
    and result[result.size - 1].end.moment == legs[legs.size - 1].end.moment
  claim result.size == legs.size + if legs.any(leg => leg.is_under_way(time)) { 1 } else { 0 }
  claim every i, leg in legs {
    if leg.is_under_way(time) {
      leg.is_cut_into(result[i], result[i + 1], time)
    } else {
      identical(leg, result[if leg.start.moment < time { i } else { i + result.size - legs.size }])
    }
  }

  proof events.legs_are_in_order(legs)
  at = legs.find_where(leg => leg.is_under_way(time)) else return legs
  legs[..at] + [legs[at].before(time), legs[at].after(time)] + legs[at + 1..]
}

fn Leg.is_under_way(self, time: Moment) -> Bool { @start < Instant(time) < @end }

fn Leg.before(self, time: Moment) -> Leg {
  Leg { ..self, end: Instant(time), end_progress: @progress(time) }
}

fn Leg.after(self, time: Moment) -> Leg {
  Leg { ..self, start: Instant(time), start_progress: @progress(time) }
}

fn Leg.stretched(self, stretch: Stretch) -> Leg {
  claim if @end <= Instant(stretch.old_arrival) { stretch.turns(self, result) }

  Leg { ..self, start: stretch.move(@start), end: stretch.move(@end) }
}

data Stretch { from: Moment, old_arrival: Moment, new_arrival: Moment }
  where from < old_arrival and from < new_arrival

// Returns when a point of the flight is now due, given when it was. It's rounded down to a
// picosecond, so nothing but the end of the last leg is ever moved to the arrival.
fn Stretch.move(self, time: Instant) -> Instant {
  claim if time <= Instant(@old_arrival) { @moves(time, result) }

  if time.moment < @from { return time }

  old_wait = time.picoseconds_since(@from)
  wait = Int(old_wait * (@new_arrival - @from).micros() / (@old_arrival - @from).micros())
  prove if time <= Instant(@old_arrival) {
    0 <= wait <= Instant(@new_arrival).picoseconds_since(@from)
  }

  Instant.after(@from, wait)
}

// A point is due the same part of the way to the new arrival as it was to the old one. Both waits
// are in picoseconds from the start of the stretch, so a negative one is in the past.
spec fn Stretch.new_wait(self, old_wait: Int) -> Int {
  if old_wait < 0 { return old_wait }
  old_wait * (@new_arrival - @from).micros() / (@old_arrival - @from).micros()
}

spec fn Stretch.moves(self, time: Instant, to: Instant) -> Bool {
  to.picoseconds_since(@from) == @new_wait(time.picoseconds_since(@from))
}

// The second leg is the first, with nothing changed but when it's due.
spec fn Stretch.turns(self, leg: Leg, into: Leg) -> Bool {
  into.shares_way_with(leg)
    and identical((into.start_progress, into.end_progress), (leg.start_progress, leg.end_progress))
    and @moves(leg.start, into.start)
    and @moves(leg.end, into.end)
}

// The same progress is the same place and altitude on both legs.
spec fn Leg.shares_way_with(self, other: Leg) -> Bool {
  identical((@origin, @arc, @left), (other.origin, other.arc, other.left))
    and identical((@start_altitude, @end_altitude), (other.start_altitude, other.end_altitude))
}

spec fn Leg.is_cut_into(self, head: Leg, tail: Leg, time: Moment) -> Bool {
  (head.shares_way_with(self) and tail.shares_way_with(self))
    and (head.start == @start and head.end == Instant(time) and tail.end == @end)
    and identical((head.start_progress, head.end_progress), (@start_progress, @progress(time)))
    and identical((tail.start_progress, tail.end_progress), (@progress(time), @end_progress))
}

// The flight lands at the very same place.
pub proof fn new_arrival_keeps_the_airport(route: Route, now: Moment, arrival: Moment) {
  claim if route.with_arrival(now, arrival) returns next {
    if route.place_at(route.arrival()) returns airport and next.place_at(arrival) returns landing {
      identical(landing, airport)
    }
  }

  if route.with_arrival(now, arrival) returns next {
    (last, next_last) = (route.legs[route.legs.size - 1], next.legs[next.legs.size - 1])
    prove next_last.shares_way_with(last) and identical(next_last.end_progress, last.end_progress)
    prove identical(next_last.up_after(next_last.end_progress), last.up_after(last.end_progress))
    lands_where_its_legs_end(route)
    lands_where_its_legs_end(next)
  }
}

// At every time up to now, the aircraft is between the same two waypoints as it was, and within a
// trillionth of the way. Even on a leg of half the world, that's 0.02 mm.
pub proof fn new_arrival_makes_no_jump(
  route: Route,
  now: Moment,
  arrival: Moment,
  time: Moment,
  at: Size,
) {
  require at < route.legs.size, is_flown(route.legs, at, time), time <= max(now, route.departure())

  claim if route.with_arrival(now, arrival) returns next {
    at < next.legs.size
      and is_flown(next.legs, at, time)
      and next.legs[at].shares_way_with(route.legs[at])
      and (next.legs[at].progress(time) - route.legs[at].progress(time)).abs() <= 1e-12
  }

  if arrival == route.arrival() {
    progress_is_finite(route.legs[at], time)
  } else if route.with_arrival(now, arrival) returns next {
    (leg, from) = (route.legs[at], max(now, route.departure()))
    stretch = Stretch { from, old_arrival: route.arrival(), new_arrival: arrival }
    past_is_kept(leg, cut_at(route.legs, from)[at], next.legs[at], stretch, time)
  }
}
