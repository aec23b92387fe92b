// Follows a new arrival time, by stretching or squeezing the rest of a route evenly in time.

part of route

pub type ArrivalError = already_landed | too_early | too_long

ArrivalError is Shown {
  fn text(self) -> Text {
    match self {
      :already_landed => "the flight has already landed"
      :too_early => "the new arrival has to be later than both now and the departure"
      :too_long => "the new arrival is more than {longest_flight / 1h} hours after the departure"
    }
  }
}

// Returns the route as it stands with a new arrival time. Up to now, the flight is as it was. The
// rest follows the same path, evenly faster or slower.
pub fn Route.with_arrival(self, now: Moment, arrival: Moment) -> Route fails ArrivalError {
  from = max(now, @departure())
  if now >= @arrival() { fail :already_landed }
  if arrival <= from { fail :too_early }
  if arrival - @departure() > longest_flight { fail :too_long }

  stretch = Stretch { from, old_length: @arrival() - from, new_length: arrival - from }
  legs = cut_at(@legs, from).map(leg => leg.stretched(stretch))
  Route { legs, known_events: events.search(legs) }
}

// Returns the same flight, with any leg that's under way at the given time cut in two there.
fn cut_at(legs: [Leg], time: Moment) -> List<Leg> {
  at = legs.find_where(leg => leg.is_under_way(time)) else return legs
  legs[..at] + [legs[at].before(time), legs[at].after(time)] + legs[at + 1..]
}

fn Leg.is_under_way(self, time: Moment) -> Bool {
  @start < time and picoseconds(time, 0) < picoseconds(@end, @end_lag)
}

fn Leg.before(self, time: Moment) -> Leg {
  Leg { ..self, end: time, end_lag: 0, end_progress: @progress(time) }
}

fn Leg.after(self, time: Moment) -> Leg {
  Leg { ..self, start: time, start_lag: 0, start_progress: @progress(time) }
}

fn Leg.stretched(self, stretch: Stretch) -> Leg {
  (start, start_lag) = stretch.move(@start, @start_lag)
  (end, end_lag) = stretch.move(@end, @end_lag)
  Leg { ..self, start, start_lag, end, end_lag }
}

// From a given time on, a flight takes a new length of time in place of an old one.
data Stretch { from: Moment, old_length: Duration, new_length: Duration }
  where old_length > 0s and new_length > 0s

// Returns when a point of the flight is now due, given when it was. It's rounded down to a
// picosecond, so nothing but the end of the last leg is ever moved to the arrival.
fn Stretch.move(self, time: Moment, lag: Picoseconds) -> (Moment, Picoseconds) {
  if time < @from { return (time, lag) }

  old_wait = picoseconds(time, lag) - picoseconds(@from, 0)
  wait = Int(old_wait * @new_length.micros() / @old_length.micros())
  (@from + wait / 1_000_000 * 1us, u32(wait % 1_000_000))
}

fn picoseconds(time: Moment, lag: Picoseconds) -> i128 { i128(time.micros()) * 1_000_000 + lag }
