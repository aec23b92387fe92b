// Follows a new arrival time, by stretching or squeezing the rest of a route evenly in time.

part of route

pub type ArrivalError = already_landed | too_early | too_long

ArrivalError is Shown {
  fn text(self) -> Text {
    match self {
      :already_landed => "the flight has already landed"
      :too_early => "the new arrival has to be later than both now and the departure"
      :too_long => "the new arrival is more than {longest_flight / 1h} hours after the departure"
    }
  }
}

// Returns the route as it stands with a new arrival time. Up to now, the flight is as it was. The
// rest follows the same path, evenly faster or slower.
pub fn Route.with_arrival(self, now: Moment, arrival: Moment) -> Route fails ArrivalError {
  claim if fails problem {
    match problem {
      :already_landed => now >= @arrival()
      :too_early => arrival <= now or arrival <= @departure()
      :too_long => arrival - @departure() > 48h
    }
  }

  claim if succeeds {
    now < @arrival() and now < arrival and 0s < arrival - @departure() <= 48h
  }

  claim if succeeds {
    result.departure() == @departure() and result.arrival() == arrival
  }

  // An arrival that the route already has leaves no trace, so it can't affect any later call.
  claim if succeeds and arrival == @arrival() { identical(result, self) }

  // For any other, once the piece that's under way is cut, nothing changes but when each piece is
  // due.
  claim if succeeds and arrival != @arrival() {
    change = Stretch { from: max(now, @departure()), old_arrival: @arrival(), new_arrival: arrival }
    unmoved = cut_at(@pieces, change.from)
    result.pieces.size == unmoved.size
      and every i, piece in unmoved { change.turns(piece, result.pieces[i]) }
  }

  from = max(now, @departure())
  if now >= @arrival() { fail :already_landed }
  if arrival <= from { fail :too_early }
  if arrival - @departure() > longest_flight { fail :too_long }
  if arrival == @arrival() { return self }

  stretch = Stretch { from, old_arrival: @arrival(), new_arrival: arrival }
  cut = cut_at(@pieces, from)
  pieces = cut.map(piece => stretch.apply(piece))
  proof pieces_are_in_order(cut)
  proof stretched_pieces_are_a_flight(cut, pieces, stretch)
  Route { pieces, known_events: search(pieces) }
}

// Returns the same flight, with any piece that's under way at the given time cut in two there.
fn cut_at(pieces: [Piece], time: Moment) -> List<Piece> {
  proved require is_flight(pieces)

  claim is_flight(result)
  claim result[0].start.moment == pieces[0].start.moment
    and result[result.size - 1].end.moment == pieces[pieces.size - 1].end.moment
  claim result.size
    == pieces.size + if pieces.any(piece => piece.is_under_way(time)) { 1 } else { 0 }
  claim every i, piece in pieces {
    if piece.is_under_way(time) {
      piece.is_cut_into(result[i], result[i + 1], time)
    } else {
      identical(
        piece,
        result[if piece.start.moment < time { i } else { i + result.size - pieces.size }],
      )
    }
  }

  proof pieces_are_in_order(pieces)
  at = pieces.find_where(piece => piece.is_under_way(time)) else return pieces
  pieces[..at] + [pieces[at].before(time), pieces[at].after(time)] + pieces[at + 1..]
}

data Stretch { from: Moment, old_arrival: Moment, new_arrival: Moment }
  where from < old_arrival and from < new_arrival

fn Stretch.apply(self, piece: Piece) -> Piece {
  claim if piece.end <= Instant(@old_arrival) { @turns(piece, result) }

  Piece { ..piece, start: @move(piece.start), end: @move(piece.end) }
}

// Returns when a point of the flight is now due, given when it was. It's rounded down to a
// picosecond, so nothing but the end of the last piece is ever moved to the arrival.
fn Stretch.move(self, time: Instant) -> Instant {
  claim if time <= Instant(@old_arrival) { @moves(time, result) }

  if time.moment < @from { return time }

  old_wait = time.picoseconds_since(@from)
  wait = Int(old_wait * (@new_arrival - @from).micros() / (@old_arrival - @from).micros())
  prove if time <= Instant(@old_arrival) {
    0 <= wait <= Instant(@new_arrival).picoseconds_since(@from)
  }

  Instant.after(@from, wait)
}

// A point is due the same part of the way to the new arrival as it was to the old one. Both waits
// are in picoseconds from the start of the stretch, so a negative one is in the past.
spec fn Stretch.new_wait(self, old_wait: Int) -> Int {
  if old_wait < 0 { return old_wait }
  old_wait * (@new_arrival - @from).micros() / (@old_arrival - @from).micros()
}

spec fn Stretch.moves(self, time: Instant, to: Instant) -> Bool {
  to.picoseconds_since(@from) == @new_wait(time.picoseconds_since(@from))
}

// The second piece is the first, with nothing changed but when it's due.
spec fn Stretch.turns(self, piece: Piece, into: Piece) -> Bool {
  identical(into.leg, piece.leg)
    and identical(
      (into.start_progress, into.end_progress),
      (piece.start_progress, piece.end_progress),
    )
    and @moves(piece.start, into.start)
    and @moves(piece.end, into.end)
}

// The flight lands at the very same place.
pub proof fn new_arrival_keeps_the_airport(route: Route, now: Moment, arrival: Moment) {
  claim if route.with_arrival(now, arrival) returns next {
    if route.place_at(route.arrival()) returns airport and next.place_at(arrival) returns landing {
      identical(landing, airport)
    }
  }

  if route.with_arrival(now, arrival) returns next {
    (last, next_last) = (route.pieces[route.pieces.size - 1], next.pieces[next.pieces.size - 1])
    prove identical(next_last.leg, last.leg)
      and identical(next_last.end_progress, last.end_progress)
    lands_where_its_pieces_end(route)
    lands_where_its_pieces_end(next)
  }
}

// At every time up to now, the aircraft is on the same leg as it was, and within a trillionth of
// the way. Even on a leg of half the world, that's 0.02 mm.
pub proof fn new_arrival_makes_no_jump(
  route: Route,
  now: Moment,
  arrival: Moment,
  time: Moment,
  at: Size,
) {
  require at < route.pieces.size,
    is_flown(route.pieces, at, time),
    time <= max(now, route.departure())

  claim if route.with_arrival(now, arrival) returns next {
    at < next.pieces.size
      and is_flown(next.pieces, at, time)
      and identical(next.pieces[at].leg, route.pieces[at].leg)
      and (next.pieces[at].progress(time) - route.pieces[at].progress(time)).abs() <= 1e-12
  }

  if arrival == route.arrival() {
    progress_is_finite(route.pieces[at], time)
  } else if route.with_arrival(now, arrival) returns next {
    (piece, from) = (route.pieces[at], max(now, route.departure()))
    stretch = Stretch { from, old_arrival: route.arrival(), new_arrival: arrival }
    pieces_are_in_order(route.pieces)  // Without this step, the proof takes far longer.
    past_is_kept(piece, cut_at(route.pieces, from)[at], next.pieces[at], stretch, time)
  }
}
