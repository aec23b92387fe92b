// What it means that no sunrise or sunset is missed or made up. Only claims and tests use this.

part of search

// A passenger looks out at each waypoint, and every second after it. There's an event at just those
// looks that find the sun up when the one before found it down, or the other way around.
spec fn match_every_look(events: [SunEvent], pieces: [Piece]) -> Bool {
  opaque

  every at in 0..pieces.size {
    every look: Moment { match_look(events, pieces, at, look) }
  }
}

spec fn match_look(events: [SunEvent], pieces: [Piece], at: Int, look: Moment) -> Bool {
  opaque

  require 0 <= at < pieces.size

  piece = pieces[at]
  if piece.start.moment <= look < piece.end.moment and is_look(piece, look) {
    next = min(look + 1s, piece.end.moment)
    has_changed = (clearance_seen(pieces, at, look) > 0.0) != (clearance_at(piece, next) > 0.0)
    has_changed == has_event_at(events, next)
  }
}

spec fn is_look(piece: Piece, time: Moment) -> Bool {
  time == piece.end.moment or (time - piece.start.moment) % 1s == 0s
}

spec fn has_event_at(events: [SunEvent], time: Moment) -> Bool {
  any event in events { event.time == time }
}

// A look at a waypoint belongs to the piece that ends there, or to the first if several end at
// once.
spec fn clearance_seen(pieces: [Piece], at: Int, time: Moment) -> F64 {
  require 0 <= at < pieces.size

  if at > 0 and time == pieces[at].start.moment {
    clearance_seen(pieces, at - 1, time)
  } else {
    clearance_at(pieces[at], time)
  }
}

// The geometry that the search relies on when it skips looks. The prover can't follow trigonometry,
// so this is a condition of the claim, and the tests try it.
spec fn is_smooth(pieces: [Piece]) -> Bool {
  opaque

  (every piece in pieces {
    if piece.start.moment < piece.end.moment { is_smooth_piece(piece) }
  })
    and (every at in 1..pieces.size {
      if pieces[at - 1].is_seen_to_end() { meet_smoothly(pieces[at - 1], pieces[at]) }
    })
}

spec fn is_smooth_piece(piece: Piece) -> Bool {
  opaque

  every times: ThreeTimes {
    if times.are_in(piece) { moves_smoothly(piece, times) }
  }
}

data ThreeTimes { first: Moment, middle: Moment, last: Moment }

fn ThreeTimes.are_in(self, piece: Piece) -> Bool {
  piece.start.moment <= @first <= @middle <= @last <= piece.end.moment
}

const rounding = 1e-5                   // In degrees.
const turning_speed = 360.5 / 86_400.0  // At most, in degrees a second.

// The sun's height changes no faster than the Earth turns and the aircraft travels, and the horizon
// dips only one way.
fn moves_smoothly(piece: Piece, times: ThreeTimes) -> Bool {
  (first, middle) = (sky_at(piece, times.first), sky_at(piece, times.middle))
  last = sky_at(piece, times.last)
  (0.0 <= piece.leg.arc <= 4.0
      and first.is_in_range()
      and middle.is_in_range()
      and last.is_in_range())
    and (middle.height - first.height).abs()
      <= (turning_speed + ground_speed(piece)) * (times.middle - times.first).float_seconds()
        + rounding
    and (middle.dip - first.dip).abs() <= (last.dip - first.dip).abs() + rounding
}

// The sun doesn't jump at a waypoint.
fn meet_smoothly(piece: Piece, next: Piece) -> Bool {
  (clearance_at(piece, next.start.moment) - clearance_at(next, next.start.moment)).abs() <= rounding
}

// In degrees a second. It's kept apart from the code's, so that one slip can't change both.
fn ground_speed(piece: Piece) -> F64 {
  lag = F64(Int(piece.end.lag) - Int(piece.start.lag)) * 1e-12
  degrees = (piece.leg.arc * (piece.end_progress - piece.start_progress).abs()).to_degrees()
  degrees / ((piece.end.moment - piece.start.moment).float_seconds() + lag)
}

data Sky { height: F64, dip: F64 }

fn sky_at(piece: Piece, time: Moment) -> Sky {
  Sky { height: sun.height(piece.up_at(time), time), dip: horizon_dip(piece.altitude_at(time)) }
}

fn Sky.is_in_range(self) -> Bool { @height.abs() <= 91.0 and @dip.abs() <= 91.0 }
