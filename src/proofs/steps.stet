// Proves that the search's long steps skip no look at which the sun would have risen or set.

part of search

spec fn match_looks_before(events: [SunEvent], pieces: [Piece], time: Moment) -> Bool {
  opaque

  if is_smooth(pieces) {
    every at in 0..pieces.size {
      every look: Moment { look >= time or match_look(events, pieces, at, look) }
    }
  }
}

// The sun stays on one side of the horizon from one time to the other.
spec fn is_steady(piece: Piece, from: Moment, to: Moment, is_up: Bool) -> Bool {
  opaque

  every time: Moment {
    if from <= time <= to { (clearance_at(piece, time) > 0.0) == is_up }
  }
}

// The search is at a time in a smooth piece, and knows the clearance there.
spec fn is_on_track(piece: Piece, time: Moment, clearance: F64) -> Bool {
  is_smooth_piece(piece)
    and piece.start.moment <= time < piece.end.moment
    and (clearance - clearance_at(piece, time)).abs() <= rounding
}

proof fn no_looks_left(events: [SunEvent], pieces: [Piece]) {
  require pieces.size > 0,
    are_joined(pieces),
    match_looks_before(events, pieces, pieces[pieces.size - 1].end.moment)

  claim if is_smooth(pieces) { match_every_look(events, pieces) }
}

proof fn stays_on_track(pieces: [Piece], at: Int, time: Moment) {
  require 0 <= at < pieces.size,
    are_joined(pieces),
    pieces[at].start.moment <= time < pieces[at].end.moment

  // `is_look_stale` is ordinary code, so its list can't be as long as a proof's can.
  require pieces.size <= Size.max_items()

  claim if is_smooth(pieces) and not is_look_stale(pieces, at, time) {
    is_on_track(pieces[at], time, clearance_seen(pieces, at, time))
  }

  if not is_smooth(pieces) or is_look_stale(pieces, at, time) { return }
  prove is_smooth_piece(pieces[at])
  if at > 0 and time == pieces[at].start.moment {
    prove meet_smoothly(pieces[at - 1], pieces[at])
    prove identical(clearance_seen(pieces, at - 1, time), clearance_at(pieces[at - 1], time))
  } else {
    prove moves_smoothly(pieces[at], ThreeTimes { first: time, middle: time, last: time })
    clearance_is_finite(sky_at(pieces[at], time))
  }
}

// One step of the search goes from `from` to `to`, and turns the events `before` into `after`.
proof fn step_matches_looks(
  before: [SunEvent],
  after: [SunEvent],
  pieces: [Piece],
  at: Int,
  from: Moment,
  to: Moment,
) {
  require 0 <= at < pieces.size,
    are_joined(pieces),
    pieces[at].start.moment <= from < to <= pieces[at].end.moment

  spec piece = pieces[at]
  spec was_up = clearance_seen(pieces, at, from) > 0.0
  spec has_changed = was_up != (clearance_at(piece, to) > 0.0)

  require is_look(piece, from), is_look(piece, to), match_looks_before(before, pieces, from)
  require every event in before { event.time <= from }
  require if has_changed { adds_one_at(before, after, to) } else { identical(after, before) }
  require if is_smooth(pieces) {
    to == min(from + 1s, piece.end.moment) or is_steady(piece, from, to, was_up)
  }

  claim match_looks_before(after, pieces, to)

  if not is_smooth(pieces) { return }
  pieces_are_in_order(pieces)

  prove every i in 0..pieces.size {
    every look: Moment { look >= to or match_look(after, pieces, i, look) }
  } by {
    if look < to
        and pieces[i].start.moment <= look < pieces[i].end.moment
        and is_look(pieces[i], look) {
      if look < from {
        // A new event is too late to matter to an earlier look.
        prove match_look(before, pieces, i, look)
      } else {
        // A short step has just one look, and in a long one nothing changes.
        prove i == at and (look == from or not has_changed)
      }
    }
  }
}

spec fn adds_one_at(before: [SunEvent], after: [SunEvent], time: Moment) -> Bool {
  after.last() is some(event) and event.time == time and identical(after, before + [event])
}

proof fn long_step_is_steady(piece: Piece, from: Moment, clearance: F64, seconds: Int) {
  spec allowance = clearance.abs() / 2.0
  spec to = min(from + seconds * 1s, piece.end.moment)

  require is_on_track(piece, from, clearance)
  require (allowance / (sun_speed + ground_speed(piece))).to_int() is some(most)
    and 1 < seconds <= most
  require (sky_at(piece, to).dip - sky_at(piece, from).dip).abs() <= allowance

  claim is_steady(piece, from, to, clearance > 0.0)

  prove every time: Moment {
    if from <= time <= to { (clearance_at(piece, time) > 0.0) == (clearance > 0.0) }
  } by {
    (first, middle) = (sky_at(piece, from), sky_at(piece, time))
    prove moves_smoothly(piece, ThreeTimes { first: from, middle: time, last: to })
    clearance_is_in_range(first, clearance)
    speed_is_in_range(piece)
    step_uses_its_allowance(allowance, ground_speed(piece), seconds, time - from)
    sign_is_kept(
      first,
      middle,
      sky_at(piece, to).dip,
      clearance,
      (turning_speed + ground_speed(piece)) * (time - from).float_seconds(),
    )
  }
}

spec fn Sky.clearance(self) -> F64 { @height + first_gleam + @dip }

proof fn clearance_is_finite(sky: Sky) {
  require sky.is_in_range()

  claim (sky.clearance() - sky.clearance()).abs() <= rounding
}

proof fn clearance_is_in_range(sky: Sky, clearance: F64) {
  require sky.is_in_range(), (clearance - sky.clearance()).abs() <= rounding

  claim clearance.abs() <= 200.0 and 0.0 <= clearance.abs() / 2.0 <= 101.0
}

proof fn speed_is_in_range(piece: Piece) {
  require 0.0 <= piece.leg.arc <= 4.0, piece.start.moment < piece.end.moment

  claim 0.0 <= ground_speed(piece) <= 1e15

  prove 9e-13 <= piece.seconds() <= 1e13
}

// `sun_speed` is a little too fast, which leaves room for rounding in a step of two seconds or
// more.
proof fn step_uses_its_allowance(allowance: F64, ground: F64, seconds: Int, elapsed: Duration) {
  require 0.0 <= allowance <= 101.0, 0.0 <= ground <= 1e15, 0s <= elapsed <= seconds * 1s
  require (allowance / (sun_speed + ground)).to_int() is some(most) and 1 < seconds <= most

  claim 0.0 <= (turning_speed + ground) * elapsed.float_seconds() <= allowance - 3.2 * rounding

  speed = sun_speed + ground
  prove F64(seconds) <= allowance / speed
}

proof fn sign_is_kept(first: Sky, middle: Sky, last_dip: F64, clearance: F64, travel: F64) {
  require first.is_in_range(),
    middle.is_in_range(),
    last_dip.abs() <= 91.0,
    clearance.abs() <= 200.0
  require (clearance - first.clearance()).abs() <= rounding
  require 0.0 <= travel <= clearance.abs() / 2.0 - 3.2 * rounding
  require (middle.height - first.height).abs() <= travel + rounding
  require (middle.dip - first.dip).abs() <= (last_dip - first.dip).abs() + rounding
  require (last_dip - first.dip).abs() <= clearance.abs() / 2.0

  claim (middle.clearance() > 0.0) == (clearance > 0.0)
}
