// Proves that the search's long steps skip no look at which the sun would have risen or set.

part of events

spec fn match_looks_before(events: [SunEvent], legs: [Leg], time: Moment) -> Bool {
  opaque

  if is_smooth(legs) {
    every at in 0..legs.size {
      every look: Moment { look >= time or match_look(events, legs, at, look) }
    }
  }
}

// The sun stays on one side of the horizon from one time to the other.
spec fn is_steady(leg: Leg, from: Moment, to: Moment, is_up: Bool) -> Bool {
  opaque

  every time: Moment {
    if from <= time <= to { (clearance_at(leg, time) > 0.0) == is_up }
  }
}

// The search is at a time in a smooth leg, and knows the clearance there.
spec fn is_on_track(leg: Leg, time: Moment, clearance: F64) -> Bool {
  is_smooth_leg(leg)
    and leg.start.moment <= time < leg.end.moment
    and (clearance - clearance_at(leg, time)).abs() <= rounding
}

proof fn no_looks_left(events: [SunEvent], legs: [Leg]) {
  require legs.size > 0,
    are_joined(legs),
    match_looks_before(events, legs, legs[legs.size - 1].end.moment)

  claim if is_smooth(legs) { match_every_look(events, legs) }
}

proof fn stays_on_track(legs: [Leg], at: Int, time: Moment) {
  require 0 <= at < legs.size, are_joined(legs), legs[at].start.moment <= time < legs[at].end.moment

  // `is_look_stale` is ordinary code, so its list can't be as long as a proof's can.
  require legs.size <= Size.max_items()

  claim if is_smooth(legs) and not is_look_stale(legs, at, time) {
    is_on_track(legs[at], time, clearance_seen(legs, at, time))
  }

  if not is_smooth(legs) or is_look_stale(legs, at, time) { return }
  prove is_smooth_leg(legs[at])
  if at > 0 and time == legs[at].start.moment {
    prove meet_smoothly(legs[at - 1], legs[at])
    prove identical(clearance_seen(legs, at - 1, time), clearance_at(legs[at - 1], time))
  } else {
    prove moves_smoothly(legs[at], Span { first: time, middle: time, last: time })
    clearance_is_finite(sky_at(legs[at], time))
  }
}

// One step of the search goes from `from` to `to`, and turns the events `before` into `after`.
proof fn step_matches_looks(
  before: [SunEvent],
  after: [SunEvent],
  legs: [Leg],
  at: Int,
  from: Moment,
  to: Moment,
) {
  require 0 <= at < legs.size,
    are_joined(legs),
    legs[at].start.moment <= from < to <= legs[at].end.moment

  spec leg = legs[at]
  spec was_up = clearance_seen(legs, at, from) > 0.0
  spec has_changed = was_up != (clearance_at(leg, to) > 0.0)

  require is_look(leg, from), is_look(leg, to), match_looks_before(before, legs, from)
  require every event in before { event.time <= from }
  require if has_changed { adds_one_at(before, after, to) } else { identical(after, before) }
  require if is_smooth(legs) {
    to == min(from + 1s, leg.end.moment) or is_steady(leg, from, to, was_up)
  }

  claim match_looks_before(after, legs, to)

  if not is_smooth(legs) { return }
  legs_are_in_order(legs)

  prove every i in 0..legs.size {
    every look: Moment { look >= to or match_look(after, legs, i, look) }
  } by {
    if look < to and legs[i].start.moment <= look < legs[i].end.moment and is_look(legs[i], look) {
      if look < from {
        // A new event is too late to matter to an earlier look.
        prove match_look(before, legs, i, look)
      } else {
        // A short step has just one look, and in a long one nothing changes.
        prove i == at and (look == from or not has_changed)
      }
    }
  }
}

spec fn adds_one_at(before: [SunEvent], after: [SunEvent], time: Moment) -> Bool {
  after.last() is some(event) and event.time == time and identical(after, before + [event])
}

proof fn long_step_is_steady(leg: Leg, from: Moment, clearance: F64, seconds: Int) {
  spec allowance = clearance.abs() / 2.0
  spec to = min(from + seconds * 1s, leg.end.moment)

  require is_on_track(leg, from, clearance)
  require (allowance / (sun_speed + ground_speed(leg))).to_int() is some(most)
    and 1 < seconds <= most
  require (sky_at(leg, to).dip - sky_at(leg, from).dip).abs() <= allowance

  claim is_steady(leg, from, to, clearance > 0.0)

  prove every time: Moment {
    if from <= time <= to { (clearance_at(leg, time) > 0.0) == (clearance > 0.0) }
  } by {
    (first, middle) = (sky_at(leg, from), sky_at(leg, time))
    prove moves_smoothly(leg, Span { first: from, middle: time, last: to })
    clearance_is_in_range(first, clearance)
    speed_is_in_range(leg)
    step_uses_its_allowance(allowance, ground_speed(leg), seconds, time - from)
    sign_is_kept(
      first,
      middle,
      sky_at(leg, to).dip,
      clearance,
      (turning_speed + ground_speed(leg)) * (time - from).float_seconds(),
    )
  }
}

spec fn Sky.clearance(self) -> F64 { @height + first_gleam + @dip }

proof fn clearance_is_finite(sky: Sky) {
  require sky.is_in_range()

  claim (sky.clearance() - sky.clearance()).abs() <= rounding
}

proof fn clearance_is_in_range(sky: Sky, clearance: F64) {
  require sky.is_in_range(), (clearance - sky.clearance()).abs() <= rounding

  claim clearance.abs() <= 200.0 and 0.0 <= clearance.abs() / 2.0 <= 101.0
}

proof fn speed_is_in_range(leg: Leg) {
  require 0.0 <= leg.arc <= 4.0, leg.start.moment < leg.end.moment

  claim 0.0 <= ground_speed(leg) <= 1e15

  prove 9e-13 <= leg.seconds() <= 1e13
}

// `sun_speed` is a little too fast, which leaves room for rounding in a step of two seconds or
// more.
proof fn step_uses_its_allowance(allowance: F64, ground: F64, seconds: Int, elapsed: Duration) {
  require 0.0 <= allowance <= 101.0, 0.0 <= ground <= 1e15, 0s <= elapsed <= seconds * 1s
  require (allowance / (sun_speed + ground)).to_int() is some(most) and 1 < seconds <= most

  claim 0.0 <= (turning_speed + ground) * elapsed.float_seconds() <= allowance - 3.2 * rounding

  speed = sun_speed + ground
  prove F64(seconds) <= allowance / speed
}

proof fn sign_is_kept(first: Sky, middle: Sky, last_dip: F64, clearance: F64, travel: F64) {
  require first.is_in_range(),
    middle.is_in_range(),
    last_dip.abs() <= 91.0,
    clearance.abs() <= 200.0
  require (clearance - first.clearance()).abs() <= rounding
  require 0.0 <= travel <= clearance.abs() / 2.0 - 3.2 * rounding
  require (middle.height - first.height).abs() <= travel + rounding
  require (middle.dip - first.dip).abs() <= (last_dip - first.dip).abs() + rounding
  require (last_dip - first.dip).abs() <= clearance.abs() / 2.0

  claim (middle.clearance() > 0.0) == (clearance > 0.0)
}
