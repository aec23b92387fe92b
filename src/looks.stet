// What it means that no sunrise or sunset is missed or made up. Only claims and tests use this.

part of events

// A passenger looks out at each waypoint, and every second after it. There's an event at just those
// looks that find the sun up when the one before found it down, or the other way around.
spec fn match_every_look(events: [SunEvent], legs: [Leg]) -> Bool {
  opaque

  every at in 0..legs.size {
    every look: Moment { match_look(events, legs, at, look) }
  }
}

spec fn match_look(events: [SunEvent], legs: [Leg], at: Int, look: Moment) -> Bool {
  opaque

  require 0 <= at < legs.size

  leg = legs[at]
  if leg.start.moment <= look < leg.end.moment and is_look(leg, look) {
    next = min(look + 1s, leg.end.moment)
    has_changed = (clearance_seen(legs, at, look) > 0.0) != (clearance_at(leg, next) > 0.0)
    has_changed == has_event_at(events, next)
  }
}

spec fn is_look(leg: Leg, time: Moment) -> Bool {
  time == leg.end.moment or (time - leg.start.moment) % 1s == 0s
}

spec fn has_event_at(events: [SunEvent], time: Moment) -> Bool {
  any event in events { event.time == time }
}

// A look at a waypoint belongs to the leg that ends there, or to the first if several end at once.
spec fn clearance_seen(legs: [Leg], at: Int, time: Moment) -> F64 {
  require 0 <= at < legs.size

  if at > 0 and time == legs[at].start.moment {
    clearance_seen(legs, at - 1, time)
  } else {
    clearance_at(legs[at], time)
  }
}

// The geometry that the search relies on when it skips looks. The prover can't follow trigonometry,
// so this is a condition of the claim, and the tests try it.
spec fn is_smooth(legs: [Leg]) -> Bool {
  opaque

  (every leg in legs {
    if leg.start.moment < leg.end.moment { is_smooth_leg(leg) }
  })
    and (every at in 1..legs.size {
      if legs[at - 1].is_seen_to_end() { meet_smoothly(legs[at - 1], legs[at]) }
    })
}

spec fn is_smooth_leg(leg: Leg) -> Bool {
  opaque

  every span: Span {
    if span.is_in(leg) { moves_smoothly(leg, span) }
  }
}

data Span { first: Moment, middle: Moment, last: Moment }

fn Span.is_in(self, leg: Leg) -> Bool {
  leg.start.moment <= @first <= @middle <= @last <= leg.end.moment
}

const rounding = 1e-5                   // In degrees.
const turning_speed = 360.5 / 86_400.0  // At most, in degrees a second.

// The sun's height changes no faster than the Earth turns and the aircraft travels, and the horizon
// dips only one way.
fn moves_smoothly(leg: Leg, span: Span) -> Bool {
  (first, middle) = (sky_at(leg, span.first), sky_at(leg, span.middle))
  last = sky_at(leg, span.last)
  (0.0 <= leg.arc <= 4.0 and first.is_in_range() and middle.is_in_range() and last.is_in_range())
    and (middle.height - first.height).abs()
      <= (turning_speed + ground_speed(leg)) * (span.middle - span.first).float_seconds() + rounding
    and (middle.dip - first.dip).abs() <= (last.dip - first.dip).abs() + rounding
}

// The sun doesn't jump at a waypoint.
fn meet_smoothly(leg: Leg, next: Leg) -> Bool {
  (clearance_at(leg, next.start.moment) - clearance_at(next, next.start.moment)).abs() <= rounding
}

// In degrees a second. It's kept apart from the code's, so that one slip can't change both.
fn ground_speed(leg: Leg) -> F64 {
  lag = F64(Int(leg.end.lag) - Int(leg.start.lag)) * 1e-12
  degrees = (leg.arc * (leg.end_progress - leg.start_progress).abs()).to_degrees()
  degrees / ((leg.end.moment - leg.start.moment).float_seconds() + lag)
}

data Sky { height: F64, dip: F64 }

fn sky_at(leg: Leg, time: Moment) -> Sky {
  Sky { height: sun.height(leg.up_at(time), time), dip: horizon_dip(leg.altitude_at(time)) }
}

fn Sky.is_in_range(self) -> Bool { @height.abs() <= 91.0 and @dip.abs() <= 91.0 }
