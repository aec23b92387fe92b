// When each part of a leg is flown, and how those pieces make up a flight.

import ./globe { Vector }
import ./instant { Instant }
import ./leg { Leg }
import ./plan { Waypoint }

// How far the aircraft is along a leg.
internal type Progress = F64 where 0.0 <= it <= 1.0

// A part of a leg that's flown at one speed. As planned, each leg is one piece, and a new arrival
// cuts the piece that's under way in two. Both keep the whole leg, so a cut can't move the path.
internal data Piece {
  leg: Leg,
  start: Instant,
  end: Instant,
  start_progress: Progress = 0.0,
  end_progress: Progress = 1.0,
} where start <= end

// Whether there's a Moment at which this piece is being flown, and is right at its end.
internal fn Piece.is_seen_to_end(self) -> Bool { @start.moment < @end.moment and @end.is_whole() }

internal fn Piece.seconds(self) -> F64 { @end.seconds_since(@start) }

// Returns the part of the leg that has been flown, from 0 to 1.
internal fn Piece.progress(self, time: Moment) -> F64 {
  if time == @start.moment { return @start_progress }
  part_way(@start_progress, @end_progress, Instant(time).seconds_since(@start) / @seconds())
}

internal fn part_way(from: F64, to: F64, share: F64) -> F64 {
  if share == 1.0 { return to }  // The sum below could be rounded past it.
  from + (to - from) * share
}

// In degrees a second.
internal fn Piece.ground_speed(self) -> F64 {
  (@leg.arc * (@end_progress - @start_progress).abs()).to_degrees() / @seconds()
}

// Returns the unit vector that points to the aircraft.
internal fn Piece.up_at(self, time: Moment) -> Vector { @leg.up_after(@progress(time)) }

internal fn Piece.altitude_at(self, time: Moment) -> F64 { @leg.altitude_after(@progress(time)) }

internal fn Piece.is_under_way(self, time: Moment) -> Bool { @start < Instant(time) < @end }

internal fn Piece.before(self, time: Moment) -> Piece {
  Piece { ..self, end: Instant(time), end_progress: @progress(time) }
}

internal fn Piece.after(self, time: Moment) -> Piece {
  Piece { ..self, start: Instant(time), start_progress: @progress(time) }
}

internal spec fn Piece.is_cut_into(self, head: Piece, tail: Piece, time: Moment) -> Bool {
  (identical(head.leg, @leg) and identical(tail.leg, @leg))
    and (head.start == @start and head.end == Instant(time) and tail.end == @end)
    and identical((head.start_progress, head.end_progress), (@start_progress, @progress(time)))
    and identical((tail.start_progress, tail.end_progress), (@progress(time), @end_progress))
}

// The piece is the whole flight from one waypoint to the other.
internal spec fn Piece.joins(self, from: Waypoint, to: Waypoint) -> Bool {
  (@start == Instant(from.time) and @end == Instant(to.time))
    and identical((@start_progress, @end_progress), (0.0, 1.0))
    and @leg.is_between(from, to)
}

// The pieces go from an exact departure to an exact arrival, with no gaps.
internal spec fn is_flight(pieces: [Piece]) -> Bool {
  pieces.size > 0
    and are_joined(pieces)
    and pieces[0].start.is_whole()
    and pieces[pieces.size - 1].is_seen_to_end()
}

// Each piece starts when the one before it ends.
internal spec fn are_joined(pieces: [Piece]) -> Bool {
  every i in 1..pieces.size { pieces[i].start == pieces[i - 1].end }
}

// Whether a piece is the one being flown. At a waypoint, that's the piece that ends there, if any
// does.
internal spec fn is_flown(pieces: [Piece], at: Int, time: Moment) -> Bool {
  require 0 <= at < pieces.size

  pieces[at].start.moment < time <= pieces[at].end.moment
    or (at == 0 and time == pieces[at].start.moment)
}

internal proof fn one_piece_joins(piece: Piece, other: Piece, from: Waypoint, to: Waypoint) {
  require piece.joins(from, to), other.joins(from, to)

  claim identical(piece, other)
}

internal proof fn pieces_are_in_order(pieces: [Piece]) {
  require are_joined(pieces)

  claim every later in 0..pieces.size {
    every at in 0..later { pieces[at].end.moment <= pieces[later].start.moment }
  }

  if pieces.size > 0 { pieces_are_in_order(pieces[..pieces.size - 1]) }
}
