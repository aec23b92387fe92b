// Proves what cutting and stretching do to a flight's pieces.

part of route

proof fn stretched_pieces_are_a_flight(pieces: [Piece], stretched: [Piece], stretch: Stretch) {
  require is_flight(pieces),
    pieces[0].start.moment <= stretch.from,
    pieces[pieces.size - 1].end.moment == stretch.old_arrival
  require stretched.size == pieces.size
  require every i, piece in pieces { stretch.turns(piece, stretched[i]) }

  claim is_flight(stretched)
  claim stretched[0].start.moment == pieces[0].start.moment
    and stretched[pieces.size - 1].end.moment == stretch.new_arrival

  last = pieces[pieces.size - 1]
  only_the_arrival_is_due_last(stretch, last.start.picoseconds_since(stretch.from))
  only_the_arrival_is_due_last(stretch, last.end.picoseconds_since(stretch.from))
}

proof fn only_the_arrival_is_due_last(stretch: Stretch, wait: Int) {
  spec old_longest = Instant(stretch.old_arrival).picoseconds_since(stretch.from)
  spec new_longest = Instant(stretch.new_arrival).picoseconds_since(stretch.from)

  claim if wait < old_longest { stretch.new_wait(wait) < new_longest }
  claim if wait == old_longest { stretch.new_wait(wait) == new_longest }
}

proof fn lands_where_its_pieces_end(route: Route) {
  spec last = route.pieces[route.pieces.size - 1]

  claim if route.place_at(route.arrival()) returns found {
    last.leg.up_after(last.end_progress).place() returns _
      and identical(found, some(last.leg.up_after(last.end_progress).place()))
  }

  pieces_are_in_order(route.pieces)
  end_is_reached(last)
}

proof fn end_is_reached(piece: Piece) {
  require piece.is_seen_to_end()

  claim identical(piece.progress(piece.end.moment), piece.end_progress)

  prove 9e-13 <= piece.seconds() <= 1e13
}

// `head` is what the cut leaves in the piece's place, and `moved` is the head once it's stretched.
proof fn past_is_kept(piece: Piece, head: Piece, moved: Piece, stretch: Stretch, time: Moment) {
  require piece.start.moment <= time <= min(piece.end.moment, stretch.from),
    stretch.turns(head, moved)
  require piece.start.moment < time or piece.start.is_whole()
  require if piece.is_under_way(stretch.from) {
    any rest: Piece { piece.is_cut_into(head, rest, stretch.from) }
  } else {
    identical(piece, head)
  }

  claim moved.start.moment == piece.start.moment
    and time <= moved.end.moment
    and identical(moved.leg, piece.leg)
  claim (moved.progress(time) - piece.progress(time)).abs() <= 1e-12

  if time == piece.start.moment { return }
  prove identical(moved, head)
  seconds_are_in_range(piece, time)
  if piece.is_under_way(stretch.from) {
    seconds_are_in_range(piece, stretch.from)
    seconds_are_in_range(head, time)
    part_of_a_part(
      piece.start_progress,
      piece.end_progress,
      Instant(time).seconds_since(piece.start),
      head.seconds(),
      piece.seconds(),
    )
  } else {
    progress_is_finite(piece, time)
  }
}

proof fn progress_is_finite(piece: Piece, time: Moment) {
  require piece.start.moment <= time <= piece.end.moment

  claim piece.progress(time).abs() <= 3.0

  if piece.start.moment < time { seconds_are_in_range(piece, time) }
}

proof fn seconds_are_in_range(piece: Piece, time: Moment) {
  require piece.start.moment < time <= piece.end.moment

  claim 9e-13 <= Instant(time).seconds_since(piece.start) <= piece.seconds() <= 1e13
}

proof fn part_of_a_part(from: Progress, to: Progress, elapsed: F64, cut: F64, whole: F64) {
  require 9e-13 <= elapsed <= cut <= whole <= 1e13

  claim (
    part_way(from, part_way(from, to, cut / whole), elapsed / cut)
      - part_way(from, to, elapsed / whole)
  ).abs() <= 1e-12
}
