// Why a corner stays within reach, and on its side of a window.
part of moves

spec fn Turn.rounds_under(self, length: F64, limit: Int) -> Bool {
  @nearest(length) < limit and @in_fine_units(length) < limit * fine_per_milli
}

spec fn Turn.rounds_over(self, length: F64, limit: Int) -> Bool {
  @nearest(length) > limit and @in_fine_units(length) >= (limit + 1) * fine_per_milli
}

proof fn a_short_length_stays_short(turn: Turn, length: F64, limit: Milli) {
  require length < F64(limit - 1), limit > -turn.reach
  claim turn.rounds_under(length, limit)
}

proof fn a_long_length_stays_long(turn: Turn, length: F64, limit: Milli) {
  require F64(limit + 2) < length, limit < turn.reach
  claim turn.rounds_over(length, limit)
}

// A point that's above or below a window is so in every tick.
proof fn heights_are_true(move: Move, point: Point, window: Window, span: Span, band: Extent) {
  require move.step.start <= span.start, span.end <= move.step.end
  require move.is_window(window, span, band)

  claim every tick in span.start..span.end {
    match move.height(point, window) {
      :above => move.spot(point, tick).y < band.low
      :near => true
      :below => move.spot(point, tick).y > band.high
    }
  }

  (first, last) = (move.first, move.last else move.first)
  if move.height(point, window) == :above {
    a_short_length_stays_short(first, first.y_of(point), window.top)
    a_short_length_stays_short(last, last.y_of(point), window.top)
  }

  if move.height(point, window) == :below {
    a_long_length_stays_long(first, first.y_of(point), window.bottom)
    a_long_length_stays_long(last, last.y_of(point), window.bottom)
  }
}

spec fn Move.is_window(self, window: Window, span: Span, band: Extent) -> Bool {
  every tick in span.start..span.end {
    (window.top <= -@first.reach or @y.value(tick) + window.top * fine_per_milli <= band.low)
      and (window.bottom >= @first.reach
        or @y.value(tick) + (window.bottom + 1) * fine_per_milli > band.high)
  }
}

pub proof fn corners_stay_in_reach(move: Move, point: Point, tick: Tick) {
  require move.step.has(tick)

  spec reach = move.first.reach * fine_per_milli

  claim -reach <= move.spot(point, tick).x - move.x.value(tick) <= reach
  claim -reach <= move.spot(point, tick).y - move.y.value(tick) <= reach
}

// Parts on one origin can share a corner if their angles differ by quarter turns. Both have to put
// it in just the same place, rounded or on a chord, or a seam would open between them.
pub proof fn quarter_turns_keep_corners_together(angle: Angle, reach: Reach, point: Point) {
  spec turn = Turn(angle, reach)
  spec next = Turn((angle + quarter_turn) % (4 * quarter_turn), reach)
  spec shared = Point { x: -point.y, y: point.x }

  claim next.apply(point) == turn.apply(shared)
  claim next.in_fine_units(next.x_of(point)) == turn.in_fine_units(turn.x_of(shared))
  claim next.in_fine_units(next.y_of(point)) == turn.in_fine_units(turn.y_of(shared))
}
