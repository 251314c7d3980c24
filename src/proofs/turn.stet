// How far rounding can move a turned point, and why quarter turns add no more.
part of turn

pub spec fn Turn.rounds_under(self, length: F64, limit: Int) -> Bool {
  @nearest(length) < limit and @in_fine_units(length) < limit * fine_per_milli
}

pub spec fn Turn.rounds_over(self, length: F64, limit: Int) -> Bool {
  @nearest(length) > limit and @in_fine_units(length) >= (limit + 1) * fine_per_milli
}

pub proof fn a_short_length_stays_short(turn: Turn, length: F64, limit: Milli) {
  require length < F64(limit - 1), limit > -turn.reach
  claim turn.rounds_under(length, limit)
}

pub proof fn a_long_length_stays_long(turn: Turn, length: F64, limit: Milli) {
  require F64(limit + 2) < length, limit < turn.reach
  claim turn.rounds_over(length, limit)
}

pub spec fn Turn.rounds_within(self, length: F64, low: Int, high: Int) -> Bool {
  low <= @nearest(length) <= high
    and low * fine_per_milli <= @in_fine_units(length) <= high * fine_per_milli
}

pub spec fn has_room(low: F64, length: F64, high: F64) -> Bool {
  -1e10 <= low and low + 2.5 <= length and length + 2.5 <= high and high <= 1e10 and low <= high
}

pub proof fn there_is_room_for_rounding(turn: Turn, low: F64, length: F64, high: F64) {
  require has_room(low, length, high)
  claim turn.rounds_within(
    length,
    low.to_int_clamped(-turn.reach, turn.reach),
    high.to_int_clamped(-turn.reach, turn.reach),
  )
}

// The cosine and the sine of the whole angle, with its quarter turns.
pub spec fn Turn.whole_ratios(self) -> (F64, F64) {
  match @quarters {
    0 => (@cos, @sin)
    1 => (-@sin, @cos)
    2 => (-@cos, -@sin)
    else => (@sin, -@cos)
  }
}

pub spec fn is_close(a: F64, b: F64) -> Bool {
  opaque
  -0.1 <= a - b <= 0.1
}

// A Turn swaps and negates a point's coordinates for its whole quarters, but an Arc does so to the
// cosine and the sine. There's a pair of claims, for x and y, for each number of quarters from 0 to
// 3. With none, both ways are the same expression. That still has to be claimed, since `is_close`
// is opaque, and is false of an infinity or a NaN.
proof fn signs_can_move(x: Milli, y: Milli, cos: Ratio, sin: Ratio) {
  claim is_close(F64(x) * cos - F64(y) * sin, F64(x) * cos - F64(y) * sin)
  claim is_close(F64(x) * sin + F64(y) * cos, F64(x) * sin + F64(y) * cos)
  claim is_close(F64(-y) * cos - F64(x) * sin, F64(x) * -sin - F64(y) * cos)
  claim is_close(F64(-y) * sin + F64(x) * cos, F64(x) * cos + F64(y) * -sin)
  claim is_close(F64(-x) * cos - F64(-y) * sin, F64(x) * -cos - F64(y) * -sin)
  claim is_close(F64(-x) * sin + F64(-y) * cos, F64(x) * -sin + F64(y) * -cos)
  claim is_close(F64(y) * cos - F64(-x) * sin, F64(x) * sin - F64(y) * -cos)
  claim is_close(F64(y) * sin + F64(-x) * cos, F64(x) * -cos + F64(y) * sin)
}

pub proof fn quarters_can_turn_the_ratios(turn: Turn, point: Point) {
  spec (cos, sin) = (turn.whole_ratios().0, turn.whole_ratios().1)

  claim is_close(turn.x_of(point), F64(point.x) * cos - F64(point.y) * sin)
  claim is_close(turn.y_of(point), F64(point.x) * sin + F64(point.y) * cos)

  signs_can_move(point.x, point.y, turn.cos, turn.sin)
}

// Parts on one origin can share a corner if their angles differ by quarter turns. Both have to put
// it in just the same place, rounded or on a chord, or a seam would open between them.
pub proof fn quarter_turns_keep_corners_together(angle: Angle, reach: Reach, point: Point) {
  spec turn = Turn(angle, reach)
  spec next = Turn((angle + quarter_turn) % (4 * quarter_turn), reach)
  spec shared = Point { x: -point.y, y: point.x }

  claim next.apply(point) == turn.apply(shared)
  claim next.in_fine_units(next.x_of(point)) == turn.in_fine_units(turn.x_of(shared))
  claim next.in_fine_units(next.y_of(point)) == turn.in_fine_units(turn.y_of(shared))
}
