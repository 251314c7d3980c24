// Where a part's points may be turned to, over a range of angles. travel.stet says what that's for.
part proofs/arcs

import ./crossing { Milli, Point }
import ./motion { Angle, Stage, fine_per_milli, full_turn }
import ./moves { Move }
import ./ranges { Range }
import ./sines { Notch, Ratios, cosines, notch_of, quarter_turn, sines }
import ./ticks { Span, Tick }
import ./turn {
  Reach, Turn, has_room, is_close, quarters_can_turn_the_ratios, there_is_room_for_rounding,
}

// The points from a top left corner to a bottom right one, with both. Unlike `Bounds`, it's
// measured from a part's origin.
pub data Patch { low: Point, high: Point }

pub spec fn Patch.has(self, point: Point) -> Bool {
  @low.x <= point.x <= @high.x and @low.y <= point.y <= @high.y
}

// A range of turns, as the ranges of their whole angles' cosines and sines.
pub type Arc { cos: Ratios, sin: Ratios }

pub spec fn Arc.has(self, turn: Turn) -> Bool {
  (cos, sin) = turn.whole_ratios()
  @cos.has(cos) and @sin.has(sin)
}

spec fn Arc.has_angle(self, angle: Angle) -> Bool {
  opaque
  every reach: Reach { @has(Turn(angle, reach)) }
}

fn Arc.of(turn: Turn) -> Arc {
  claim result.has(turn)

  Arc {
    cos: Range { low: turn.cos, high: turn.cos },
    sin: Range { low: turn.sin, high: turn.sin },
  }.by_quarters(turn.quarters)
}

// Returns the turns that a stage gives in a span, and for `margin` ticks before and after it.
pub fn Arc.during(stage: Stage, span: Span, margin: Tick, reach: Reach) -> Arc {
  claim every tick: Tick {
    if span.start - margin <= tick <= span.end + margin {
      result.has(Turn(stage.angle_at(tick), reach))
    }
  }

  if stage.angle.rate == 0 { return Arc.of(Turn(stage.angle_at(span.start), reach)) }

  beyond = i128(stage.angle.rate) * margin
  (early, late) = (stage.angle.at(span.start) - beyond, stage.angle.at(span.end) + beyond)
  (least, most) = (min(early, late), max(early, late))
  if most - least >= quarter_turn {
    return Arc { cos: Range { low: -1.0, high: 1.0 }, sin: Range { low: -1.0, high: 1.0 } }
  }

  (first, last) = (Int(least.floor_mod(full_turn)), Int(most.floor_mod(full_turn)))
  arc = Arc.between(first, last)
  prove every tick: Tick {
    if least <= stage.angle.at(tick) <= most { arc.has_angle(stage.angle_at(tick)) }
  } by {
    an_angle_wraps_at_most_once(least, stage.angle.at(tick), most)
  }

  arc
}

// The last angle is less than a quarter turn on from the first, though it may have wrapped round.
fn Arc.between(first: Angle, last: Angle) -> Arc {
  claim every angle: Angle {
    if is_on_the_way(first, angle, last) { result.has_angle(angle) }
  }

  if first / quarter_turn == last / quarter_turn { return Arc.in_quarter(first, last) }
  Arc.in_quarter(first, first - first % quarter_turn + quarter_turn - 1)
    .joined(Arc.in_quarter(last - last % quarter_turn, last))
}

fn Arc.in_quarter(first: Angle, last: Angle) -> Arc {
  require first <= last, first / quarter_turn == last / quarter_turn
  claim every angle: Angle {
    if first <= angle <= last { result.has_angle(angle) }
  } by {
    prove every reach: Reach { result.has(Turn(angle, reach)) } by {
      a_turn_is_within_its_notches(angle, reach, notch_of(first), notch_of(last))
    }
  }

  (from, to) = (notch_of(first), notch_of(last))
  Arc { cos: cosines(from, to), sin: sines(from, to) }.by_quarters(first / quarter_turn)
}

fn Arc.by_quarters(self, quarters: Int) -> Arc {
  match quarters {
    0 => self
    1 => Arc { cos: @sin.negated(), sin: @cos }
    2 => Arc { cos: @cos.negated(), sin: @sin.negated() }
    else => Arc { cos: @sin, sin: @cos.negated() }
  }
}

pub fn Arc.joined(self, other: Arc) -> Arc {
  claim every turn: Turn {
    if @has(turn) or other.has(turn) { result.has(turn) }
  }

  Arc { cos: @cos.joined(other.cos), sin: @sin.joined(other.sin) }
}

// In thousandths of a pixel. A turned point is rounded by up to 0.5, a patch's end is cut to a
// whole number by up to 1, and the floats that give the two are proved to agree within 0.1. The
// rest is slack for the proof, which asks for 2.5 in `has_room`.
const rounding_room = 3.0

// Returns a patch around all the places that these turns give a patch's points.
pub fn Arc.apply(self, patch: Patch, reach: Reach) -> Patch {
  Patch { low, high } = patch
  (x_cos, y_cos) = (@cos.times(low.x, high.x), @cos.times(low.y, high.y))
  (x_sin, y_sin) = (@sin.times(low.x, high.x), @sin.times(low.y, high.y))
  Patch {
    low: Point {
      x: (x_cos.low - y_sin.high - rounding_room).to_int_clamped(-reach, reach),
      y: (x_sin.low + y_cos.low - rounding_room).to_int_clamped(-reach, reach),
    },
    high: Point {
      x: (x_cos.high - y_sin.low + rounding_room).to_int_clamped(-reach, reach),
      y: (x_sin.high + y_cos.high + rounding_room).to_int_clamped(-reach, reach),
    },
  }
}
