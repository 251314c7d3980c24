// Where a part's points may be turned to, over a range of angles.
part of moves

// The points from a top left corner to a bottom right one, with both.
pub data Patch { low: Point, high: Point }

pub spec fn Patch.has(self, point: Point) -> Bool {
  @low.x <= point.x <= @high.x and @low.y <= point.y <= @high.y
}

// A range of floats, with both its ends.
type Range { low: F64, high: F64 }

spec fn Range.has(self, value: F64) -> Bool { @low <= value <= @high }

fn Range.joined(self, other: Range) -> Range {
  Range { low: min(@low, other.low), high: max(@high, other.high) }
}

fn Range.negated(self) -> Range { Range { low: -@high, high: -@low } }

fn Range.scaled(self, length: F64) -> Range {
  if length >= 0.0 {
    Range { low: length * @low, high: length * @high }
  } else {
    Range { low: length * @high, high: length * @low }
  }
}

// The products of one of these ratios and a length from low to high.
fn Range.times(self, low: Milli, high: Milli) -> Range {
  @scaled(F64(low)).joined(@scaled(F64(high)))
}

type Ratios = Range where -2.0 <= it.low <= 2.0 and -2.0 <= it.high <= 2.0

// A range of turns, as the ranges of their whole angles' cosines and sines.
pub type Arc { cos: Ratios, sin: Ratios }

pub spec fn Arc.has(self, turn: Turn) -> Bool {
  (cos, sin) = turn.whole_ratios()
  @cos.has(cos) and @sin.has(sin)
}

spec fn Turn.whole_ratios(self) -> (F64, F64) {
  match @quarters {
    0 => (@cos, @sin)
    1 => (-@sin, @cos)
    2 => (-@cos, -@sin)
    else => (@sin, -@cos)
  }
}

pub fn Arc.of(turn: Turn) -> Arc {
  claim result.has(turn)

  Arc {
    cos: Range { low: turn.cos, high: turn.cos },
    sin: Range { low: turn.sin, high: turn.sin },
  }.by_quarters(turn.quarters)
}

pub fn Arc.whole() -> Arc {
  claim every turn: Turn { result.has(turn) }

  Arc { cos: Range { low: -1.0, high: 1.0 }, sin: Range { low: -1.0, high: 1.0 } }
}

fn Arc.by_quarters(self, quarters: Int) -> Arc {
  match quarters {
    0 => self
    1 => Arc { cos: @sin.negated(), sin: @cos }
    2 => Arc { cos: @cos.negated(), sin: @sin.negated() }
    else => Arc { cos: @sin, sin: @cos.negated() }
  }
}

pub fn Arc.joined(self, other: Arc) -> Arc {
  claim every turn: Turn {
    if @has(turn) or other.has(turn) { result.has(turn) }
  }

  Arc { cos: @cos.joined(other.cos), sin: @sin.joined(other.sin) }
}

// Returns a patch around all the places that these turns give a patch's points.
pub fn Arc.apply(self, patch: Patch, reach: Reach) -> Patch {
  Patch { low, high } = patch
  (x_cos, y_cos) = (@cos.times(low.x, high.x), @cos.times(low.y, high.y))
  (x_sin, y_sin) = (@sin.times(low.x, high.x), @sin.times(low.y, high.y))

  // There's room for rounding.
  Patch {
    low: Point {
      x: (x_cos.low - y_sin.high - 3.0).to_int_clamped(-reach, reach),
      y: (x_sin.low + y_cos.low - 3.0).to_int_clamped(-reach, reach),
    },
    high: Point {
      x: (x_cos.high - y_sin.low + 3.0).to_int_clamped(-reach, reach),
      y: (x_sin.high + y_cos.high + 3.0).to_int_clamped(-reach, reach),
    },
  }
}
