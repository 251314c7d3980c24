// Turns a part's points about its origin, by one angle.
part proofs/turn

import math { tau }
import ./crossing { Milli, Point }
import ./motion { Angle, fine_per_milli }
import ./sines { Ratio, cosines, notch_of, quarter_turn, sines }

// Every point of a part is nearer to its origin than this.
pub type Reach = Milli where it > 0

// A turn can't take a point out of reach, and its sine and cosine can't leave the ranges that
// `sines` gives for its angle. It's held to those all the same, since the camera skips what they
// put out of view.
pub type Turn {
  pub readonly quarters: Int where 0 <= it < 4,
  pub readonly cos: Ratio,
  pub readonly sin: Ratio,
  pub readonly reach: Reach,
}

// Whole quarter turns are exact, and the sine is only of what's left. So angles that differ by
// quarter turns are rounded alike.
pub fn Turn.new(angle: Angle, reach: Reach) -> Turn {
  claim never panics
  claim result.quarters == angle / quarter_turn and result.reach == reach

  radians = F64(angle % quarter_turn) / F64(4 * quarter_turn) * tau
  notch = notch_of(angle)
  Turn {
    quarters: angle / quarter_turn,
    cos: cosines(notch, notch).hold(radians.cos()),
    sin: sines(notch, notch).hold(radians.sin()),
    reach,
  }
}

// The result is rounded to a thousandth of a pixel.
pub fn Turn.apply(self, point: Point) -> Point {
  Point { x: @nearest(@x_of(point)), y: @nearest(@y_of(point)) }
}

pub fn Turn.x_of(self, point: Point) -> F64 {
  Point { x, y } = @by_quarters(point)
  F64(x) * @cos - F64(y) * @sin
}

pub fn Turn.y_of(self, point: Point) -> F64 {
  Point { x, y } = @by_quarters(point)
  F64(x) * @sin + F64(y) * @cos
}

fn Turn.by_quarters(self, point: Point) -> Point {
  match @quarters {
    0 => point
    1 => Point { x: -point.y, y: point.x }
    2 => Point { x: -point.x, y: -point.y }
    else => Point { x: point.y, y: -point.x }
  }
}

fn Turn.nearest(self, length: F64) -> Milli { length.round().to_int_clamped(-@reach, @reach) }

// Fine units from a part's origin.
pub type Offset = Int where -1_500_000_000 * fine_per_milli <= it <= 1_500_000_000 * fine_per_milli

pub fn Turn.in_fine_units(self, length: F64) -> Offset {
  (length * F64(fine_per_milli)).to_int_clamped(-@reach * fine_per_milli, @reach * fine_per_milli)
}
