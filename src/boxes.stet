// Upright boxes, and how much two of them overlap.
import ./truth { Thousandths }

// A detection's coordinate or angle.
pub type Reading = Thousandths where -10_000_000 <= it <= 10_000_000

pub data Rect { left: Reading, top: Reading, right: Reading, bottom: Reading }
  where left <= right, top <= bottom

pub fn Rect.width(self) -> Int { @right.units - @left.units }

fn Rect.area(self) -> i128 { i128(@width()) * (@bottom.units - @top.units) }

pub type Threshold = Thousandths where 0.001 <= it <= 1

// The shared area over the union's. It's kept as a fraction, so that ties are exact.
pub data Overlap { shared: i128, union: i128 }

// Returns none if the overlap is below the threshold.
pub fn Rect.overlap(self, other: Rect, least: Threshold) -> Overlap? {
  across = min(@right, other.right).units - max(@left, other.left).units
  down = min(@bottom, other.bottom).units - max(@top, other.top).units
  if across <= 0 or down <= 0 { return none }
  shared = i128(across) * down
  union = @area() + other.area() - shared
  if 1000 * shared < least.units * union { none } else { Overlap { shared, union } }
}

// Each of the two is of a box that's on the sensor, so the products fit.
pub fn Overlap.exceeds(self, other: Overlap) -> Bool {
  @shared * other.union > other.shared * @union
}
