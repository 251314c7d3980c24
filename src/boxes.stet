// Upright boxes, and how much two of them overlap.
import ./thousandths { Thousandths }

// A detection's coordinate or angle.
pub type Reading = Thousandths where -10_000_000 <= it <= 10_000_000

pub data Rect { left: Reading, top: Reading, right: Reading, bottom: Reading }
  where left <= right, top <= bottom

pub fn Rect.width(self) -> Int { @right.units - @left.units }

fn Rect.area(self) -> i128 { i128(@width()) * (@bottom.units - @top.units) }

pub type Threshold = Thousandths where 0.001 <= it <= 1

// The shared area over the union's. It's kept as a fraction, so that ties are exact.
pub data Overlap { shared: i128, union: i128 }

pub spec fn shared_area(a: Rect, b: Rect) -> Int {
  max(min(a.right.units, b.right.units) - max(a.left.units, b.left.units), 0)
    * max(min(a.bottom.units, b.bottom.units) - max(a.top.units, b.top.units), 0)
}

pub spec fn union_area(a: Rect, b: Rect) -> Int {
  shared_area(a, a) + shared_area(b, b) - shared_area(a, b)
}

pub spec fn overlap_enough(a: Rect, b: Rect, least: Threshold) -> Bool {
  union_area(a, b) > 0 and 1000 * shared_area(a, b) >= least.units * union_area(a, b)
}

// Returns none if the overlap is below the threshold.
pub fn Rect.overlap(self, other: Rect, least: Threshold) -> Overlap? {
  claim (result is not none) == overlap_enough(self, other, least)
  claim if result is some(overlap) {
    overlap.shared == shared_area(self, other) and overlap.union == union_area(self, other)
  }

  across = min(@right, other.right).units - max(@left, other.left).units
  down = min(@bottom, other.bottom).units - max(@top, other.top).units
  if across <= 0 or down <= 0 { return none }
  shared = i128(across) * down
  union = @area() + other.area() - shared
  if 1000 * shared < least.units * union { none } else { Overlap { shared, union } }
}

// Each of the two is of a box that's on the sensor, so the products fit.
pub fn Overlap.exceeds(self, other: Overlap) -> Bool {
  @shared * other.union > other.shared * @union
}
