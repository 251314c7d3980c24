// Upright boxes, and how much two of them overlap.
import ./truth { Thousandths }

// A detection's coordinate or angle.
pub type Reading = Thousandths where -10_000_000 <= it <= 10_000_000

pub data Rect { left: Reading, top: Reading, right: Reading, bottom: Reading }
  where left <= right, top <= bottom
