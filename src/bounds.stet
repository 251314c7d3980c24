// Ranges and boxes on the sensor, which say where something may be. travel.stet says how a part's
// are worked out.
import ./crossing { Spot }
import ./motion { Ramp, fine_per_milli }
import ./ticks { Span }

// A range of one coordinate, with both its ends, in fine units.
pub data Extent { low: i128, high: i128 }

pub fn Extent.overlaps(self, other: Extent) -> Bool { @low <= other.high and other.low <= @high }

pub spec fn Extent.has(self, value: Int) -> Bool { @low <= value <= @high }

fn Extent.joined(self, other: Extent) -> Extent {
  Extent { low: min(@low, other.low), high: max(@high, other.high) }
}

// Returns the range of the lengths from low to high, in thousandths, from any origin in this one.
pub fn Extent.widened(self, low: Int, high: Int) -> Extent {
  Extent { low: @low + low * fine_per_milli, high: @high + high * fine_per_milli }
}

// Returns the range that's passed over by the lengths from low to high, as their origin moves.
pub fn swept(origin: Ramp, span: Span, low: Int, high: Int) -> Extent {
  claim every tick in span.start..span.end {
    result.low <= origin.value(tick) + low * fine_per_milli
      and origin.value(tick) + high * fine_per_milli <= result.high
  }

  (first, last) = (origin.at(span.start), origin.at(span.end - 1))
  Extent { low: min(first, last), high: max(first, last) }.widened(low, high)
}

pub data Bounds { x: Extent, y: Extent }

pub spec fn Bounds.has(self, spot: Spot) -> Bool { @x.has(spot.x) and @y.has(spot.y) }

pub fn Bounds.overlaps(self, other: Bounds) -> Bool {
  @x.overlaps(other.x) and @y.overlaps(other.y)
}

pub fn Bounds.joined(self, other: Bounds) -> Bounds {
  claim every spot: Spot {
    if @has(spot) or other.has(spot) { result.has(spot) }
  }

  Bounds { x: @x.joined(other.x), y: @y.joined(other.y) }
}
