// Ranges of floats, for the sines and cosines that turn a part.
import ./crossing { Milli }

// It has both its ends.
pub data Range { low: F64, high: F64 }

pub spec fn Range.has(self, value: F64) -> Bool { @low <= value <= @high }

pub fn Range.joined(self, other: Range) -> Range {
  Range { low: min(@low, other.low), high: max(@high, other.high) }
}

pub fn Range.negated(self) -> Range { Range { low: -@high, high: -@low } }

pub fn Range.scaled(self, length: F64) -> Range {
  if length >= 0.0 {
    Range { low: length * @low, high: length * @high }
  } else {
    Range { low: length * @high, high: length * @low }
  }
}

// The products of one of these ratios and a length from low to high.
pub fn Range.times(self, low: Milli, high: Milli) -> Range {
  @scaled(F64(low)).joined(@scaled(F64(high)))
}

pub fn Range.hold(self, value: F64) -> F64 { value.max_ignoring_nan(@low).min_ignoring_nan(@high) }
