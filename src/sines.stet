// A table of the ranges that an angle's sine and cosine are in. Nothing is proved of `sin` and
// `cos` themselves, so a `Turn` is held to these ranges, and an `Arc` is made from them.
import math { tau }
import ./motion { Angle, fine_per_degree }
import ./ranges { Range }

pub type Ratio = F64 where -1.0 <= it <= 1.0

pub type Ratios = Range where -1.0 <= it.low <= 1.0 and -1.0 <= it.high <= 1.0

pub const quarter_turn = 90 * fine_per_degree

// A quarter turn is cut into notches of a hundredth of a degree.
const notches = 9000
const notch_size = quarter_turn / notches

pub type Notch = Int where 0 <= it < notches

pub fn notch_of(angle: Angle) -> Notch { angle % quarter_turn / notch_size }

// The sine at each end of each notch.
type SineTable { sines: List<Ratio> } where sines.size == notches + 1
  claim is_rising(@sines)

spec fn is_rising(ratios: [Ratio]) -> Bool {
  opaque
  every later in 0..ratios.size {
    every earlier in 0..=later { ratios[earlier] <= ratios[later] }
  }
}

fn SineTable.new() -> SineTable {
  sines: List<Ratio> = List.filled_by(notches + 1, end => (F64(end) / F64(4 * notches) * tau).sin())
  for end in 1..sines.size {
    if sines[end] < sines[end - 1] { panic("a sine rises for a quarter turn") }
  }

  SineTable { sines }
}

const sine_table = SineTable()

// These have a notch to spare at each end, which is far more than a sine's error.
pub fn sines(first: Notch, last: Notch) -> Ratios {
  Range { low: sine_table.sines[max(first - 1, 0)], high: sine_table.sines[min(last + 2, notches)] }
}

pub fn cosines(first: Notch, last: Notch) -> Ratios {
  sines(notches - 1 - last, notches - 1 - first)
}
