// A part as the scene's file describes it. Lengths are in pixels, from the sensor's top left
// corner, with y running down. So a positive angle is clockwise.
import json { Json }
import ./ticks { Time }

// 0 is the background's label.
pub type PartNumber = Int where 1 <= it <= 65_535

pub type Pixels = Decimal(3) where -1_000_000 <= it <= 1_000_000
pub type Degrees = Decimal(3) where -360 <= it <= 360
pub type PerSecond = Decimal(3) where -1_000_000_000 <= it <= 1_000_000_000
pub type Ring = List<[Pixels; 2]> where it.size >= 3, "needs at least three points"

// From its time on, the part moves at a new rate. What's left out stays as it was.
pub data Change { time_us: Time, velocity: [PerSecond; 2]? = none, spin: PerSecond? = none }

pub type Changes = List<Change> where is_in_order(it), "each must be later than the one before"

// The outline and the holes are relative to the part's own origin, which is at `position` at
// time 0.
pub data Part {
  number: PartNumber,
  shade: u8,
  outline: Ring,
  holes: List<Ring> = [],
  position: [Pixels; 2] = [0, 0],
  angle: Degrees = 0,
  velocity: [PerSecond; 2] = [0, 0],
  spin: PerSecond = 0,  // in degrees a second, about the origin
  changes: Changes = [],
}

pub Part is Json

fn is_in_order(changes: [Change]) -> Bool {
  for i in 1..changes.size {
    if changes[i - 1].time_us >= changes[i].time_us { return false }
  }

  true
}
