// A part as the scene's file describes it. Lengths are in pixels, from the sensor's top left
// corner, with y running down. So a positive angle is clockwise.
import json { Json }
import ./ticks { Time }

// 0 is the background's label.
pub type PartNumber = Int where 1 <= it <= 65_535

pub type Pixels = Decimal(3) where -1_000_000 <= it <= 1_000_000
pub type Degrees = Decimal(3) where -360 <= it <= 360
pub type PerSecond = Decimal(3) where -1_000_000_000 <= it <= 1_000_000_000
pub type Symmetry = Int where 1 <= it <= 360
pub type Ring = List<[Pixels; 2]> where it.size >= 3, "needs at least three points"

// From its time on, the part moves at a new rate. What's left out stays as it was.
pub data Change { time_us: Time, velocity: [PerSecond; 2]? = none, spin: PerSecond? = none }

pub type Changes = List<Change> where is_in_order(it), "each must be later than the one before"

// The outline and the holes are relative to the part's own origin, which is at `position` at
// time 0.
pub data Part {
  number: PartNumber,
  shade: u8,
  outline: Ring,
  holes: List<Ring> = [],
  position: [Pixels; 2] = [0, 0],
  angle: Degrees = 0,
  velocity: [PerSecond; 2] = [0, 0],
  spin: PerSecond = 0,  // in degrees a second, about the origin
  changes: Changes = [],
  symmetry: Symmetry = 1,  // It looks the same every 360 / symmetry degrees.
}

pub Part is Json

fn is_in_order(changes: [Change]) -> Bool {
  claim result == every later in 0..changes.size {
    every earlier in 0..later { changes[earlier].time_us < changes[later].time_us }
  }

  for i in 1..changes.size {
    if changes[i - 1].time_us >= changes[i].time_us { return false }
  }

  true
}

pub type Axis = x | y | angle

// Where the part really is, in 10^-12 pixel or degree: where it began, plus its rate in each tick.
pub spec fn Part.place_at(self, axis: Axis, tick: Int) -> Int {
  start = match axis {
    :x => @position[0].units
    :y => @position[1].units
    :angle => @angle.units
  }

  start * 1_000_000_000 + range_list(0, tick).sum(earlier => @rate_at(axis, earlier))
}

pub spec fn Part.rate_at(self, axis: Axis, tick: Int) -> Int { @rate_after(@changes, axis, tick) }

// The rate from the last of these changes that has come and that gives one, or else the first rate.
pub spec fn Part.rate_after(self, changes: [Change], axis: Axis, tick: Int) -> Int {
  change = changes.last() else return rate_of(@velocity, @spin, axis) else 0
  if change.time_us.units <= tick and rate_of(change.velocity, change.spin, axis) is some(rate) {
    return rate
  }

  @rate_after(changes[..changes.size - 1], axis, tick)
}

pub spec fn rate_of(velocity: [PerSecond; 2]?, spin: PerSecond?, axis: Axis) -> Int? {
  match axis {
    :x => (try velocity)[0].units
    :y => (try velocity)[1].units
    :angle => (try spin).units
  }
}
