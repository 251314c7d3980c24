// Where a part is at each tick.
//
// Positions are in fine units of 10^-12 pixel, and angles in 10^-12 degree. A rate in thousandths a
// second is then a whole number of fine units a tick, so a pose is exact however late it is.
import ./part { Part }
import ./ticks { Span, Tick, last_tick }

pub const fine_per_pixel = 1_000_000_000_000
pub const fine_per_milli = 1_000_000_000
pub const fine_per_degree = 1_000_000_000_000

const full_turn = 360 * fine_per_degree

// Twice as far as the fastest part can go, and a little more.
const max_fine: i128 = 300_000_000_000_000_000_000_000_000

pub type Fine = i128 where -max_fine <= it <= max_fine
pub type Rate = Int where -1_000_000_000_000 <= it <= 1_000_000_000_000
pub type Angle = Int where 0 <= it < full_turn

// A number that changes at a steady rate.
pub data Ramp { at_zero: Fine, rate: Rate }

pub fn Ramp.at(self, tick: Tick) -> i128 { @at_zero + i128(@rate) * tick }

// Returns the ramp that takes over at a tick, with a new rate.
fn Ramp.continued(self, tick: Tick, rate: Rate) -> Ramp {
  // Nothing jumps.
  claim result.at(tick) == @at(tick) and result.rate == rate

  Ramp { at_zero: @at(tick) - i128(rate) * tick, rate }
}

// The time from one change of motion to the next.
pub data Stage { span: Span, x: Ramp, y: Ramp, angle: Ramp }

pub fn Stage.angle_at(self, tick: Tick) -> Angle { Int(@angle.at(tick).floor_mod(full_turn)) }

pub data Pose { x: i128, y: i128, angle: Angle }

// The stages are in order, and cover all ticks.
pub type Motion { stages: List<Stage> }

pub fn Motion.new(part: Part) -> Motion {
  var stages = List<Stage>()
  var stage = Stage {
    span: Span { start: 0, end: last_tick },
    x: Ramp { at_zero: part.position[0].units * fine_per_milli, rate: part.velocity[0].units },
    y: Ramp { at_zero: part.position[1].units * fine_per_milli, rate: part.velocity[1].units },
    angle: Ramp { at_zero: part.angle.units * fine_per_milli, rate: part.spin.units },
  }

  for change in part.changes {
    tick = change.time_us.units
    stages.push(Stage { ..stage, span: Span { start: stage.span.start, end: tick } })
    stage.span = Span { start: tick, end: last_tick }
    if change.velocity is some(velocity) {
      stage.x = stage.x.continued(tick, velocity[0].units)
      stage.y = stage.y.continued(tick, velocity[1].units)
    }

    if change.spin is some(spin) { stage.angle = stage.angle.continued(tick, spin.units) }
  }

  stages.push(stage)
  Motion { stages }
}

pub fn Motion.stages_during(self, span: Span) -> [Stage] {
  require not span.is_empty()

  first = @stages.partition_point(stage => stage.span.end <= span.start)
  @stages[first..@stages.partition_point(stage => stage.span.start < span.end)]
}

pub fn Motion.pose(self, tick: Tick) -> Pose {
  stage = @stages_during(Span { start: tick, end: tick + 1 })[0]
  Pose { x: stage.x.at(tick), y: stage.y.at(tick), angle: stage.angle_at(tick) }
}
