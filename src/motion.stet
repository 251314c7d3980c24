// Where a part is at each tick.
//
// Positions are in fine units of 10^-12 pixel, and angles in 10^-12 degree. A rate in thousandths a
// second is then a whole number of fine units a tick, so a pose is exact however late it is.
part proofs/motion

import ./part { Axis, Change, Part }
import ./ticks { Span, Tick, last_tick }

pub const fine_per_pixel = 1_000_000_000_000
pub const fine_per_milli = 1_000_000_000
pub const fine_per_degree = 1_000_000_000_000

pub const full_turn = 360 * fine_per_degree

// Twice as far as the fastest part can go, and a little more.
const max_fine: i128 = 300_000_000_000_000_000_000_000_000

pub type Fine = i128 where -max_fine <= it <= max_fine
pub type Rate = Int where -1_000_000_000_000 <= it <= 1_000_000_000_000
pub type Angle = Int where 0 <= it < full_turn

// A number that changes at a steady rate.
pub data Ramp { at_zero: Fine, rate: Rate }

pub fn Ramp.at(self, tick: Tick) -> i128 { @at_zero + i128(@rate) * tick }

pub spec fn Ramp.value(self, tick: Int) -> Int { @at_zero + @rate * tick }

// Returns the ramp that takes over at a tick, with a new rate.
fn Ramp.continued(self, tick: Tick, rate: Rate) -> Ramp {
  // Nothing jumps.
  claim result.at(tick) == @at(tick) and result.rate == rate

  Ramp { at_zero: @at(tick) - i128(rate) * tick, rate }
}

// The time from one change of motion to the next.
pub data Stage { span: Span, x: Ramp, y: Ramp, angle: Ramp }

pub fn Stage.angle_at(self, tick: Tick) -> Angle { Int(@angle.at(tick).floor_mod(full_turn)) }

pub spec fn Stage.ramp(self, axis: Axis) -> Ramp {
  match axis {
    :x => @x
    :y => @y
    :angle => @angle
  }
}

pub spec fn Stage.follows(self, part: Part) -> Bool {
  every axis: Axis {
    every tick in @span.start..@span.end {
      @ramp(axis).value(tick) == part.place_at(axis, tick)
        and @ramp(axis).rate == part.rate_at(axis, tick)
    }
  }
}

pub data Pose { x: i128, y: i128, angle: Angle }

pub spec fn Pose.is_true(self, part: Part, tick: Int) -> Bool {
  @x == part.place_at(:x, tick)
    and @y == part.place_at(:y, tick)
    and @angle == part.place_at(:angle, tick).floor_mod(full_turn)
}

// Each stage begins where the one before it ends.
pub spec fn are_joined(stages: [Stage]) -> Bool {
  every later in 0..stages.size {
    (later == 0 or stages[later - 1].span.end == stages[later].span.start)
      and every earlier in 0..later { stages[earlier].span.end <= stages[later].span.start }
  }
}

pub type Motion { stages: List<Stage>, pub readonly part: ProofOnly<Part> }
  claim @stages.size > 0 and are_joined(@stages)
  claim @stages[0].span.start == 0 and @stages[@stages.size - 1].span.end == last_tick
  claim every stage in @stages { stage.follows(@part) }

pub spec fn Motion.stage_at(self, tick: Int) -> Stage {
  claim if 0 <= tick < last_tick { result.span.has(tick) and result.follows(@part) }

  @stages.first_where(stage => tick < stage.span.end) else @stages[0]
}

pub fn Motion.new(part: Part) -> Motion {
  claim result.part == part

  var stages = List<Stage>()
  var stage = Stage {
    span: Span { start: 0, end: last_tick },
    x: Ramp { at_zero: part.position[0].units * fine_per_milli, rate: part.velocity[0].units },
    y: Ramp { at_zero: part.position[1].units * fine_per_milli, rate: part.velocity[1].units },
    angle: Ramp { at_zero: part.angle.units * fine_per_milli, rate: part.spin.units },
  }

  for done, change in part.changes {
    invariant stages.size == done and are_joined(stages + [stage])
    invariant (stages + [stage])[0].span.start == 0 and stage.span.end == last_tick
    invariant stage.span.start == if done == 0 { 0 } else { part.changes[done - 1].time_us.units }
    invariant every ended in stages { ended.follows(part) }
    invariant stage.takes_over(part, part.changes[..done])

    tick = change.time_us.units
    proof a_stage_holds_until_the_next_change(stage, part, done, tick)
    stages.push(Stage { ..stage, span: Span { start: stage.span.start, end: tick } })
    stage.span = Span { start: tick, end: last_tick }
    if change.velocity is some(velocity) {
      stage.x = stage.x.continued(tick, velocity[0].units)
      stage.y = stage.y.continued(tick, velocity[1].units)
    }

    if change.spin is some(spin) { stage.angle = stage.angle.continued(tick, spin.units) }
  }

  proof a_stage_holds_until_the_next_change(stage, part, part.changes.size, last_tick)
  stages.push(stage)
  Motion { stages, part: proof_only(part) }
}

pub fn Motion.stages_during(self, span: Span) -> [Stage] {
  require not span.is_empty()
  claim result.size > 0 and are_joined(result)
  claim result[0].span.has(span.start) and result[result.size - 1].span.has(span.end - 1)
  claim every stage in result {
    stage.follows(@part)
      and every tick in stage.span.start..stage.span.end { @stage_at(tick) == stage }
  }

  first = @stages.partition_point(stage => stage.span.end <= span.start)
  @stages[first..@stages.partition_point(stage => stage.span.start < span.end)]
}

pub fn Motion.pose(self, tick: Tick) -> Pose {
  claim result.is_true(@part, tick)

  stage = @stages_during(Span { start: tick, end: tick + 1 })[0]
  Pose { x: stage.x.at(tick), y: stage.y.at(tick), angle: stage.angle_at(tick) }
}
