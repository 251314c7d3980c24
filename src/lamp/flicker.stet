// A flicker's wave, as a table of steps with the light that's given before each.
part of lamp

// The wave holds its level for each of this many equal steps of its period.
const wave_steps = 1024

type Step { first_tick: Int, level: Int where it >= 0, light_before: i128 }

// One period of a flicker, from a peak to the next.
type Wave { period: Int where it > 0, lead: Tick, steps: List<Step>, light_per_period: i128 }
  where steps.size == wave_steps
  claim @light_before_step(0) == 0
  claim every index in 0..wave_steps {
    step = @steps[index]
    step.first_tick == step_start(index, @period)
      and @light_before_step(index + 1)
        == step.light_before + step.level * (step_start(index + 1, @period) - step.first_tick)
  }

spec fn step_start(index: Int, period: Int) -> Int { (index * period).ceil_div(wave_steps) }

spec fn Wave.step_at(self, phase: Int) -> Step {
  @steps[(phase * wave_steps / @period).clamp(0, wave_steps - 1)]
}

spec fn Wave.light_before_step(self, index: Int) -> Int {
  if 0 <= index < wave_steps { @steps[index].light_before } else { @light_per_period }
}

fn Wave.new(flicker: Flicker) -> Wave {
  period = flicker.period_us.units
  var steps = List<Step>(), light = i128(0)
  for index in 0..wave_steps {
    invariant steps.size == index and (if index == 0 { light } else { steps[0].light_before }) == 0
    invariant every done, step in steps {
      step.first_tick == step_start(done, period)
        and (if done + 1 < index { steps[done + 1].light_before } else { light })
          == step.light_before + step.level * (step_start(done + 1, period) - step.first_tick)
    }

    height = (1.0 + (tau * (F64(index) + 0.5) / F64(wave_steps)).cos()) / 2.0
    level = (F64(flicker.level.units) * height).round().to_int() else panic("a height is 0 to 1")
    first_tick = (index * period).ceil_div(wave_steps)
    steps.push(Step { first_tick, level, light_before: light })
    light += i128(level) * (((index + 1) * period).ceil_div(wave_steps) - first_tick)
  }

  Wave { period, lead: (-flicker.peak_us.units).floor_mod(period), steps, light_per_period: light }
}

// Counts from the last peak at or before tick 0, which was `lead` ticks earlier.
fn Wave.light_before(self, tick: Tick) -> i128 {
  claim result == @total(tick + @lead)

  periods = (tick + @lead) / @period
  phase = (tick + @lead) % @period
  step = @steps[phase * wave_steps / @period]
  @light_per_period * periods + step.light_before + i128(step.level) * (phase - step.first_tick)
}
