// Why a wave's closed form is the sum of its levels.
part of lamp

// The light of this many ticks from a peak, as `Wave.light_before` works it out.
spec fn Wave.total(self, ticks: Int) -> Int {
  phase = ticks.floor_mod(@period)
  step = @step_at(phase)
  @light_per_period * ticks.floor_div(@period)
    + step.light_before
    + step.level * (phase - step.first_tick)
}

// Steps that begin at the same tick are empty, except for the last.
proof fn empty_steps_give_nothing(wave: Wave, from: Int, to: Int) {
  require 0 <= from <= to <= wave_steps
  require step_start(from, wave.period) == step_start(to, wave.period)
  claim wave.light_before_step(from) == wave.light_before_step(to)
  decreases to - from

  if from < to { empty_steps_give_nothing(wave, from + 1, to) }
}

proof fn a_wave_grows_by_its_level(wave: Wave, ticks: Int) {
  require ticks >= 0

  claim wave.total(ticks + 1) - wave.total(ticks) == wave.step_at(ticks % wave.period).level

  phase = ticks % wave.period
  now = phase * wave_steps / wave.period
  next = (phase + 1) * wave_steps / wave.period
  prove 0 <= now < wave_steps and now <= next <= wave_steps
  if now < next {
    prove step_start(now + 1, wave.period) == phase + 1
    empty_steps_give_nothing(wave, now + 1, next)
  }

  if phase + 1 == wave.period {
    prove next == wave_steps
    prove (ticks + 1) % wave.period == 0 and (ticks + 1) / wave.period == ticks / wave.period + 1
  } else {
    prove (ticks + 1) % wave.period == phase + 1
      and (ticks + 1) / wave.period == ticks / wave.period
  }
}
