// The lamp is the sum of a steady glow, a flicker and any number of flashes. Light is a level, in
// millionths, added up over ticks. Each source has a closed form for the light that it has given
// before a tick, so a long span costs no more than a short one.
part proofs/lamp

import json { Json }
import math { tau }
import ./ticks { Interval, Span, Tick, Time, last_tick }

// At a level of 1, a surface is pictured in its own shade.
pub type Level = Decimal(6) where 0 <= it <= 1_000_000

pub const full_level = 1_000_000

// A cosine wave that swings between nothing and its level.
pub data Flicker { level: Level, period_us: Interval, peak_us: Time = 0 }

// With every_us it repeats for ever, as a strobe or a dimmed LED does.
pub data Flash { level: Level, start_us: Time, duration_us: Interval, every_us: Interval? = none }
  where lasts_at_most(duration_us, every_us), "duration_us can't be longer than every_us"

pub data Lamp { steady: Level = 0, flicker: Flicker? = none, flashes: List<Flash> = [] }

pub Lamp is Json

fn lasts_at_most(duration: Interval, period: Interval?) -> Bool {
  duration <= (period else duration)
}

pub spec fn Flash.is_lit(self, tick: Int) -> Bool {
  since = tick - @start_us.units
  if since < 0 { return false }
  if @every_us is some(period) {
    since % period.units < @duration_us.units
  } else {
    since < @duration_us.units
  }
}

pub spec fn Flash.level_at(self, tick: Int) -> Int {
  if @is_lit(tick) { @level.units } else { 0 }
}

fn Flash.lit_ticks_before(self, tick: Tick) -> Int {
  since = max(tick - @start_us.units, 0)
  period = @every_us else return min(since, @duration_us.units)
  since / period.units * @duration_us.units + min(since % period.units, @duration_us.units)
}

fn Flash.light_before(self, tick: Tick) -> i128 { i128(@level.units) * @lit_ticks_before(tick) }

// Returns the first tick from this one on in which it's lit, or the last tick.
fn Flash.dark_until(self, tick: Tick) -> Tick {
  claim result >= tick and every dark in tick..result { not @is_lit(dark) }

  since = tick - @start_us.units
  if since < 0 { return @start_us.units }
  period = @every_us else return if since < @duration_us.units { tick } else { last_tick }
  phase = since % period.units
  if phase < @duration_us.units { tick } else { min(tick - phase + period.units, last_tick) }
}

// Returns the end of the last tick before this one in which it was lit, or 0.
fn Flash.dark_since(self, tick: Tick) -> Tick {
  claim result <= tick and every dark in result..tick { not @is_lit(dark) }

  since = tick - 1 - @start_us.units
  if since < 0 { return 0 }
  phase = if @every_us is some(period) { since % period.units } else { since }
  tick - max(phase + 1 - @duration_us.units, 0)
}

// One time that a flash is on, from its beginning to its end.
pub data Firing { level: Level, span: Span }

pub fn Firing.light(self) -> i128 { i128(@level.units) * @span.size() }

pub spec fn Firing.is_inside(self, span: Span) -> Bool {
  span.start <= @span.start and @span.end <= span.end
}

pub spec fn Flash.has_firing(self, firing: Firing) -> Bool {
  since = firing.span.start - @start_us.units
  firing.level == @level
    and firing.span.size() == @duration_us.units
    and (since == 0 or (since > 0 and @every_us is some(period) and since % period.units == 0))
}

// Returns the first firing that's wholly inside a span.
fn Flash.first_firing(self, span: Span) -> Firing? {
  claim if result is some(first) { @has_firing(first) and first.is_inside(span) }
  claim every firing: Firing {
    if @has_firing(firing) and firing.is_inside(span) {
      result is some(first) and first.span.start <= firing.span.start
    }
  }

  var start = @start_us.units
  if start < span.start {
    period = try @every_us
    start += (span.start - start).ceil_div(period.units) * period.units
  }

  end = start + @duration_us.units
  if end <= span.end { Firing { level: @level, span: Span { start, end } } } else { none }
}

// The wave holds its level for each of this many equal steps of its period.
const wave_steps = 1024

type Step { first_tick: Int, level: Int where it >= 0, light_before: i128 }

// One period of a flicker, from a peak to the next.
type Wave { period: Int where it > 0, lead: Tick, steps: List<Step>, light_per_period: i128 }
  where steps.size == wave_steps
  claim @light_before_step(0) == 0
  claim every index in 0..wave_steps {
    step = @steps[index]
    step.first_tick == step_start(index, @period)
      and @light_before_step(index + 1)
        == step.light_before + step.level * (step_start(index + 1, @period) - step.first_tick)
  }

spec fn step_start(index: Int, period: Int) -> Int { (index * period).ceil_div(wave_steps) }

spec fn Wave.step_at(self, phase: Int) -> Step {
  @steps[(phase * wave_steps / @period).clamp(0, wave_steps - 1)]
}

spec fn Wave.light_before_step(self, index: Int) -> Int {
  if 0 <= index < wave_steps { @steps[index].light_before } else { @light_per_period }
}

fn Wave.new(flicker: Flicker) -> Wave {
  period = flicker.period_us.units
  var steps = List<Step>(), light = i128(0)
  for index in 0..wave_steps {
    invariant steps.size == index and (if index == 0 { light } else { steps[0].light_before }) == 0
    invariant every done, step in steps {
      step.first_tick == step_start(done, period)
        and (if done + 1 < index { steps[done + 1].light_before } else { light })
          == step.light_before + step.level * (step_start(done + 1, period) - step.first_tick)
    }

    height = (1.0 + (tau * (F64(index) + 0.5) / F64(wave_steps)).cos()) / 2.0
    level = (F64(flicker.level.units) * height).round().to_int() else panic("a height is 0 to 1")
    first_tick = (index * period).ceil_div(wave_steps)
    steps.push(Step { first_tick, level, light_before: light })
    light += i128(level) * (((index + 1) * period).ceil_div(wave_steps) - first_tick)
  }

  Wave { period, lead: (-flicker.peak_us.units).floor_mod(period), steps, light_per_period: light }
}

// Counts from the last peak at or before tick 0, which was `lead` ticks earlier.
fn Wave.light_before(self, tick: Tick) -> i128 {
  claim result == @total(tick + @lead)

  periods = (tick + @lead) / @period
  phase = (tick + @lead) % @period
  step = @steps[phase * wave_steps / @period]
  @light_per_period * periods + step.light_before + i128(step.level) * (phase - step.first_tick)
}

// A lamp that's ready to be measured.
pub type Meter { steady: Level, wave: Frozen<Wave>?, flashes: List<Flash> }

// The lamp's level in one tick, apart from its flashes.
pub spec fn Meter.glow_at(self, tick: Int) -> Int {
  wave = @wave else return @steady.units
  @steady.units + wave.step_at((tick + wave.lead) % wave.period).level
}

pub spec fn Meter.level_at(self, tick: Int) -> Int {
  claim result >= 0

  @glow_at(tick) + @flashes.sum(flash => flash.level_at(tick))
}

pub spec fn Meter.light(self, start: Int, end: Int) -> Int {
  claim result >= 0

  range_list(start, end).sum(tick => @level_at(tick))
}

pub spec fn Meter.has_firing(self, firing: Firing) -> Bool {
  any flash in @flashes { flash.has_firing(firing) }
}

// Whether it's a firing that's wholly inside a span, and that gives more than half of its light.
pub spec fn Meter.is_main_firing(self, firing: Firing, span: Span) -> Bool {
  @has_firing(firing)
    and firing.is_inside(span)
    and 2 * firing.light() > @light(span.start, span.end)
}

pub fn Meter.new(lamp: Lamp) -> Meter {
  claim every tick: Tick {
    result.level_at(tick) == result.glow_at(tick) + lamp.flashes.sum(flash => flash.level_at(tick))
  }

  claim every firing: Firing {
    result.has_firing(firing) == any flash in lamp.flashes { flash.has_firing(firing) }
  }

  claim if lamp.flicker is none {
    every tick: Tick { result.glow_at(tick) == lamp.steady.units }
  }

  wave = if lamp.flicker is some(flicker) and flicker.level > 0 {
    Frozen.of(Wave(flicker))
  } else {
    none
  }

  Meter { steady: lamp.steady, wave, flashes: lamp.flashes }
}

// A running total of the light. Only the difference between two readings means anything.
fn Meter.reading(self, tick: Tick) -> i128 {
  claim result == @total(tick)

  @unflashed_reading(tick) + @flashes.sum(flash => flash.light_before(tick))
}

fn Meter.unflashed_reading(self, tick: Tick) -> i128 {
  glow = i128(@steady.units) * tick
  if @wave is some(wave) { glow + wave.light_before(tick) } else { glow }
}

// The light of one span. Its meter leaves out the flashes that miss the span.
pub type Lighting {
  pub readonly span: Span,
  meter: Meter,
  last_reading: i128,
  pub readonly total: i128,
}
  claim @last_reading == @meter.total(@span.end)
  claim @total == @meter.light(@span.start, @span.end)

pub spec fn Lighting.level_at(self, tick: Int) -> Int { @meter.level_at(tick) }

pub spec fn Lighting.has_firing(self, firing: Firing) -> Bool { @meter.has_firing(firing) }

pub fn Meter.during(self, span: Span) -> Lighting {
  // No flash that reaches the span is left out.
  claim result.span == span
  claim every tick in span.start..span.end { result.level_at(tick) == @level_at(tick) } by {
    only_dark_flashes_are_left_out(@flashes, span, tick)
  }

  claim every firing: Firing {
    if firing.is_inside(span) and firing.light() > 0 {
      result.has_firing(firing) == @has_firing(firing)
    }
  } by {
    no_bright_firing_is_left_out(@flashes, span, firing)
  }

  flashes = @flashes.filter(flash => flash.light_before(span.end) > flash.light_before(span.start))
  meter = Meter { steady: @steady, wave: @wave, flashes }
  last_reading = meter.reading(span.end)
  proof readings_add_up_the_levels(meter, span.start, span.end)
  Lighting { span, meter, last_reading, total: last_reading - meter.reading(span.start) }
}

// Only has to look through the flashes that reach the larger span.
pub fn Lighting.during(self, span: Span) -> Lighting {
  require @span.start <= span.start, span.end <= @span.end
  claim result.span == span
  claim every tick in span.start..span.end { result.level_at(tick) == @level_at(tick) }
  claim every firing: Firing {
    if firing.is_inside(span) and firing.light() > 0 {
      result.has_firing(firing) == @has_firing(firing)
    }
  }

  @meter.during(span)
}

// Returns a span without any darkness at its start and its end. It's empty if it's all dark.
pub fn Lighting.lit_part(self, span: Span) -> Span {
  claim span.start <= result.start and result.end <= span.end
  claim every tick in span.start..span.end { result.has(tick) or @level_at(tick) == 0 }

  if @meter.steady > 0 or @meter.wave is not none { return span }

  var start = span.end, end = span.start
  for flash in @meter.flashes {
    start = min(start, flash.dark_until(span.start))
    end = max(end, flash.dark_since(span.end))
  }

  Span { start, end: max(start, end) }
}

// Returns the light from a tick to the end of the span. Most calls are for its start.
pub fn Lighting.left_at(self, tick: Tick) -> i128 {
  require @span.start <= tick <= @span.end
  claim result == range_list(tick, @span.end).sum(each => @level_at(each)) by {
    readings_add_up_the_levels(@meter, tick, @span.end)
  }

  if tick == @span.start { @total } else { @last_reading - @meter.reading(tick) }
}

// Returns the firing that's wholly inside the span and gives more than half of its light, if any.
pub fn Lighting.main_firing(self) -> Firing? {
  claim every firing: Firing {
    (result == firing)
      == (@has_firing(firing) and firing.is_inside(@span) and 2 * firing.light() > @total)
  } by {
    if result is some(found) { there_is_one_main_firing(@meter, @span, found, firing) }
  }

  // If a flash fires twice in the span, neither firing gives more than half.
  for flash in @meter.flashes {
    if flash.first_firing(@span) is some(firing) and 2 * firing.light() > @total { return firing }
  }

  none
}
