// Why the lamp's closed forms are the sums of its levels.
part of lamp

pub proof fn a_flash_lights_just_its_own_ticks(flash: Flash, tick: Tick) {
  require tick < last_tick

  claim flash.light_before(tick + 1) - flash.light_before(tick) == flash.level_at(tick)
}

// A flash's total never falls, so one that doesn't grow in a span is dark in each tick of it.
proof fn only_dark_flashes_are_left_out(flashes: [Flash], span: Span, tick: Tick) {
  require span.has(tick)

  claim flashes
      .filter(flash => flash.light_before(span.end) > flash.light_before(span.start))
      .sum(flash => flash.level_at(tick))
    == flashes.sum(flash => flash.level_at(tick))
}

// The light of this many ticks from a peak, as `Wave.light_before` works it out.
spec fn Wave.total(self, ticks: Int) -> Int {
  phase = ticks.floor_mod(@period)
  step = @step_at(phase)
  @light_per_period * ticks.floor_div(@period)
    + step.light_before
    + step.level * (phase - step.first_tick)
}

// Steps that begin at the same tick are empty, except for the last.
proof fn empty_steps_give_nothing(wave: Wave, from: Int, to: Int) {
  require 0 <= from <= to <= wave_steps
  require step_start(from, wave.period) == step_start(to, wave.period)
  claim wave.light_before_step(from) == wave.light_before_step(to)
  decreases to - from

  if from < to { empty_steps_give_nothing(wave, from + 1, to) }
}

proof fn a_wave_grows_by_its_level(wave: Wave, ticks: Int) {
  require ticks >= 0

  claim wave.total(ticks + 1) - wave.total(ticks) == wave.step_at(ticks % wave.period).level

  phase = ticks % wave.period
  now = phase * wave_steps / wave.period
  next = (phase + 1) * wave_steps / wave.period
  prove 0 <= now < wave_steps and now <= next <= wave_steps
  if now < next {
    prove step_start(now + 1, wave.period) == phase + 1
    empty_steps_give_nothing(wave, now + 1, next)
  }

  if phase + 1 == wave.period {
    prove next == wave_steps
    prove (ticks + 1) % wave.period == 0 and (ticks + 1) / wave.period == ticks / wave.period + 1
  } else {
    prove (ticks + 1) % wave.period == phase + 1
      and (ticks + 1) / wave.period == ticks / wave.period
  }
}

// What `Meter.reading` works out.
spec fn Meter.total(self, tick: Tick) -> Int {
  flickered = if @wave is some(wave) { wave.total(tick + wave.lead) } else { 0 }
  @steady.units * tick + flickered + @flashes.sum(flash => flash.light_before(tick))
}

proof fn readings_add_up_the_levels(meter: Meter, start: Tick, end: Tick) {
  require start <= end
  claim meter.total(end) - meter.total(start) == meter.light(start, end)

  if start < end {
    readings_add_up_the_levels(meter, start, end - 1)
    if meter.wave is some(wave) { a_wave_grows_by_its_level(wave, end - 1 + wave.lead) }
    prove every flash in meter.flashes {
      flash.light_before(end) == flash.light_before(end - 1) + flash.level_at(end - 1)
    } by {
      a_flash_lights_just_its_own_ticks(flash, end - 1)
    }
  }
}

// A span that every flash misses gets only the steady light and the flicker's.
pub proof fn missed_flashes_add_nothing(meter: Meter, span: Span) {
  require every flash in meter.flashes {
    every tick in span.start..span.end { not flash.is_lit(tick) }
  }

  claim meter.during(span).total
    == range_list(span.start, span.end).sum(tick => meter.glow_at(tick))

  lighting = meter.during(span)
  prove every tick in span.start..span.end {
    lighting.meter.level_at(tick) == meter.glow_at(tick)
  } by {
    prove every flash in meter.flashes { flash.level_at(tick) == 0 }
  }
}

// The flicker's wave is only tested, but whatever it is, the steady light is added to it.
pub proof fn a_flicker_adds_to_the_steady_light(lamp: Lamp, tick: Tick) {
  claim if Meter(lamp) returns whole and Meter(Lamp { flicker: lamp.flicker }) returns alone {
    whole.glow_at(tick) == lamp.steady.units + alone.glow_at(tick)
  }
}

spec fn Flash.light_in(self, span: Span) -> Int {
  @light_before(span.end) - @light_before(span.start)
}

proof fn a_flash_never_takes_light_back(flash: Flash, start: Tick, end: Tick) {
  require start <= end
  claim flash.light_before(start) <= flash.light_before(end)
}

proof fn a_flash_gives_its_firings_light(flash: Flash, firing: Firing, start: Tick, end: Tick) {
  require flash.has_firing(firing), start <= firing.span.start, firing.span.end <= end
  claim flash.light_before(end) - flash.light_before(start) >= firing.light()

  prove flash.lit_ticks_before(firing.span.end) - flash.lit_ticks_before(firing.span.start)
    == firing.span.size()

  a_flash_never_takes_light_back(flash, start, firing.span.start)
  a_flash_never_takes_light_back(flash, firing.span.end, end)
}

proof fn no_bright_firing_is_left_out(flashes: [Flash], span: Span, firing: Firing) {
  claim every flash in flashes {
    if flash.has_firing(firing) and firing.is_inside(span) and firing.light() > 0 {
      flash.light_before(span.end) > flash.light_before(span.start)
    }
  }
}

// What a flash owes to one firing, if that's one of its own.
spec fn Flash.share_of(self, firing: Firing) -> Int {
  if @has_firing(firing) { Int(firing.light()) } else { 0 }
}

proof fn a_flash_gives_both_firings_light(flash: Flash, span: Span, a: Firing, b: Firing) {
  require a != b, a.is_inside(span), b.is_inside(span)
  claim flash.share_of(a) + flash.share_of(b) <= flash.light_in(span)

  if flash.has_firing(a) and flash.has_firing(b) {
    (early, late) = if a.span.start < b.span.start { (a, b) } else { (b, a) }
    a_flash_gives_its_firings_light(flash, early, span.start, late.span.start)
    a_flash_gives_its_firings_light(flash, late, late.span.start, span.end)
  } else if flash.has_firing(a) {
    a_flash_gives_its_firings_light(flash, a, span.start, span.end)
  } else if flash.has_firing(b) {
    a_flash_gives_its_firings_light(flash, b, span.start, span.end)
  }
}

proof fn the_glow_never_takes_light_back(meter: Meter, start: Tick, end: Tick) {
  require start <= end
  claim meter.light(start, end)
    >= meter.flashes.sum(flash => flash.light_before(end) - flash.light_before(start))

  readings_add_up_the_levels(meter, start, end)
  glow = Meter { ..meter, flashes: [] }
  readings_add_up_the_levels(glow, start, end)
}

// Two firings can't each give more than half of the light.
proof fn there_is_one_main_firing(meter: Meter, span: Span, a: Firing, b: Firing) {
  claim if meter.is_main_firing(a, span) and meter.is_main_firing(b, span) { a == b }

  if meter.is_main_firing(a, span) and meter.is_main_firing(b, span) and a != b {
    the_glow_never_takes_light_back(meter, span.start, span.end)
    prove every flash in meter.flashes {
      flash.share_of(a) + flash.share_of(b) <= flash.light_in(span)
    } by {
      a_flash_gives_both_firings_light(flash, span, a, b)
    }

    prove meter.flashes.sum(flash => flash.share_of(a)) >= a.light()
    prove meter.flashes.sum(flash => flash.share_of(b)) >= b.light()
    prove meter.flashes.sum(flash => flash.share_of(a))
        + meter.flashes.sum(flash => flash.share_of(b))
      <= meter.flashes.sum(flash => flash.light_in(span))
  }
}
