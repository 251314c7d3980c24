// Why a meter's readings add up the lamp's levels, and a span has at most one main firing.
part of lamp

// What `Meter.reading` works out.
spec fn Meter.total(self, tick: Tick) -> Int {
  flickered = if @wave is some(wave) { wave.total(tick + wave.lead) } else { 0 }
  @steady.units * tick + flickered + @flashes.sum(flash => flash.light_before(tick))
}

proof fn readings_add_up_the_levels(meter: Meter, start: Tick, end: Tick) {
  require start <= end
  claim meter.total(end) - meter.total(start) == meter.light(start, end)

  if start < end {
    readings_add_up_the_levels(meter, start, end - 1)
    if meter.wave is some(wave) { a_wave_grows_by_its_level(wave, end - 1 + wave.lead) }
    prove every flash in meter.flashes {
      flash.light_before(end) == flash.light_before(end - 1) + flash.level_at(end - 1)
    } by {
      a_flash_lights_just_its_own_ticks(flash, end - 1)
    }
  }
}

// A span that every flash misses gets only the steady light and the flicker's.
pub proof fn missed_flashes_add_nothing(meter: Meter, span: Span) {
  require every flash in meter.flashes {
    every tick in span.start..span.end { not flash.is_lit(tick) }
  }

  claim meter.during(span).total
    == range_list(span.start, span.end).sum(tick => meter.glow_at(tick))

  lighting = meter.during(span)
  prove every tick in span.start..span.end {
    lighting.meter.level_at(tick) == meter.glow_at(tick)
  } by {
    prove every flash in meter.flashes { flash.level_at(tick) == 0 }
  }
}

// The flicker's wave is only tested, but whatever it is, the steady light is added to it.
pub proof fn a_flicker_adds_to_the_steady_light(lamp: Lamp, tick: Tick) {
  claim if Meter(lamp) returns whole and Meter(Lamp { flicker: lamp.flicker }) returns alone {
    whole.glow_at(tick) == lamp.steady.units + alone.glow_at(tick)
  }
}

proof fn the_glow_never_takes_light_back(meter: Meter, span: Span) {
  claim meter.light(span.start, span.end) >= meter.flashes.sum(flash => flash.light_in(span))

  readings_add_up_the_levels(meter, span.start, span.end)
  glow = Meter { ..meter, flashes: [] }
  readings_add_up_the_levels(glow, span.start, span.end)
}

// Two firings can't each give more than half of the light.
proof fn there_is_one_main_firing(meter: Meter, span: Span, a: Firing, b: Firing) {
  claim if meter.is_main_firing(a, span) and meter.is_main_firing(b, span) { a == b }

  if meter.is_main_firing(a, span) and meter.is_main_firing(b, span) and a != b {
    the_glow_never_takes_light_back(meter, span)
    prove every flash in meter.flashes {
      flash.share_of(a) + flash.share_of(b) <= flash.light_in(span)
    } by {
      a_flash_gives_both_firings_light(flash, span, a, b)
    }

    prove meter.flashes.sum(flash => flash.share_of(a)) >= a.light()
    prove meter.flashes.sum(flash => flash.share_of(b)) >= b.light()
    prove meter.flashes.sum(flash => flash.share_of(a))
        + meter.flashes.sum(flash => flash.share_of(b))
      <= meter.flashes.sum(flash => flash.light_in(span))
  }
}
