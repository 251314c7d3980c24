// Adds up the light of all a lamp's sources: over all time in a Meter, and over one span in a
// Lighting.
part of lamp

// A lamp that's ready to be measured.
pub type Meter { steady: Level, wave: Frozen<Wave>?, flashes: List<Flash> }

// The lamp's level in one tick, apart from its flashes.
pub spec fn Meter.glow_at(self, tick: Int) -> Int {
  wave = @wave else return @steady.units
  @steady.units + wave.step_at((tick + wave.lead) % wave.period).level
}

pub spec fn Meter.level_at(self, tick: Int) -> Int {
  claim result >= 0

  @glow_at(tick) + @flashes.sum(flash => flash.level_at(tick))
}

pub spec fn Meter.light(self, start: Int, end: Int) -> Int {
  claim result >= 0

  range_list(start, end).sum(tick => @level_at(tick))
}

pub spec fn Meter.has_firing(self, firing: Firing) -> Bool {
  any flash in @flashes { flash.has_firing(firing) }
}

// Whether it's a firing that's wholly inside a span, and that gives more than half of its light.
pub spec fn Meter.is_main_firing(self, firing: Firing, span: Span) -> Bool {
  @has_firing(firing)
    and firing.is_inside(span)
    and 2 * firing.light() > @light(span.start, span.end)
}

pub fn Meter.new(lamp: Lamp) -> Meter {
  claim every tick: Tick {
    result.level_at(tick) == result.glow_at(tick) + lamp.flashes.sum(flash => flash.level_at(tick))
  }

  claim every firing: Firing {
    result.has_firing(firing) == any flash in lamp.flashes { flash.has_firing(firing) }
  }

  claim if lamp.flicker is none {
    every tick: Tick { result.glow_at(tick) == lamp.steady.units }
  }

  wave = if lamp.flicker is some(flicker) and flicker.level > 0 {
    Frozen.of(Wave(flicker))
  } else {
    none
  }

  Meter { steady: lamp.steady, wave, flashes: lamp.flashes }
}

// A running total of the light. Only the difference between two readings means anything.
fn Meter.reading(self, tick: Tick) -> i128 {
  claim result == @total(tick)

  var glow = i128(@steady.units) * tick
  if @wave is some(wave) { glow += wave.light_before(tick) }
  glow + @flashes.sum(flash => flash.light_before(tick))
}

// The light of one span. Its meter leaves out the flashes that miss the span.
pub type Lighting {
  pub readonly span: Span,
  meter: Meter,
  last_reading: i128,
  pub readonly total: i128,
}
  claim @last_reading == @meter.total(@span.end)
  claim @total == @meter.light(@span.start, @span.end)

pub spec fn Lighting.level_at(self, tick: Int) -> Int { @meter.level_at(tick) }

pub spec fn Lighting.has_firing(self, firing: Firing) -> Bool { @meter.has_firing(firing) }

// In each tick of its span, it's as bright as the meter.
pub spec fn Lighting.has_levels_of(self, meter: Meter) -> Bool {
  every tick in @span.start..@span.end { @level_at(tick) == meter.level_at(tick) }
}

// Inside its span, no bright firing of the meter's is left out, and none is added.
pub spec fn Lighting.has_firings_of(self, meter: Meter) -> Bool {
  every firing: Firing {
    if firing.is_inside(@span) and firing.light() > 0 {
      @has_firing(firing) == meter.has_firing(firing)
    }
  }
}

pub fn Meter.during(self, span: Span) -> Lighting {
  // No flash that reaches the span is left out.
  claim result.span == span
  claim result.has_levels_of(self) by {
    prove every tick in span.start..span.end { result.level_at(tick) == @level_at(tick) } by {
      only_dark_flashes_are_left_out(@flashes, span, tick)
    }
  }

  claim result.has_firings_of(self) by { no_bright_firing_is_left_out(@flashes, span) }

  flashes = @flashes.filter(flash => flash.light_in(span) > 0)
  meter = Meter { steady: @steady, wave: @wave, flashes }
  last_reading = meter.reading(span.end)
  proof readings_add_up_the_levels(meter, span.start, span.end)
  Lighting { span, meter, last_reading, total: last_reading - meter.reading(span.start) }
}

// Only has to look through the flashes that reach the larger span.
pub fn Lighting.during(self, span: Span) -> Lighting {
  require @span.start <= span.start, span.end <= @span.end
  claim result.span == span
  claim result.has_levels_of(@meter) and result.has_firings_of(@meter)

  @meter.during(span)
}

// Returns a span without any darkness at its start and its end. It's empty if it's all dark.
pub fn Lighting.lit_part(self, span: Span) -> Span {
  claim span.start <= result.start and result.end <= span.end
  claim every tick in span.start..span.end { result.has(tick) or @level_at(tick) == 0 }

  if @meter.steady > 0 or @meter.wave is not none { return span }

  var start = span.end, end = span.start
  for flash in @meter.flashes {
    start = min(start, flash.dark_until(span.start))
    end = max(end, flash.dark_since(span.end))
  }

  Span { start, end: max(start, end) }
}

// Returns the light from a tick to the end of the span. Most calls are for its start.
pub fn Lighting.left_at(self, tick: Tick) -> i128 {
  require @span.start <= tick <= @span.end
  claim result == range_list(tick, @span.end).sum(each => @level_at(each)) by {
    readings_add_up_the_levels(@meter, tick, @span.end)
  }

  if tick == @span.start { @total } else { @last_reading - @meter.reading(tick) }
}

// Returns the firing that's wholly inside the span and gives more than half of its light, if any.
pub fn Lighting.main_firing(self) -> Firing? {
  claim every firing: Firing {
    (result == firing)
      == (@has_firing(firing) and firing.is_inside(@span) and 2 * firing.light() > @total)
  } by {
    if result is some(found) { there_is_one_main_firing(@meter, @span, found, firing) }
  }

  // If a flash fires twice in the span, neither firing gives more than half.
  for flash in @meter.flashes {
    if flash.first_firing(@span) is some(firing) and 2 * firing.light() > @total { return firing }
  }

  none
}
