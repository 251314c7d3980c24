// When a flash is lit, how much light it has given, and each of its firings.
part of lamp

pub spec fn Flash.is_lit(self, tick: Int) -> Bool {
  since = tick - @start_us.units
  if since < 0 { return false }
  if @every_us is some(period) {
    since % period.units < @duration_us.units
  } else {
    since < @duration_us.units
  }
}

pub spec fn Flash.level_at(self, tick: Int) -> Int {
  if @is_lit(tick) { @level.units } else { 0 }
}

fn Flash.lit_ticks_before(self, tick: Tick) -> Int {
  since = max(tick - @start_us.units, 0)
  period = @every_us else return min(since, @duration_us.units)
  since / period.units * @duration_us.units + min(since % period.units, @duration_us.units)
}

fn Flash.light_before(self, tick: Tick) -> i128 { i128(@level.units) * @lit_ticks_before(tick) }

fn Flash.light_in(self, span: Span) -> i128 { @light_before(span.end) - @light_before(span.start) }

// Returns the first tick from this one on in which it's lit, or the last tick.
fn Flash.dark_until(self, tick: Tick) -> Tick {
  claim result >= tick and every dark in tick..result { not @is_lit(dark) }

  since = tick - @start_us.units
  if since < 0 { return @start_us.units }
  period = @every_us else return if since < @duration_us.units { tick } else { last_tick }
  phase = since % period.units
  if phase < @duration_us.units { tick } else { min(tick - phase + period.units, last_tick) }
}

// Returns the end of the last tick before this one in which it was lit, or 0.
fn Flash.dark_since(self, tick: Tick) -> Tick {
  claim result <= tick and every dark in result..tick { not @is_lit(dark) }

  since = tick - 1 - @start_us.units
  if since < 0 { return 0 }
  phase = if @every_us is some(period) { since % period.units } else { since }
  tick - max(phase + 1 - @duration_us.units, 0)
}

// One time that a flash is on, from its beginning to its end.
pub data Firing { level: Level, span: Span }

pub fn Firing.light(self) -> i128 { i128(@level.units) * @span.size() }

pub spec fn Firing.is_inside(self, span: Span) -> Bool {
  span.start <= @span.start and @span.end <= span.end
}

pub spec fn Flash.has_firing(self, firing: Firing) -> Bool {
  since = firing.span.start - @start_us.units
  firing.level == @level
    and firing.span.size() == @duration_us.units
    and (since == 0 or (since > 0 and @every_us is some(period) and since % period.units == 0))
}

// Returns the first firing that's wholly inside a span.
fn Flash.first_firing(self, span: Span) -> Firing? {
  claim if result is some(first) { @has_firing(first) and first.is_inside(span) }
  claim every firing: Firing {
    if @has_firing(firing) and firing.is_inside(span) {
      result is some(first) and first.span.start <= firing.span.start
    }
  }

  var start = @start_us.units
  if start < span.start {
    period = try @every_us
    start += (span.start - start).ceil_div(period.units) * period.units
  }

  end = start + @duration_us.units
  if end <= span.end { Firing { level: @level, span: Span { start, end } } } else { none }
}
