// Why a sample's toggles, a line's stretches and an exposure's slices add up to a pixel's light.
part of camera

// The shade of the highest of the first `count` layers that's present.
spec fn Camera.shade_in(self, history: History, tick: Int, count: Int) -> Int {
  if not 0 < count <= @bodies.size { return @background }
  if history.has(count - 1, tick) {
    @bodies[count - 1].shade
  } else {
    @shade_in(history, tick, count - 1)
  }
}

spec fn Camera.light_in(self, history: History, lighting: Lighting, end: Int) -> Int {
  range_list(lighting.span.start, end)
    .sum(tick => lighting.level_at(tick) * @shade_in(history, tick, @bodies.size))
}

spec fn light_from(lighting: Lighting, start: Int) -> Int {
  range_list(start, lighting.span.end).sum(tick => lighting.level_at(tick))
}

spec fn Camera.shade_on(self, top: Int) -> Int {
  if 0 <= top < @bodies.size { @bodies[top].shade } else { @background }
}

proof fn the_highest_layer_gives_the_shade(
  camera: Camera,
  history: History,
  tick: Int,
  top: Int,
  count: Int,
) {
  require -1 <= top < count <= camera.bodies.size, top < 0 or history.has(top, tick)
  require every layer in top + 1..count { not history.has(layer, tick) }
  decreases count

  claim camera.shade_in(history, tick, count) == camera.shade_on(top)

  if top < count - 1 {
    the_highest_layer_gives_the_shade(camera, history, tick, top, count - 1)
  }
}

// From one toggle to the next, the light that's given is all of one shade.
proof fn a_shade_lasts_until_the_next_toggle(
  camera: Camera,
  history: History,
  lighting: Lighting,
  stack: Stack,
  done: Int,
  from: Tick,
  to: Tick,
) {
  require lighting.span.start <= from <= to <= lighting.span.end
  require 0 <= done <= history.toggles.size, stack.has_played(history.toggles[..done])
  require done == 0 or history.tick_of(history.toggles[done - 1]) <= from
  require done == history.toggles.size or to <= history.tick_of(history.toggles[done])

  spec top = stack.top() else -1

  require top < camera.bodies.size

  claim camera.light_in(history, lighting, to) + light_from(lighting, to) * camera.shade_on(top)
    == camera.light_in(history, lighting, from) + light_from(lighting, from) * camera.shade_on(top)

  if from < to {
    a_shade_lasts_until_the_next_toggle(camera, history, lighting, stack, done, from, to - 1)
    a_stack_holds_between_toggles(stack, history, done, to - 1)
    the_highest_layer_gives_the_shade(camera, history, to - 1, top, camera.bodies.size)
    prove light_from(lighting, to - 1) == lighting.level_at(to - 1) + light_from(lighting, to)
  }
}

proof fn a_true_history_gives_the_true_light(
  camera: Camera,
  history: History,
  lighting: Lighting,
  exposure: Span,
  sample: Spot,
) {
  spec span = lighting.span

  require exposure.start <= span.start,
    span.end <= exposure.end,
    lighting.has_levels_of(camera.meter)
  require every tick in span.start..span.end {
    every layer: Layer {
      history.has(layer, tick) == camera.is_over(layer, exposure, sample, tick)
    }
  }

  claim camera.light_in(history, lighting, span.end)
    == camera.world().sample_light(exposure, span, sample)

  prove every tick in span.start..span.end {
    camera.shade_in(history, tick, camera.bodies.size)
      == camera.world().shade(exposure, sample, tick)
  } by {
    top = ideal.topmost(camera.bodies, exposure, sample, tick)
    the_highest_layer_gives_the_shade(camera, history, tick, top, camera.bodies.size)
  }
}

// A line of samples in one slice of an exposure. `down` counts lines from the top of the sensor.
spec data Scan { exposure: Span, slice: Span, down: Int }

// The light of a pixel's samples that are left of a column.
spec fn Camera.light_before(self, scan: Scan, pixel: Int, column: Int) -> Int {
  samples = @sensor.samples
  range_list(pixel * samples, (pixel + 1) * samples - samples_from(column, pixel, samples)).sum(
    across => @world()
      .sample_light(scan.exposure, scan.slice, sample_at(across, scan.down, samples))
  )
}

proof fn a_stretch_adds_up(
  camera: Camera,
  scan: Scan,
  pixel: Int,
  from: Column,
  to: Column,
  light: Int,
) {
  spec samples = camera.sensor.samples

  require from <= to,
    every across in from..to {
      camera.world().sample_light(scan.exposure, scan.slice, sample_at(across, scan.down, samples))
        == light
    }

  claim camera.light_before(scan, pixel, to) + light * samples_from(to, pixel, samples)
    == camera.light_before(scan, pixel, from) + light * samples_from(from, pixel, samples)

  if from < to {
    a_stretch_adds_up(camera, scan, pixel, from, to - 1, light)
    if pixel * samples <= to - 1 < (pixel + 1) * samples {
      prove camera.light_before(scan, pixel, to) == camera.light_before(scan, pixel, to - 1) + light
    }
  }
}

// No tick's light is lost or counted twice where an exposure is cut.
proof fn slices_add_up(
  world: World,
  exposure: Span,
  slice: Span,
  x: Int,
  y: Int,
  samples: Samples,
) {
  require exposure.start <= slice.start

  spec before = Span { start: exposure.start, end: slice.start }
  spec both = Span { start: exposure.start, end: slice.end }

  claim world.pixel_light(exposure, both, x, y, samples)
    == world.pixel_light(exposure, before, x, y, samples)
      + world.pixel_light(exposure, slice, x, y, samples)

  prove every sample: Spot {
    world.sample_light(exposure, both, sample)
      == world.sample_light(exposure, before, sample) + world.sample_light(exposure, slice, sample)
  }

  prove every down in y * samples..(y + 1) * samples {
    world.line_light(exposure, both, x, down, samples)
      == world.line_light(exposure, before, x, down, samples)
        + world.line_light(exposure, slice, x, down, samples)
  }
}

proof fn the_dark_gives_no_light(
  world: World,
  exposure: Span,
  span: Span,
  x: Int,
  y: Int,
  samples: Samples,
) {
  require every tick in span.start..span.end { world.meter.level_at(tick) == 0 }
  claim world.pixel_light(exposure, span, x, y, samples) == 0

  prove every sample: Spot { world.sample_light(exposure, span, sample) == 0 }
}

// The wells have all the light of the row's exposure before a tick.
spec fn Camera.has_collected(self, wells: Wells, strip: Strip, until: Tick) -> Bool {
  strip.exposure.start <= until and every x in 0..@sensor.width {
    so_far = Span { start: strip.exposure.start, end: until }
    wells.light(x) == @world().pixel_light(strip.exposure, so_far, x, strip.row, @sensor.samples)
  }
}

proof fn an_exposure_starts_empty(camera: Camera, strip: Strip, wells: Wells) {
  require every x in 0..camera.sensor.width { wells.light(x) == 0 }
  claim camera.has_collected(wells, strip, strip.exposure.start)

  (world, exposure, samples) = (camera.world(), strip.exposure, camera.sensor.samples)
  nothing = Span { start: exposure.start, end: exposure.start }
  prove every x in 0..camera.sensor.width {
    world.pixel_light(exposure, nothing, x, strip.row, samples) == 0
  } by {
    the_dark_gives_no_light(world, exposure, nothing, x, strip.row, samples)
  }
}

// Nothing is lost by skipping the dark before a slice, or the whole of a slice that's empty.
proof fn a_slice_is_collected(
  camera: Camera,
  strip: Strip,
  before: Wells,
  after: Wells,
  from: Tick,
  slice: Span,
) {
  spec (world, exposure, samples) = (camera.world(), strip.exposure, camera.sensor.samples)

  require camera.has_collected(before, strip, from), from <= slice.start
  require every tick in from..slice.start { world.meter.level_at(tick) == 0 }
  require every x in 0..camera.sensor.width {
    after.light(x) - before.light(x)
      == if slice.is_empty() {
        0
      } else {
        world.pixel_light(exposure, slice, x, strip.row, samples)
      }
  }

  claim camera.has_collected(after, strip, slice.end)

  (skipped, so_far) =
    (Span { start: from, end: slice.start }, Span { start: exposure.start, end: slice.end })
  prove every x in 0..camera.sensor.width {
    after.light(x) == world.pixel_light(exposure, so_far, x, strip.row, samples)
  } by {
    the_dark_gives_no_light(world, exposure, skipped, x, strip.row, samples)
    slices_add_up(world, exposure, skipped, x, strip.row, samples)
    slices_add_up(world, exposure, slice, x, strip.row, samples)
  }
}
