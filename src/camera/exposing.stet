// Exposes a row of the picture, by tracing it a slice at a time and adding up the lamp's light.
part of camera

// Returns a row's grays.
fn Camera.expose(self, strip: Strip, lighting: Lighting) -> Runs {
  proved require @is_whole(strip), lighting.span == strip.exposure, lighting.has_levels_of(@meter)
  claim @has_exposed(result, strip.exposure, strip.row)

  samples = @sensor.samples
  var wells = Wells(@sensor.width, samples), rest = strip.exposure
  proof an_exposure_starts_empty(self, strip, wells)
  while not rest.is_empty() {
    // The wells have all the light so far, though the dark has been skipped.
    invariant @has_collected(wells, strip, rest.start)

    spec before = wells
    slice = strip.next_slice(rest, lighting)
    if not slice.is_empty() { @collect(strip, slice, lighting.during(slice), edit wells) }
    proof a_slice_is_collected(self, strip, before, wells, rest.start, slice)
    rest = Span { start: slice.end, end: rest.end }
  }

  wells.grays(strip.exposure.size() * full_level * samples * samples)
}

// Returns the next span of an exposure to trace, or its end if the rest is dark. What the parts do
// in the dark adds nothing, so a slice doesn't begin or end with it.
fn Strip.next_slice(self, rest: Span, lighting: Lighting) -> Span {
  claim rest.start <= result.start and result.end <= rest.end
  claim every tick in rest.start..result.start { lighting.level_at(tick) == 0 }

  var slice = lighting.lit_part(rest)
  if slice.is_empty() { return slice }
  for sighting in @sightings { slice = sighting.body.first_slice(slice) }
  lighting.lit_part(slice)
}

// Adds the light of one slice of a row's exposure.
fn Camera.collect(self, strip: Strip, slice: Span, lighting: Lighting, edit wells: Wells) {
  spec world = @world()
  spec samples = @sensor.samples
  proved require @is_whole(strip), wells.width == @sensor.width, wells.samples == samples
  proved require lighting.span == slice, lighting.has_levels_of(@meter)
  claim wells.width == @sensor.width and wells.samples == samples
  claim every x in 0..@sensor.width {
    wells.light(x)
      == (old wells).light(x) + world.pixel_light(strip.exposure, slice, x, strip.row, samples)
  }

  var stack = Stack()
  for index, sweep in take @trace(strip, slice, @sensor.samples) {
    invariant every x in 0..@sensor.width {
      wells.light(x)
        == (old wells).light(x) + range_list(strip.row * samples, strip.row * samples + index)
          .sum(down => world.line_light(strip.exposure, slice, x, down, samples))
    }

    spec scan = Scan { exposure: strip.exposure, slice, down: strip.row * samples + index }
    @collect_line(sweep, lighting, proof_only(scan), edit stack, edit wells)
  }
}

fn Camera.collect_line(
  self,
  take sweep: Sweep,
  lighting: Lighting,
  scan: ProofOnly<Scan>,
  edit stack: Stack,
  edit wells: Wells,
) {
  spec world = @world()
  spec samples = @sensor.samples
  proved require wells.width == @sensor.width, wells.samples == samples
  proved require sweep.span == scan.slice,
    lighting.span == scan.slice,
    lighting.has_levels_of(@meter)
  proved require scan.exposure.start <= scan.slice.start, scan.slice.end <= scan.exposure.end
  proved require @is_true(sweep, scan.exposure, scan.down, samples)
  claim wells.width == @sensor.width and wells.samples == samples
  claim every x in 0..@sensor.width {
    wells.light(x)
      == (old wells).light(x) + world.line_light(scan.exposure, scan.slice, x, scan.down, samples)
  }

  var reader = sweep.read(), previous = i128(0)
  prove every x in 0..@sensor.width {
    samples_from(0, x, samples) == samples and samples_from(reader.sweep.columns, x, samples) == 0
  }

  while reader.column < reader.sweep.columns {
    invariant reader.sweep.span == scan.slice
      and @is_true(reader.sweep, scan.exposure, scan.down, samples)

    // The samples that are left to read have been given the last stretch's light, for now.
    invariant every x in 0..@sensor.width {
      wells.light(x)
        == (old wells).light(x)
          + @light_before(scan, x, reader.column)
          + previous * samples_from(reader.column, x, samples)
    }

    column = reader.column
    reader.advance()
    history = reader.history()
    light = @reflected(history, lighting, edit stack)
    prove every across in column..reader.column {
      world.sample_light(scan.exposure, scan.slice, sample_at(across, scan.down, samples)) == light
    } by {
      prove every tick in scan.slice.start..scan.slice.end {
        every layer: Layer {
          history.has(layer, tick) == reader.sweep.has(Probe { column: across, layer, tick })
        }
      }

      a_true_history_gives_the_true_light(
        self,
        history,
        lighting,
        scan.exposure,
        sample_at(across, scan.down, samples),
      )
    }

    wells.add_from(column, light - previous)
    prove every x in 0..@sensor.width {
      wells.light(x)
        == (old wells).light(x)
          + @light_before(scan, x, reader.column)
          + light * samples_from(reader.column, x, samples)
    } by {
      a_stretch_adds_up(self, scan, x, column, reader.column, light)
    }

    previous = light
  }
}

// Returns the light that reaches one sample: in each tick, the lamp's level times the shade of
// what's on top. Each change of shade is counted as if it lasted to the end. `stack` is scratch
// space.
fn Camera.reflected(self, history: History, lighting: Lighting, edit stack: Stack) -> i128 {
  proved require history.start == lighting.span.start
  claim result == @light_in(history, lighting, lighting.span.end)

  var shade = @background, light = lighting.left_at(lighting.span.start) * shade
  stack.clear()
  spec var now = lighting.span.start, played = 0
  for done, toggle in history.toggles {
    // The stack has the layers that the toggles so far leave present.
    invariant played == done and stack.has_played(history.toggles[..done])
    invariant (stack.top() else -1) < @bodies.size and shade == @shade_on(stack.top() else -1)
    invariant light == @light_in(history, lighting, now) + light_from(lighting, now) * shade

    tick = history.tick_of(toggle)
    if tick >= lighting.span.end { break }  // No light is left.
    proof a_shade_lasts_until_the_next_toggle(self, history, lighting, stack, done, now, tick)
    stack.toggle(layer_of(toggle))
    next_shade = if stack.top() is some(top) { @bodies[top].shade } else { @background }
    if next_shade != shade { light += lighting.left_at(tick) * (Int(next_shade) - shade) }
    shade = next_shade
    spec now = tick
    spec played += 1
  }

  proof a_shade_lasts_until_the_next_toggle(
    self, history, lighting, stack, played, now, lighting.span.end,
  )
  light
}
