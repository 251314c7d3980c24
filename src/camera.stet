// Renders a scene, one sensor row at a time.
part proofs/camera, proofs/light

import parallel
import ./body { Body, nothing_is_covered_out_of_bounds }
import ./crossing { Column, Line, Spot, solve }
import ./ideal { World, sample_at }
import ./lamp { Firing, Lighting, Meter, full_level }
import ./motion { fine_per_pixel }
import ./moves { Extent, Stroke, strokes_passed }
import ./runs { Runs }
import ./scene { Scene, TimedSensor }
import ./sensor { FrameNumber, Row, Samples }
import ./stack { Stack, a_stack_holds_between_toggles }
import ./swing { Swing }
import ./sweep { History, Layer, Probe, Sweep, layer_of }
import ./ticks { Span, Tick }
import ./travel { Bounds }
import ./wells { Wells, samples_from, to_gray }

// A body's index is its layer.
pub type Camera {
  pub readonly sensor: TimedSensor,
  pub readonly bodies: List<Body>,
  pub readonly fingerprint: Text,  // The scene's.
  meter: Meter,
  background: u8,
}
  claim @bodies.size <= 1 << 16

pub spec fn Camera.world(self) -> World {
  World { bodies: @bodies, meter: @meter, background: @background }
}

pub fn Camera.new(scene: Scene) -> Camera {
  require scene.parts.size < 1 << 16  // No two have the same number.
  claim result.sensor == scene.sensor and result.bodies.size == scene.parts.size
  claim every layer, body in result.bodies { body.is_of(scene.parts[layer]) }
  claim result.fingerprint == scene.fingerprint()
  claim result.world().background == scene.background
  claim identical(result.world().meter, Meter(scene.lamp))

  bodies = Body.all(scene.parts)
  Camera {
    sensor: scene.sensor,
    bodies,
    fingerprint: scene.fingerprint(),
    meter: Meter(scene.lamp),
    background: scene.background,
  }
}

pub data Scanline {
  grays: Runs,
  is_unlit: Bool,
  main_firing: Firing?,  // The row is open for all of it, and it gives more than half of the light.
  labels: Runs,          // A label is a part's number, or 0 for the background.
  covered: List<Covered>,
}

// How many of a row's pixels a layer has lost to those above it. It's small, since a pile of parts
// has one for each part in each row.
pub data Covered { layer: u16, pixels: u16 }

pub spec fn covered_in(covered: [Covered], layer: Int) -> Int {
  covered.sum(each => if each.layer == layer { Int(each.pixels) } else { 0 })
}

// One row of one frame, with the bodies that it may see.
type Strip { row: Row, exposure: Span, sightings: List<read Sighting> }

pub spec fn Camera.has_labeled(self, labels: Runs, exposure: Span, row: Row) -> Bool {
  labels.width() == @sensor.width
    and every x in 0..@sensor.width { labels.at(x) == ideal.label(@bodies, exposure, x, row) }
}

pub spec fn Camera.has_exposed(self, grays: Runs, exposure: Span, row: Row) -> Bool {
  grays.width() == @sensor.width and every x in 0..@sensor.width {
    @world().has_gray(grays.at(x), exposure, x, row, @sensor.samples)
  }
}

pub spec fn Camera.has_counted(self, covered: [Covered], exposure: Span, row: Row) -> Bool {
  every layer: Layer {
    covered_in(covered, layer) == ideal.pixels_covered(@bodies, exposure, layer, @sensor.width, row)
  }
}

// Whether a row is right in all that it says.
pub spec fn Camera.has_scanned(self, scanline: Scanline, exposure: Span, row: Row) -> Bool {
  @has_labeled(scanline.labels, exposure, row)
    and @has_exposed(scanline.grays, exposure, row)
    and scanline.is_unlit == @world().is_unlit(exposure)
    and @has_counted(scanline.covered, exposure, row)
    and every firing: Firing {
      (scanline.main_firing == firing) == @meter.is_main_firing(firing, exposure)
    }
}

// Whether every row is open for the whole of a firing, and gets more than half of its light from
// it.
pub spec fn Camera.is_strobed_by(self, firing: Firing, frame: FrameNumber) -> Bool {
  require frame < @sensor.frames

  every row in 0..@sensor.height {
    @meter.is_main_firing(firing, @sensor.row_exposure(frame, row))
  }
}

// Returns a frame's rows, from the top.
pub fn Camera.shoot(self, frame: FrameNumber) -> List<Scanline> {
  require frame < @sensor.frames
  claim result.size == @sensor.height

  // Each pixel's label is the topmost part at the middle of its row's exposure.
  claim every row in 0..@sensor.height {
    @has_labeled(result[row].labels, @sensor.row_exposure(frame, row), row)
  }

  // Each pixel has the light of every tick of its row's exposure, once, and of no other tick.
  claim every row in 0..@sensor.height {
    @has_exposed(result[row].grays, @sensor.row_exposure(frame, row), row)
  }

  claim every row in 0..@sensor.height {
    @has_scanned(result[row], @sensor.row_exposure(frame, row), row)
  }

  // With no delay between rows, that's one exposure for the whole picture.
  claim if @sensor.row_delay_us == 0 {
    every row in 0..@sensor.height {
      @has_exposed(result[row].grays, @sensor.frame_exposure(frame), row)
    }
  }

  // A long scene has many parts and flashes, and a row only looks through those of its own frame.
  exposure = @sensor.frame_exposure(frame)
  (in_sight, lighting) = (@in_sight(exposure), @meter.during(exposure))
  parallel.filled_by(@sensor.height, row => @scan(frame, row, in_sight, lighting))
}

// Returns the rows as they would be if they were all labeled in the middle of one span.
pub fn Camera.relabel(self, rows: [Scanline], span: Span) -> List<Scanline> {
  require rows.size == @sensor.height, not span.is_empty()
  claim result.size == rows.size
  claim every row, scanline in result {
    @has_labeled(scanline.labels, span, row)
      and @has_counted(scanline.covered, span, row)
      and scanline.is_unlit == rows[row].is_unlit
  }

  in_sight = @in_sight(span)
  parallel.filled_by(rows.size, row => {
    (labels, covered) = @label(@strip(row, span, in_sight))
    Scanline { ..rows[row], labels, covered }
  })
}

fn Camera.scan(
  self,
  frame: FrameNumber,
  row: Row,
  in_sight: [Sighting],
  frame_lighting: Lighting,
) -> Scanline {
  require frame < @sensor.frames, row < @sensor.height
  proved require @has_sighted(in_sight, @sensor.frame_exposure(frame), @bodies.size)
  proved require @is_lit_by(frame_lighting), @is_fired_by(frame_lighting)
  claim @has_scanned(result, @sensor.row_exposure(frame, row), row)

  strip = @strip(row, @sensor.row_exposure(frame, row), in_sight)
  lighting = frame_lighting.during(strip.exposure)
  prove lighting.total == @meter.light(strip.exposure.start, strip.exposure.end)
  (labels, covered) = @label(strip)
  Scanline {
    grays: @expose(strip, lighting),
    is_unlit: to_gray(255 * lighting.total, strip.exposure.size() * full_level) == 0,
    main_firing: lighting.main_firing(),
    labels,
    covered,
  }
}

fn Camera.strip(self, row: Row, exposure: Span, in_sight: [Sighting]) -> Strip {
  proved require row < @sensor.height, @has_sighted(in_sight, exposure, @bodies.size)
  claim result.row == row and result.exposure == exposure and @is_whole(result)

  var sightings = List<read Sighting>()
  for done, sighting in in_sight {
    invariant every later in 0..sightings.size {
      @stands_in(sightings[later], exposure)
        and (every earlier in 0..later { sightings[earlier].layer < sightings[later].layer })
        and every left in done..in_sight.size { sightings[later].layer < in_sight[left].layer }
    }

    invariant every earlier in in_sight[..done] {
      if earlier.heights.overlaps(pixels_from(row, row + 1)) {
        any listed in sightings { listed.layer == earlier.layer }
      }
    }

    if sighting.heights.overlaps(pixels_from(row, row + 1)) { sightings.push(sighting) }
  }

  Strip { row, exposure, sightings }
}

fn pixels_from(start: Int, end: Int) -> Extent {
  Extent { low: i128(start) * fine_per_pixel, high: i128(end) * fine_per_pixel }
}

// As much of a layer's body as may be over the sensor, and the heights that it may reach. Each row
// looks through all of a frame's sightings, so the body is boxed to keep them small.
type Sighting { layer: Layer, body: Box<Body>, heights: Extent }

fn Camera.view(self) -> Bounds {
  Bounds { x: pixels_from(0, @sensor.width), y: pixels_from(0, @sensor.height) }
}

fn Camera.in_sight(self, span: Span) -> List<Sighting> {
  claim @has_sighted(result, span, @bodies.size)

  var found = List<Sighting>()
  sightings = parallel.filled_by(@bodies.size, layer => @sight(layer, span))
  for sighted in take sightings {
    if take sighted is some(sighting) { found.push(sighting) }
  }

  found
}

fn Camera.sight(self, layer: Layer, span: Span) -> Sighting? {
  require layer < @bodies.size
  claim if result is some(sighting) { sighting.layer == layer and @stands_in(sighting, span) }
  claim every row in 0..@sensor.height {
    (result is some(sighting) and sighting.heights.overlaps(pixels_from(row, row + 1)))
      or @misses(@bodies[layer], row, span)
  }

  body = try @bodies[layer].cropped(@view(), span)
  bounds = body.bounds(span)
  prove every row: Row {
    (bounds.x.overlaps(pixels_from(0, @sensor.width))
        and bounds.y.overlaps(pixels_from(row, row + 1)))
      or @misses(body, row, span)
  } by {
    a_body_misses_rows_out_of_bounds(self, body, bounds, span, row)
  }

  if bounds.overlaps(@view()) {
    Sighting { layer, body: Box.of(body), heights: bounds.y }
  } else {
    none
  }
}

fn Camera.line(self, row: Row, samples: Samples, index: Int) -> Line {
  require 0 <= index < samples

  half_pitch = fine_per_pixel / samples / 2
  y = row * fine_per_pixel + (2 * index + 1) * half_pitch
  Line { y, half_pitch, columns: @sensor.width * samples }
}

// Returns a sweep for each line of samples in a row, with the crossings that it has during the
// span.
fn Camera.trace(self, strip: Strip, span: Span, samples: Samples) -> List<Sweep> {
  require strip.exposure.start <= span.start, span.end <= strip.exposure.end
  proved require @is_whole(strip)
  claim result.size == samples
  claim every index, sweep in result {
    sweep.span == span and @is_true(sweep, strip.exposure, strip.row * samples + index, samples)
  } by {
    skipped_layers_cover_nothing(self, sweep, strip, samples, index)
  }

  lines = List.filled_by(samples, index => @line(strip.row, samples, index))
  var sweeps = List.filled(samples, Sweep(span, @sensor.width * samples)), strokes = List<Stroke>()
  band = Extent { low: lines[0].y, high: lines[samples - 1].y }
  prove every line in lines { band.has(line.y) }
  for done, sighting in strip.sightings {
    invariant every index, sweep in sweeps {
      sweep.span == span
        and @has_traced(sweep, strip.exposure, lines[index], strip.sightings[..done])
    }

    sighting.body.draw(strip.exposure, span, band, edit strokes)
    for index, line in lines {
      invariant every other, sweep in sweeps {
        sweep.span == span
          and @has_traced(
            sweep,
            strip.exposure,
            lines[other],
            strip.sightings[..done + Int(other < index)],
          )
      }

      spec before = sweeps[index]
      add_strokes(edit sweeps[index], strokes, line, sighting.layer)
      proof a_layer_is_added(self, before, sweeps[index], strokes, strip, line, band, done)
    }
  }

  sweeps
}

fn add_strokes(edit sweep: Sweep, strokes: [Stroke], line: Line, layer: Layer) {
  proved require sweep.columns == line.columns
  claim has_added(old sweep, sweep, strokes, line, layer)

  for done, stroke in strokes {
    invariant has_added(old sweep, sweep, strokes[..done], line, layer)

    match stroke {
      :slides(edge, leg) => if solve(edge, leg, line) is some(crossing) {
        sweep.add(crossing, layer)
      }
      :swings(swing, span) => add_swing(edit sweep, swing, span, line, layer)
    }
  }
}

fn add_swing(edit sweep: Sweep, swing: Swing, span: Span, line: Line, layer: Layer) {
  proved require sweep.columns == line.columns
  claim sweep.span == old sweep.span and sweep.columns == old sweep.columns
  claim every probe: Probe {
    if probe.column < line.columns {
      (sweep.has(probe) != (old sweep).has(probe))
        == (probe.layer == layer
          and span.has(probe.tick)
          and swing.has_behind(line.sample(probe.column), probe.tick))
    }
  }

  var rest = span
  while not rest.is_empty() and swing.first_crossing(rest, line) is some(crossing) {
    invariant span.start <= rest.start and rest.end == span.end
    invariant every probe: Probe {
      if probe.column < line.columns {
        (sweep.has(probe) != (old sweep).has(probe))
          == (probe.layer == layer
            and span.start <= probe.tick < rest.start
            and swing.has_behind(line.sample(probe.column), probe.tick))
      }
    }

    sweep.add(crossing, layer)
    rest.start = crossing.span.end
  }
}

// Returns the number of the topmost part at each pixel's center, in the middle of the exposure, and
// counts the pixels of the parts under it.
fn Camera.label(self, strip: Strip) -> (Runs, List<Covered>) {
  proved require @is_whole(strip), not strip.exposure.is_empty()
  claim @has_labeled(result.0, strip.exposure, strip.row)
  claim @has_counted(result.1, strip.exposure, strip.row)

  // It's an exposure of its own, so that a spinning part is at its true angle and not on a chord.
  instant = Span { start: strip.exposure.middle(), end: strip.exposure.middle() + 1 }
  var sweeps = @trace(Strip { ..strip, exposure: instant }, instant, 1)
  var labels = Runs(), reader = sweeps.remove(0).read(), stack = Stack()
  var covered = Map<Layer, Int>()
  while reader.column < @sensor.width {
    invariant labels.width() == reader.column
    invariant every x: Size {
      labels.at(x)
        == if x < reader.column { ideal.label(@bodies, strip.exposure, x, strip.row) } else { 0 }
    }

    invariant every layer: Layer {
      (covered.get(layer) else 0)
        == ideal.pixels_covered(@bodies, strip.exposure, layer, reader.column, strip.row)
    }

    from = reader.column
    reader.advance()
    stack.start(reader.history())
    label = if stack.top() is some(top) { @bodies[top].number } else { 0 }
    prove every x in from..reader.column {
      label == ideal.label(@bodies, strip.exposure, x, strip.row) and every layer: Layer {
        stack.is_covered(layer) == ideal.is_covered(@bodies, strip.exposure, layer, x, strip.row)
      }
    } by {
      prove every layer: Layer {
        reader.has(layer, instant.start)
          == reader.sweep.has(Probe { column: x, layer, tick: instant.start })
      }

      the_top_of_the_stack_is_topmost(
        self,
        stack,
        instant,
        sample_at(x, strip.row, 1),
        instant.start,
      )
    }

    labels.grow_to(reader.column, u16(label))
    stack.count_covered(reader.column - from, edit covered)
    prove every layer: Layer {
      (covered.get(layer) else 0)
        == ideal.pixels_covered(@bodies, strip.exposure, layer, reader.column, strip.row)
    } by {
      a_stretch_is_covered_alike(self, strip, layer, from, reader.column, stack.is_covered(layer))
    }
  }

  (labels, packed(covered))
}

fn packed(counts: Map<Layer, Int>) -> List<Covered> {
  claim every layer: Layer { covered_in(result, layer) == (counts.get(layer) else 0) }

  var covered = List<Covered>()
  covered.reserve(counts.size)
  for layer, pixels in counts {
    covered.push(Covered { layer: u16(layer), pixels: u16(pixels) })
  }

  covered
}

// Returns a row's grays.
fn Camera.expose(self, strip: Strip, lighting: Lighting) -> Runs {
  spec world = @world()
  spec exposure = strip.exposure
  proved require @is_whole(strip), lighting.span == exposure, @is_lit_by(lighting)
  claim @has_exposed(result, exposure, strip.row)

  samples = @sensor.samples
  var wells = Wells(@sensor.width, samples), rest = strip.exposure
  prove every x in 0..@sensor.width {
    world.pixel_light(
      exposure,
      Span { start: exposure.start, end: exposure.start },
      x,
      strip.row,
      samples,
    ) == 0
  } by {
    the_dark_gives_no_light(
      world,
      exposure,
      Span { start: exposure.start, end: exposure.start },
      x,
      strip.row,
      samples,
    )
  }

  while not rest.is_empty() {
    invariant exposure.start <= rest.start and rest.end == exposure.end

    // The wells have all the light so far, though the dark has been skipped.
    invariant every x in 0..@sensor.width {
      wells.light(x) == world.pixel_light(
        exposure,
        Span { start: exposure.start, end: rest.start },
        x,
        strip.row,
        samples,
      )
    }

    slice = strip.next_slice(rest, lighting)
    if not slice.is_empty() { @collect(strip, slice, lighting.during(slice), edit wells) }
    prove every x in 0..@sensor.width {
      wells.light(x) == world.pixel_light(
        exposure,
        Span { start: exposure.start, end: slice.end },
        x,
        strip.row,
        samples,
      )
    } by {
      skipped = Span { start: rest.start, end: slice.start }
      the_dark_gives_no_light(world, exposure, skipped, x, strip.row, samples)
      slices_add_up(world, exposure, skipped, x, strip.row, samples)
      slices_add_up(world, exposure, slice, x, strip.row, samples)
    }

    rest = Span { start: slice.end, end: rest.end }
  }

  wells.grays(strip.exposure.size() * full_level * samples * samples)
}

// Returns the next span of an exposure to trace, or its end if the rest is dark. What the parts do
// in the dark adds nothing, so a slice doesn't begin or end with it.
fn Strip.next_slice(self, rest: Span, lighting: Lighting) -> Span {
  claim rest.start <= result.start and result.end <= rest.end
  claim every tick in rest.start..result.start { lighting.level_at(tick) == 0 }

  var slice = lighting.lit_part(rest)
  if slice.is_empty() { return slice }
  for sighting in @sightings { slice = sighting.body.first_slice(slice) }
  lighting.lit_part(slice)
}

// Adds the light of one slice of a row's exposure.
fn Camera.collect(self, strip: Strip, slice: Span, lighting: Lighting, edit wells: Wells) {
  spec world = @world()
  spec samples = @sensor.samples
  proved require @is_whole(strip), wells.width == @sensor.width, wells.samples == samples
  proved require lighting.span == slice, @is_lit_by(lighting)
  claim wells.width == @sensor.width and wells.samples == samples
  claim every x in 0..@sensor.width {
    wells.light(x)
      == (old wells).light(x) + world.pixel_light(strip.exposure, slice, x, strip.row, samples)
  }

  var stack = Stack()
  for index, sweep in take @trace(strip, slice, @sensor.samples) {
    invariant every x in 0..@sensor.width {
      wells.light(x)
        == (old wells).light(x) + range_list(strip.row * samples, strip.row * samples + index)
          .sum(down => world.line_light(strip.exposure, slice, x, down, samples))
    }

    spec scan = Scan { exposure: strip.exposure, slice, down: strip.row * samples + index }
    @collect_line(sweep, lighting, proof_only(scan), edit stack, edit wells)
  }
}

fn Camera.collect_line(
  self,
  take sweep: Sweep,
  lighting: Lighting,
  scan: ProofOnly<Scan>,
  edit stack: Stack,
  edit wells: Wells,
) {
  spec world = @world()
  spec samples = @sensor.samples
  proved require wells.width == @sensor.width, wells.samples == samples
  proved require sweep.span == scan.slice, lighting.span == scan.slice, @is_lit_by(lighting)
  proved require scan.exposure.start <= scan.slice.start, scan.slice.end <= scan.exposure.end
  proved require @is_true(sweep, scan.exposure, scan.down, samples)
  claim wells.width == @sensor.width and wells.samples == samples
  claim every x in 0..@sensor.width {
    wells.light(x)
      == (old wells).light(x) + world.line_light(scan.exposure, scan.slice, x, scan.down, samples)
  }

  var reader = sweep.read(), previous = i128(0)
  prove every x in 0..@sensor.width {
    samples_from(0, x, samples) == samples and samples_from(reader.sweep.columns, x, samples) == 0
  }

  while reader.column < reader.sweep.columns {
    invariant reader.sweep.span == scan.slice
      and @is_true(reader.sweep, scan.exposure, scan.down, samples)

    // The samples that are left to read have been given the last stretch's light, for now.
    invariant every x in 0..@sensor.width {
      wells.light(x)
        == (old wells).light(x)
          + @light_before(scan, x, reader.column)
          + previous * samples_from(reader.column, x, samples)
    }

    column = reader.column
    reader.advance()
    history = reader.history()
    light = @reflected(history, lighting, edit stack)
    prove every across in column..reader.column {
      world.sample_light(scan.exposure, scan.slice, sample_at(across, scan.down, samples)) == light
    } by {
      prove every tick in scan.slice.start..scan.slice.end {
        every layer: Layer {
          history.has(layer, tick) == reader.sweep.has(Probe { column: across, layer, tick })
        }
      }

      a_true_history_gives_the_true_light(
        self,
        history,
        lighting,
        scan.exposure,
        sample_at(across, scan.down, samples),
      )
    }

    wells.add_from(column, light - previous)
    prove every x in 0..@sensor.width {
      wells.light(x)
        == (old wells).light(x)
          + @light_before(scan, x, reader.column)
          + light * samples_from(reader.column, x, samples)
    } by {
      a_stretch_adds_up(self, scan, x, column, reader.column, light)
    }

    previous = light
  }
}

// Returns the light that reaches one sample: in each tick, the lamp's level times the shade of
// what's on top. Each change of shade is counted as if it lasted to the end. `stack` is scratch
// space.
fn Camera.reflected(self, history: History, lighting: Lighting, edit stack: Stack) -> i128 {
  proved require history.start == lighting.span.start
  claim result == @light_in(history, lighting, lighting.span.end)

  var shade = @background, light = lighting.left_at(lighting.span.start) * shade
  stack.clear()
  spec var now = lighting.span.start, played = 0
  for done, toggle in history.toggles {
    invariant played == done and stack.has_played(history.toggles[..done])
    invariant (stack.top() else -1) < @bodies.size and shade == @shade_on(stack.top() else -1)
    invariant light == @light_in(history, lighting, now) + light_from(lighting, now) * shade

    tick = history.tick_of(toggle)
    if tick >= lighting.span.end { break }  // No light is left.
    proof a_shade_lasts_until_the_next_toggle(self, history, lighting, stack, done, now, tick)
    stack.toggle(layer_of(toggle))
    next_shade = if stack.top() is some(top) { @bodies[top].shade } else { @background }
    if next_shade != shade { light += lighting.left_at(tick) * (Int(next_shade) - shade) }
    shade = next_shade
    spec now = tick
    spec played += 1
  }

  proof a_shade_lasts_until_the_next_toggle(
    self, history, lighting, stack, played, now, lighting.span.end,
  )
  light
}
