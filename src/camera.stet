// Renders a scene, one sensor row at a time.
import parallel
import ./body { Body }
import ./crossing { Column, Line, solve }
import ./lamp { Lighting, Meter, full_level }
import ./motion { fine_per_pixel }
import ./moves { Extent, Stroke }
import ./runs { Runs }
import ./scene { Scene, TimedSensor }
import ./sensor { FrameNumber, Row, Samples }
import ./sweep { History, Layer, Sweep, layer_of }
import ./ticks { Span }

// A body's index is its layer.
pub type Camera {
  pub readonly sensor: TimedSensor,
  pub readonly bodies: List<Body>,
  meter: Meter,
  background: u8,
}

pub fn Camera.new(scene: Scene) -> Camera {
  bodies = Body.all(scene.parts)
  Camera { sensor: scene.sensor, bodies, meter: Meter(scene.lamp), background: scene.background }
}

// A label is a part's number, or 0 for the background.
pub data Scanline { grays: Runs, labels: Runs }

// One row of one frame, with the layers that it may see.
type Strip { row: Row, exposure: Span, layers: List<Layer> }

// Returns a frame's rows, from the top.
pub fn Camera.shoot(self, frame: FrameNumber) -> List<Scanline> {
  in_sight = @in_sight(@sensor.frame_exposure(frame))
  parallel.filled_by(@sensor.height, row => @scan(frame, row, in_sight))
}

fn Camera.scan(self, frame: FrameNumber, row: Row, in_sight: [(Layer, Extent)]) -> Scanline {
  var strip = Strip { row, exposure: @sensor.row_exposure(frame, row), layers: [] }
  for (layer, heights) in in_sight {
    if heights.overlaps(pixels_from(row, row + 1)) { strip.layers.push(layer) }
  }

  Scanline { grays: @expose(strip), labels: @label(strip) }
}

fn pixels_from(start: Int, end: Int) -> Extent {
  Extent { low: start * fine_per_pixel, high: end * fine_per_pixel }
}

// Returns each body that may be over the sensor during the span, with the heights that it may
// reach.
fn Camera.in_sight(self, span: Span) -> List<(Layer, Extent)> {
  var found = List<(Layer, Extent)>()
  for layer, body in @bodies {
    bounds = body.bounds(span)
    if bounds.x.overlaps(pixels_from(0, @sensor.width))
        and bounds.y.overlaps(pixels_from(0, @sensor.height)) {
      found.push((layer, bounds.y))
    }
  }

  found
}

// Returns a sweep for each line of samples in a row, with the crossings that it has during the
// span.
fn Camera.trace(self, strip: Strip, span: Span, samples: Samples) -> List<Sweep> {
  require strip.exposure.start <= span.start, span.end <= strip.exposure.end

  half_pitch = fine_per_pixel / samples / 2
  columns = @sensor.width * samples
  lines = List.filled_by(samples, index => {
    Line { y: strip.row * fine_per_pixel + (2 * index + 1) * half_pitch, half_pitch, columns }
  })

  var sweeps = List.filled_by(samples, _ => Sweep(span, columns))
  band = Extent { low: lines[0].y, high: lines[samples - 1].y }
  var strokes = List<Stroke>()
  for layer in strip.layers {
    @bodies[layer].draw(strip.exposure, span, band, edit strokes)
    for index, line in lines {
      for stroke in strokes { add_stroke(edit sweeps[index], stroke, line, layer) }
    }
  }

  sweeps
}

fn add_stroke(edit sweep: Sweep, stroke: Stroke, line: Line, layer: Layer) {
  match stroke {
    :slides(edge, leg) => if solve(edge, leg, line) is some(crossing) { sweep.add(crossing, layer) }
    :swings(swing, span) => {
      var rest = span
      while not rest.is_empty() and swing.first_crossing(rest, line) is some(crossing) {
        sweep.add(crossing, layer)
        rest.start = crossing.span.end
      }
    }
  }
}

// Returns the number of the topmost part at each pixel's center, in the middle of the exposure.
fn Camera.label(self, strip: Strip) -> Runs {
  // It's an exposure of its own, so that a spinning part is at its true angle and not on a chord.
  instant = Span { start: strip.exposure.middle(), end: strip.exposure.middle() + 1 }
  var sweeps = @trace(Strip { ..strip, exposure: instant }, instant, 1)
  var labels = Runs(), reader = sweeps.remove(0).read()
  while reader.column < @sensor.width {
    reader.advance()

    // In a single tick, the parts that toggle are those that are present, and the last is on top.
    top = reader.history().toggles.last()
    labels.grow_to(reader.column, top.map(toggle => u16(@bodies[layer_of(toggle)].number)) else 0)
  }

  labels
}

fn Camera.expose(self, strip: Strip) -> Runs {
  var wells = Wells(@sensor.width, @sensor.samples), rest = strip.exposure
  while not rest.is_empty() {
    var slice = rest
    for layer in strip.layers { slice = @bodies[layer].first_slice(slice) }
    @collect(strip, slice, edit wells)
    rest = Span { start: slice.end, end: rest.end }
  }

  wells.grays(strip.exposure.size() * full_level)
}

// Adds the light of one slice of a row's exposure.
fn Camera.collect(self, strip: Strip, slice: Span, edit wells: Wells) {
  lighting = @meter.during(slice)
  var present = List<Layer>()
  for sweep in @trace(strip, slice, @sensor.samples) {
    var reader = sweep.read(), previous = i128(0)
    while reader.column < reader.sweep.columns {
      column = reader.column
      reader.advance()
      light = @reflected(reader.history(), lighting, edit present)
      wells.add_from(column, light - previous)
      previous = light
    }
  }
}

// Returns the light that reaches one sample: in each tick, the lamp's level times the shade of
// what's on top. Each change of shade is counted as if it lasted to the end. `present` is scratch
// space for the layers that cover the sample.
fn Camera.reflected(self, history: History, lighting: Lighting, edit present: List<Layer>) -> i128 {
  var shade = @background, light = lighting.total * shade
  present.clear()
  for toggle in history.toggles {
    (tick, layer) = (history.tick_of(toggle), layer_of(toggle))
    if tick >= lighting.span.end { break }  // No light is left.
    place = present.partition_point(other => other < layer)
    if present.get(place) == layer {
      _ = present.remove(place)
    } else {
      present.insert(place, layer)
    }

    next_shade = if present.last() is some(top) { @bodies[top].shade } else { @background }
    if next_shade != shade { light += lighting.left_at(tick) * (Int(next_shade) - shade) }
    shade = next_shade
  }

  light
}

// The light that a row's pixels have collected. Each entry is how much more a pixel has than the
// one to its left, so a stretch of equal samples costs the same however long it is.
type Wells { samples: Samples, rises: List<i128> }

fn Wells.new(width: Size, samples: Samples) -> Wells {
  Wells { samples, rises: List.filled(width + 1, i128(0)) }
}

// Adds light to each sample of a line, from a column to the end.
fn Wells.add_from(edit self, column: Column, light: i128) {
  (pixel, skipped) = (column / @samples, column % @samples)
  @rises[pixel] += light * (@samples - skipped)
  @rises[pixel + 1] += light * skipped
}

// `light_per_gray` is what one sample has to collect for each gray level.
fn Wells.grays(self, light_per_gray: Int) -> Runs {
  width = @rises.size - 1
  var grays = Runs(), light = i128(0), gray = u8(0)
  for pixel, rise in @rises[..width] {
    if rise == 0 { continue }
    grays.grow_to(pixel, gray)
    light += rise
    gray = to_gray(light, light_per_gray * @samples * @samples)
  }

  grays.grow_to(width, gray)
  grays
}

// This is the only place where light is rounded. A pixel that gets too much is white, as on a
// sensor.
fn to_gray(light: i128, per_gray: Int) -> u8 {
  require light >= 0, per_gray > 0
  claim result == 0 or (2 * result - 1) * per_gray <= 2 * light
  claim result == 255 or 2 * light < (2 * result + 1) * per_gray

  u8(min((light + per_gray / 2) / per_gray, 255))
}
