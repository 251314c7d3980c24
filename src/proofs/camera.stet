// What each of the camera's steps hands to the next.
part of camera

spec fn Camera.is_in_row(self, sample: Spot, row: Row) -> Bool {
  0 <= sample.x <= @sensor.width * fine_per_pixel
    and row * fine_per_pixel <= sample.y <= (row + 1) * fine_per_pixel
}

// Whether a body is over no sample of a row, in any tick of a span.
spec fn Camera.misses(self, body: Body, row: Row, span: Span) -> Bool {
  every exposure: Span {
    every sample: Spot {
      every tick in span.start..span.end {
        if exposure.has(tick) and @is_in_row(sample, row) {
          not body.covers(exposure, sample, tick)
        }
      }
    }
  }
}

// The list has each of the first `count` bodies that may be seen, once, with a box around it.
spec fn Camera.has_sighted(self, found: [Sighting], span: Span, count: Int) -> Bool {
  (every later in 0..found.size {
    every earlier in 0..later { found[earlier].layer < found[later].layer }
  })
    and (every sighting in found {
      sighting.layer < count and @bodies.get(sighting.layer) is some(body) and every row: Row {
        sighting.heights.overlaps(pixels_from(row, row + 1)) or @misses(body, row, span)
      }
    })
    and every layer, body in @bodies {
      layer >= count
        or (any sighting in found { sighting.layer == layer })
        or every row in 0..@sensor.height { @misses(body, row, span) }
    }
}

// The strip has each body that its row may see, once.
spec fn Camera.is_whole(self, strip: Strip) -> Bool {
  (every later in 0..strip.layers.size {
    every earlier in 0..later { strip.layers[earlier] < strip.layers[later] }
  })
    and every layer, body in @bodies {
      (any listed in strip.layers { listed == layer }) or @misses(body, strip.row, strip.exposure)
    }
}

spec fn Camera.is_over(self, layer: Int, exposure: Span, sample: Spot, tick: Tick) -> Bool {
  @bodies.get(layer) is some(body) and body.covers(exposure, sample, tick)
}

// The sweep has just the bodies that cover each sample of a line, of those in `layers`.
spec fn Camera.has_traced(self, sweep: Sweep, exposure: Span, line: Line, layers: [Layer]) -> Bool {
  sweep.columns == line.columns and every probe: Probe {
    if probe.column < line.columns {
      sweep.has(probe)
        == (sweep.span.has(probe.tick)
          and (any listed in layers { listed == probe.layer })
          and @is_over(probe.layer, exposure, line.sample(probe.column), probe.tick))
    }
  }
}

// The same, of all the bodies. `down` counts lines from the top of the sensor.
spec fn Camera.is_true(self, sweep: Sweep, exposure: Span, down: Int, samples: Samples) -> Bool {
  sweep.columns == @sensor.width * samples and every probe: Probe {
    if probe.column < sweep.columns and sweep.span.has(probe.tick) {
      sweep.has(probe)
        == @is_over(probe.layer, exposure, sample_at(probe.column, down, samples), probe.tick)
    }
  }
}

proof fn a_body_misses_rows_out_of_bounds(
  camera: Camera,
  body: Body,
  bounds: Bounds,
  span: Span,
  row: Row,
) {
  require every exposure: Span {
    every tick in span.start..span.end {
      if exposure.has(tick) { body.stays_in(bounds, exposure, tick) }
    }
  }

  claim (bounds.x.overlaps(pixels_from(0, camera.sensor.width))
      and bounds.y.overlaps(pixels_from(row, row + 1)))
    or camera.misses(body, row, span)

  prove every exposure: Span {
    every sample: Spot {
      every tick in span.start..span.end {
        if exposure.has(tick) and not (bounds.x.has(sample.x) and bounds.y.has(sample.y)) {
          not body.covers(exposure, sample, tick)
        }
      }
    }
  } by {
    nothing_is_covered_out_of_bounds(body, bounds, exposure, sample, tick)
  }
}

proof fn skipped_layers_cover_nothing(
  camera: Camera,
  sweep: Sweep,
  strip: Strip,
  samples: Samples,
  index: Int,
) {
  require camera.is_whole(strip), 0 <= index < samples
  require strip.exposure.start <= sweep.span.start, sweep.span.end <= strip.exposure.end
  require camera.has_traced(
    sweep,
    strip.exposure,
    camera.line(strip.row, samples, index),
    strip.layers,
  )

  claim camera.is_true(sweep, strip.exposure, strip.row * samples + index, samples)
}

// The layer has come or gone wherever a sample is behind an odd number of the strokes.
spec fn has_added(
  before: Sweep,
  after: Sweep,
  strokes: [Stroke],
  line: Line,
  layer: Layer,
) -> Bool {
  after.span == before.span and after.columns == before.columns and every probe: Probe {
    if probe.column < line.columns {
      (after.has(probe) != before.has(probe))
        == (probe.layer == layer
          and strokes_passed(strokes, line.sample(probe.column), probe.tick) % 2 == 1)
    }
  }
}

proof fn a_layer_is_added(
  camera: Camera,
  before: Sweep,
  after: Sweep,
  strokes: [Stroke],
  strip: Strip,
  line: Line,
  band: Extent,
  done: Int,
) {
  require camera.is_whole(strip),
    0 <= done < strip.layers.size,
    strip.layers[done] < camera.bodies.size
  require camera.has_traced(before, strip.exposure, line, strip.layers[..done])
  require camera.bodies[strip.layers[done]].is_drawn_by(strokes, strip.exposure, before.span, band),
    band.has(line.y)
  require has_added(before, after, strokes, line, strip.layers[done])

  claim camera.has_traced(after, strip.exposure, line, strip.layers[..done + 1])
}

proof fn the_top_of_the_stack_is_topmost(
  camera: Camera,
  stack: Stack,
  exposure: Span,
  sample: Spot,
  tick: Tick,
) {
  require every layer: Layer {
    stack.has(layer) == camera.is_over(layer, exposure, sample, tick)
  }

  claim (stack.top() else -1) == ideal.topmost(camera.bodies, exposure, sample, tick)
}

proof fn a_stretch_is_covered_alike(
  camera: Camera,
  strip: Strip,
  layer: Layer,
  from: Int,
  to: Int,
  is_covered: Bool,
) {
  require 0 <= from <= to
  require every x in from..to {
    ideal.is_covered(camera.bodies, strip.exposure, layer, x, strip.row) == is_covered
  }

  claim ideal.pixels_covered(camera.bodies, strip.exposure, layer, to, strip.row)
    == ideal.pixels_covered(camera.bodies, strip.exposure, layer, from, strip.row)
      + if is_covered { to - from } else { 0 }
}
