// What each of the camera's steps hands to the next.
part of camera

spec fn Camera.is_in_row(self, sample: Spot, row: Row) -> Bool {
  0 <= sample.x <= @sensor.width * fine_per_pixel
    and row * fine_per_pixel <= sample.y <= (row + 1) * fine_per_pixel
}

// Whether a body is over no sample of a row, in any tick of a span.
spec fn Camera.misses(self, body: Body, row: Row, span: Span) -> Bool {
  every exposure: Span {
    every sample: Spot {
      every tick in span.start..span.end {
        if exposure.has(tick) and @is_in_row(sample, row) {
          not body.covers(exposure, sample, tick)
        }
      }
    }
  }
}

// Whether a sighting's body looks just like its layer's, anywhere on the sensor.
spec fn Camera.stands_in(self, sighting: Sighting, span: Span) -> Bool {
  every exposure: Span {
    every sample: Spot {
      every tick in span.start..span.end {
        if exposure.has(tick) and @view().has(sample) {
          sighting.body.covers(exposure, sample, tick)
            == @is_over(sighting.layer, exposure, sample, tick)
        }
      }
    }
  }
}

// The list has each of the first `count` bodies that may be seen, once, with a box around it.
spec fn Camera.has_sighted(self, found: [Sighting], span: Span, count: Int) -> Bool {
  (every later in 0..found.size {
    every earlier in 0..later { found[earlier].layer < found[later].layer }
  })
    and (every sighting in found {
      sighting.layer < count
        and @stands_in(sighting, span)
        and @bodies.get(sighting.layer) is some(body)
        and every row in 0..@sensor.height {
          sighting.heights.overlaps(pixels_from(row, row + 1)) or @misses(body, row, span)
        }
    })
    and every layer, body in @bodies {
      layer >= count
        or (any sighting in found { sighting.layer == layer })
        or every row in 0..@sensor.height { @misses(body, row, span) }
    }
}

// The strip has each body that its row may see, once.
spec fn Camera.is_whole(self, strip: Strip) -> Bool {
  strip.row < @sensor.height
    and (every later in 0..strip.sightings.size {
      every earlier in 0..later {
        strip.sightings[earlier].layer < strip.sightings[later].layer
      }
    })
    and (every sighting in strip.sightings { @stands_in(sighting, strip.exposure) })
    and every layer, body in @bodies {
      (any listed in strip.sightings { listed.layer == layer })
        or @misses(body, strip.row, strip.exposure)
    }
}

spec fn Camera.is_over(self, layer: Int, exposure: Span, sample: Spot, tick: Tick) -> Bool {
  @bodies.get(layer) is some(body) and body.covers(exposure, sample, tick)
}

// The sweep has just the bodies that cover each sample of a line, of those that are listed.
spec fn Camera.has_traced(
  self,
  sweep: Sweep,
  exposure: Span,
  line: Line,
  sightings: [read Sighting],
) -> Bool {
  sweep.columns == line.columns and every probe: Probe {
    if probe.column < line.columns {
      sweep.has(probe)
        == (sweep.span.has(probe.tick)
          and (any listed in sightings { listed.layer == probe.layer })
          and @is_over(probe.layer, exposure, line.sample(probe.column), probe.tick))
    }
  }
}

// The same, of all the bodies. `down` counts lines from the top of the sensor.
spec fn Camera.is_true(self, sweep: Sweep, exposure: Span, down: Int, samples: Samples) -> Bool {
  sweep.columns == @sensor.width * samples and every probe: Probe {
    if probe.column < sweep.columns and sweep.span.has(probe.tick) {
      sweep.has(probe)
        == @is_over(probe.layer, exposure, sample_at(probe.column, down, samples), probe.tick)
    }
  }
}

proof fn a_body_misses_rows_out_of_bounds(
  camera: Camera,
  body: Body,
  bounds: Bounds,
  span: Span,
  row: Row,
) {
  require every exposure: Span {
    every tick in span.start..span.end {
      if exposure.has(tick) { body.stays_in(bounds, exposure, tick) }
    }
  }

  claim (bounds.x.overlaps(pixels_from(0, camera.sensor.width))
      and bounds.y.overlaps(pixels_from(row, row + 1)))
    or camera.misses(body, row, span)

  prove every exposure: Span {
    every sample: Spot {
      every tick in span.start..span.end {
        if exposure.has(tick) and not (bounds.x.has(sample.x) and bounds.y.has(sample.y)) {
          not body.covers(exposure, sample, tick)
        }
      }
    }
  } by {
    nothing_is_covered_out_of_bounds(body, bounds, exposure, sample, tick)
  }
}

proof fn skipped_layers_cover_nothing(
  camera: Camera,
  sweep: Sweep,
  strip: Strip,
  samples: Samples,
  index: Int,
) {
  require camera.is_whole(strip), 0 <= index < samples
  require strip.exposure.start <= sweep.span.start, sweep.span.end <= strip.exposure.end
  require camera.has_traced(
    sweep,
    strip.exposure,
    camera.line(strip.row, samples, index),
    strip.sightings,
  )

  claim camera.is_true(sweep, strip.exposure, strip.row * samples + index, samples)
}

// The layer has come or gone wherever a sample is behind an odd number of the strokes.
spec fn has_added(
  before: Sweep,
  after: Sweep,
  strokes: [Stroke],
  line: Line,
  layer: Layer,
) -> Bool {
  after.span == before.span and after.columns == before.columns and every probe: Probe {
    if probe.column < line.columns {
      (after.has(probe) != before.has(probe))
        == (probe.layer == layer
          and strokes_passed(strokes, line.sample(probe.column), probe.tick) % 2 == 1)
    }
  }
}

proof fn a_layer_is_added(
  camera: Camera,
  before: Sweep,
  after: Sweep,
  strokes: [Stroke],
  strip: Strip,
  line: Line,
  band: Extent,
  done: Int,
) {
  require camera.is_whole(strip), 0 <= done < strip.sightings.size
  require strip.exposure.start <= before.span.start, before.span.end <= strip.exposure.end
  require every column in 0..line.columns { camera.view().has(line.sample(column)) }
  require camera.has_traced(before, strip.exposure, line, strip.sightings[..done])
  require strip.sightings[done].body.is_drawn_by(strokes, strip.exposure, before.span, band),
    band.has(line.y)
  require has_added(before, after, strokes, line, strip.sightings[done].layer)

  claim camera.has_traced(after, strip.exposure, line, strip.sightings[..done + 1])
}

proof fn the_top_of_the_stack_is_topmost(
  camera: Camera,
  stack: Stack,
  exposure: Span,
  sample: Spot,
  tick: Tick,
) {
  require every layer: Layer {
    stack.has(layer) == camera.is_over(layer, exposure, sample, tick)
  }

  claim (stack.top() else -1) == ideal.topmost(camera.bodies, exposure, sample, tick)
}

proof fn a_stretch_is_covered_alike(
  camera: Camera,
  strip: Strip,
  layer: Layer,
  from: Int,
  to: Int,
  is_covered: Bool,
) {
  require 0 <= from <= to
  require every x in from..to {
    ideal.is_covered(camera.bodies, strip.exposure, layer, x, strip.row) == is_covered
  }

  claim ideal.pixels_covered(camera.bodies, strip.exposure, layer, to, strip.row)
    == ideal.pixels_covered(camera.bodies, strip.exposure, layer, from, strip.row)
      + if is_covered { to - from } else { 0 }
}
