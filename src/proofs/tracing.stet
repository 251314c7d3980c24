// Why a traced line has just the bodies that are over each of its samples.
part of camera

// The sweep has just the bodies that cover each sample of a line, of those that are listed.
spec fn Camera.has_traced(
  self,
  sweep: Sweep,
  exposure: Span,
  line: Line,
  sightings: [read Sighting],
) -> Bool {
  sweep.columns == line.columns and every probe: Probe {
    if probe.column < line.columns {
      sweep.has(probe)
        == (sweep.span.has(probe.tick)
          and (any listed in sightings { listed.layer == probe.layer })
          and @is_over(probe.layer, exposure, line.sample(probe.column), probe.tick))
    }
  }
}

// The same, of all the bodies. `down` counts lines from the top of the sensor.
spec fn Camera.is_true(self, sweep: Sweep, exposure: Span, down: Int, samples: Samples) -> Bool {
  sweep.columns == @sensor.width * samples and every probe: Probe {
    if probe.column < sweep.columns and sweep.span.has(probe.tick) {
      sweep.has(probe)
        == @is_over(probe.layer, exposure, sample_at(probe.column, down, samples), probe.tick)
    }
  }
}

proof fn skipped_layers_cover_nothing(
  camera: Camera,
  sweep: Sweep,
  strip: Strip,
  samples: Samples,
  index: Int,
) {
  require camera.is_whole(strip), 0 <= index < samples
  require strip.exposure.start <= sweep.span.start, sweep.span.end <= strip.exposure.end
  require camera.has_traced(
    sweep,
    strip.exposure,
    camera.line(strip.row, samples, index),
    strip.sightings,
  )

  claim camera.is_true(sweep, strip.exposure, strip.row * samples + index, samples)
}

// The layer has come or gone wherever a sample is behind an odd number of the strokes.
spec fn has_added(
  before: Sweep,
  after: Sweep,
  strokes: [Stroke],
  line: Line,
  layer: Layer,
) -> Bool {
  after.span == before.span and after.columns == before.columns and every probe: Probe {
    if probe.column < line.columns {
      (after.has(probe) != before.has(probe))
        == (probe.layer == layer
          and strokes_passed(strokes, line.sample(probe.column), probe.tick) % 2 == 1)
    }
  }
}

proof fn a_layer_is_added(
  camera: Camera,
  before: Sweep,
  after: Sweep,
  strokes: [Stroke],
  strip: Strip,
  line: Line,
  band: Extent,
  done: Int,
) {
  require camera.is_whole(strip), 0 <= done < strip.sightings.size
  require strip.exposure.start <= before.span.start, before.span.end <= strip.exposure.end
  require every column in 0..line.columns { camera.view().has(line.sample(column)) }
  require camera.has_traced(before, strip.exposure, line, strip.sightings[..done])
  require strip.sightings[done].body.is_drawn_by(strokes, strip.exposure, before.span, band),
    band.has(line.y)
  require has_added(before, after, strokes, line, strip.sightings[done].layer)

  claim camera.has_traced(after, strip.exposure, line, strip.sightings[..done + 1])
}
