// Finds when each of a row's bodies comes over each of its samples, and when it leaves.
part of camera

fn Camera.line(self, row: Row, samples: Samples, index: Int) -> Line {
  require 0 <= index < samples

  half_pitch = fine_per_pixel / samples / 2
  y = row * fine_per_pixel + (2 * index + 1) * half_pitch
  Line { y, half_pitch, columns: @sensor.width * samples }
}

// Returns a sweep for each line of samples in a row, with the crossings that it has during the
// span.
fn Camera.trace(self, strip: Strip, span: Span, samples: Samples) -> List<Sweep> {
  require strip.exposure.start <= span.start, span.end <= strip.exposure.end
  proved require @is_whole(strip)
  claim result.size == samples
  claim every index, sweep in result {
    sweep.span == span and @is_true(sweep, strip.exposure, strip.row * samples + index, samples)
  } by {
    skipped_layers_cover_nothing(self, sweep, strip, samples, index)
  }

  lines = List.filled_by(samples, index => @line(strip.row, samples, index))
  var sweeps = List.filled(samples, Sweep(span, @sensor.width * samples)), strokes = List<Stroke>()
  band = Extent { low: lines[0].y, high: lines[samples - 1].y }
  prove every line in lines { band.has(line.y) }
  for done, sighting in strip.sightings {
    invariant every index, sweep in sweeps {
      sweep.span == span
        and @has_traced(sweep, strip.exposure, lines[index], strip.sightings[..done])
    }

    sighting.body.draw(strip.exposure, span, band, edit strokes)
    for index, line in lines {
      invariant every other, sweep in sweeps {
        sweep.span == span
          and @has_traced(
            sweep,
            strip.exposure,
            lines[other],
            strip.sightings[..done + Int(other < index)],
          )
      }

      spec before = sweeps[index]
      add_strokes(edit sweeps[index], strokes, line, sighting.layer)
      proof a_layer_is_added(self, before, sweeps[index], strokes, strip, line, band, done)
    }
  }

  sweeps
}

fn add_strokes(edit sweep: Sweep, strokes: [Stroke], line: Line, layer: Layer) {
  proved require sweep.columns == line.columns
  claim has_added(old sweep, sweep, strokes, line, layer)

  for done, stroke in strokes {
    invariant has_added(old sweep, sweep, strokes[..done], line, layer)

    match stroke {
      :slides(edge, leg) => if solve(edge, leg, line) is some(crossing) {
        sweep.add(crossing, layer)
      }
      :swings(swing, span) => add_swing(edit sweep, swing, span, line, layer)
    }
  }
}

fn add_swing(edit sweep: Sweep, swing: Swing, span: Span, line: Line, layer: Layer) {
  proved require sweep.columns == line.columns
  claim sweep.span == old sweep.span and sweep.columns == old sweep.columns
  claim every probe: Probe {
    if probe.column < line.columns {
      (sweep.has(probe) != (old sweep).has(probe))
        == (probe.layer == layer
          and span.has(probe.tick)
          and swing.has_behind(line.sample(probe.column), probe.tick))
    }
  }

  var rest = span
  while not rest.is_empty() and swing.first_crossing(rest, line) is some(crossing) {
    invariant span.start <= rest.start and rest.end == span.end
    invariant every probe: Probe {
      if probe.column < line.columns {
        (sweep.has(probe) != (old sweep).has(probe))
          == (probe.layer == layer
            and span.start <= probe.tick < rest.start
            and swing.has_behind(line.sample(probe.column), probe.tick))
      }
    }

    sweep.add(crossing, layer)
    rest.start = crossing.span.end
  }
}
