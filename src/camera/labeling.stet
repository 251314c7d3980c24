// Labels a row of the map, from a trace of one tick at its pixels' centers.
part of camera

// Returns the number of the topmost part at each pixel's center, in the middle of the exposure, and
// counts the pixels of the parts under it.
fn Camera.label(self, strip: Strip) -> MapRow {
  proved require @is_whole(strip), not strip.exposure.is_empty()
  claim @has_mapped(result, strip.exposure, strip.row)

  // It's an exposure of its own, so that a spinning part is at its true angle and not on a chord.
  instant = Span { start: strip.exposure.middle(), end: strip.exposure.middle() + 1 }
  var sweeps = @trace(Strip { ..strip, exposure: instant }, instant, 1)
  var labels = Runs(), reader = sweeps.remove(0).read(), stack = Stack()
  var covered = Map<Layer, Int>()
  while reader.column < @sensor.width {
    invariant labels.width() == reader.column
    invariant every x: Size {
      labels.at(x)
        == if x < reader.column { ideal.label(@bodies, strip.exposure, x, strip.row) } else { 0 }
    }

    // The counts are those of the pixels that have been read.
    invariant every layer: Layer {
      (covered.get(layer) else 0)
        == ideal.pixels_covered(@bodies, strip.exposure, layer, reader.column, strip.row)
    }

    from = reader.column
    reader.advance()
    stack.start(reader.history())
    label = if stack.top() is some(top) { @bodies[top].number } else { 0 }
    prove every x in from..reader.column {
      label == ideal.label(@bodies, strip.exposure, x, strip.row) and every layer: Layer {
        stack.is_covered(layer) == ideal.is_covered(@bodies, strip.exposure, layer, x, strip.row)
      }
    } by {
      prove every layer: Layer {
        reader.has(layer, instant.start)
          == reader.sweep.has(Probe { column: x, layer, tick: instant.start })
      }

      the_top_of_the_stack_is_topmost(
        self,
        stack,
        instant,
        sample_at(x, strip.row, 1),
        instant.start,
      )
    }

    labels.grow_to(reader.column, u16(label))
    stack.count_covered(reader.column - from, edit covered)
    prove every layer: Layer {
      (covered.get(layer) else 0)
        == ideal.pixels_covered(@bodies, strip.exposure, layer, reader.column, strip.row)
    } by {
      a_stretch_is_covered_alike(self, strip, layer, from, reader.column, stack.is_covered(layer))
    }
  }

  MapRow { labels, covered: packed(covered) }
}

fn packed(counts: Map<Layer, Int>) -> List<Covered> {
  claim every layer: Layer { covered_in(result, layer) == (counts.get(layer) else 0) }

  var covered = List<Covered>()
  covered.reserve(counts.size)
  for layer, pixels in counts {
    covered.push(Covered { layer: u16(layer), pixels: u16(pixels) })
  }

  covered
}
