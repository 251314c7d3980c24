// Why the bodies that a frame or a row leaves out can't be seen in it.
part of camera

spec fn Camera.is_in_row(self, sample: Spot, row: Row) -> Bool {
  0 <= sample.x <= @sensor.width * fine_per_pixel
    and row * fine_per_pixel <= sample.y <= (row + 1) * fine_per_pixel
}

// Whether a body is over no sample of a row, in any tick of a span.
spec fn Camera.misses(self, body: Body, row: Row, span: Span) -> Bool {
  every exposure: Span {
    every sample: Spot {
      every tick in span.start..span.end {
        if exposure.has(tick) and @is_in_row(sample, row) {
          not body.covers(exposure, sample, tick)
        }
      }
    }
  }
}

// Whether a sighting's body looks just like its layer's, anywhere on the sensor.
spec fn Camera.stands_in(self, sighting: Sighting, span: Span) -> Bool {
  every exposure: Span {
    every sample: Spot {
      every tick in span.start..span.end {
        if exposure.has(tick) and @view().has(sample) {
          sighting.body.covers(exposure, sample, tick)
            == @is_over(sighting.layer, exposure, sample, tick)
        }
      }
    }
  }
}

// The list has each of the first `count` bodies that may be seen, once and in order. Each is
// cropped to look the same on the sensor, and misses every row that's outside its heights.
spec fn Camera.has_sighted(self, found: [Sighting], span: Span, count: Int) -> Bool {
  (every later in 0..found.size {
    every earlier in 0..later { found[earlier].layer < found[later].layer }
  })
    and (every sighting in found {
      sighting.layer < count
        and @stands_in(sighting, span)
        and @bodies.get(sighting.layer) is some(body)
        and every row in 0..@sensor.height {
          sighting.heights.overlaps(pixels_from(row, row + 1)) or @misses(body, row, span)
        }
    })
    and every layer, body in @bodies {
      layer >= count
        or (any sighting in found { sighting.layer == layer })
        or every row in 0..@sensor.height { @misses(body, row, span) }
    }
}

// The strip has each body that its row may see, once.
spec fn Camera.is_whole(self, strip: Strip) -> Bool {
  strip.row < @sensor.height
    and (every later in 0..strip.sightings.size {
      every earlier in 0..later {
        strip.sightings[earlier].layer < strip.sightings[later].layer
      }
    })
    and (every sighting in strip.sightings { @stands_in(sighting, strip.exposure) })
    and every layer, body in @bodies {
      (any listed in strip.sightings { listed.layer == layer })
        or @misses(body, strip.row, strip.exposure)
    }
}

spec fn Camera.is_over(self, layer: Int, exposure: Span, sample: Spot, tick: Tick) -> Bool {
  @bodies.get(layer) is some(body) and body.covers(exposure, sample, tick)
}

proof fn a_body_misses_rows_out_of_bounds(
  camera: Camera,
  body: Body,
  bounds: Bounds,
  span: Span,
  row: Row,
) {
  require every exposure: Span {
    every tick in span.start..span.end {
      if exposure.has(tick) { body.stays_in(bounds, exposure, tick) }
    }
  }

  claim (bounds.x.overlaps(pixels_from(0, camera.sensor.width))
      and bounds.y.overlaps(pixels_from(row, row + 1)))
    or camera.misses(body, row, span)

  prove every exposure: Span {
    every sample: Spot {
      every tick in span.start..span.end {
        if exposure.has(tick) and not (bounds.x.has(sample.x) and bounds.y.has(sample.y)) {
          not body.covers(exposure, sample, tick)
        }
      }
    }
  } by {
    nothing_is_covered_out_of_bounds(body, bounds, exposure, sample, tick)
  }
}
