// Chooses what's in view: once for a frame, and then from that for each of its rows.
part of camera

// As much of a layer's body as may be over the sensor, and the heights that it may reach. Each row
// looks through all of a frame's sightings, so the body is boxed to keep them small.
type Sighting { layer: Layer, body: Box<Body>, heights: Extent }

// One row of one frame, with the bodies that it may see.
type Strip { row: Row, exposure: Span, sightings: List<read Sighting> }

fn pixels_from(start: Int, end: Int) -> Extent {
  Extent { low: i128(start) * fine_per_pixel, high: i128(end) * fine_per_pixel }
}

fn Camera.view(self) -> Bounds {
  Bounds { x: pixels_from(0, @sensor.width), y: pixels_from(0, @sensor.height) }
}

fn Camera.in_sight(self, span: Span) -> List<Sighting> {
  claim @has_sighted(result, span, @bodies.size)

  var found = List<Sighting>()
  sightings = parallel.filled_by(@bodies.size, layer => @sight(layer, span))
  for sighted in take sightings {
    if take sighted is some(sighting) { found.push(sighting) }
  }

  found
}

fn Camera.sight(self, layer: Layer, span: Span) -> Sighting? {
  require layer < @bodies.size
  claim if result is some(sighting) { sighting.layer == layer and @stands_in(sighting, span) }
  claim every row in 0..@sensor.height {
    (result is some(sighting) and sighting.heights.overlaps(pixels_from(row, row + 1)))
      or @misses(@bodies[layer], row, span)
  }

  body = try @bodies[layer].cropped(@view(), span)
  bounds = body.bounds(span)
  prove every row: Row {
    (bounds.x.overlaps(pixels_from(0, @sensor.width))
        and bounds.y.overlaps(pixels_from(row, row + 1)))
      or @misses(body, row, span)
  } by {
    a_body_misses_rows_out_of_bounds(self, body, bounds, span, row)
  }

  if bounds.overlaps(@view()) {
    Sighting { layer, body: Box.of(body), heights: bounds.y }
  } else {
    none
  }
}

fn Camera.strip(self, row: Row, exposure: Span, in_sight: [Sighting]) -> Strip {
  proved require row < @sensor.height, @has_sighted(in_sight, exposure, @bodies.size)
  claim result.row == row and result.exposure == exposure and @is_whole(result)

  var sightings = List<read Sighting>()
  for done, sighting in in_sight {
    invariant every later in 0..sightings.size {
      @stands_in(sightings[later], exposure)
        and (every earlier in 0..later { sightings[earlier].layer < sightings[later].layer })
        and every left in done..in_sight.size { sightings[later].layer < in_sight[left].layer }
    }

    invariant every earlier in in_sight[..done] {
      if earlier.heights.overlaps(pixels_from(row, row + 1)) {
        any listed in sightings { listed.layer == earlier.layer }
      }
    }

    if sighting.heights.overlaps(pixels_from(row, row + 1)) { sightings.push(sighting) }
  }

  Strip { row, exposure, sightings }
}
