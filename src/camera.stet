// Renders a scene, one sensor row at a time. `sighting` chooses the bodies that a row may see, and
// `tracing` finds when they're over its samples. From those traces, `labeling` makes the row of the
// map, and `exposing` makes the row of the picture.
part camera/sighting, camera/tracing, camera/labeling, camera/exposing
part proofs/sighting, proofs/tracing, proofs/labeling, proofs/exposing

import parallel
import ./body { Body, nothing_is_covered_out_of_bounds }
import ./bounds { Bounds, Extent }
import ./crossing { Column, Line, Spot, solve }
import ./ideal { World, sample_at }
import ./lamp { Firing, Lighting, Meter, full_level }
import ./motion { fine_per_pixel }
import ./moves { Stroke, strokes_passed }
import ./runs { Runs }
import ./scene { Scene, TimedSensor }
import ./sensor { FrameNumber, Row, Samples }
import ./stack { Stack, a_stack_holds_between_toggles }
import ./swing { Swing }
import ./sweep { History, Layer, Probe, Sweep, layer_of }
import ./ticks { Span, Tick }
import ./wells { Wells, samples_from, to_gray }

// A body's index is its layer.
pub type Camera {
  pub readonly sensor: TimedSensor,
  pub readonly bodies: List<Body>,
  pub readonly fingerprint: Text,  // The scene's.
  meter: Meter,
  background: u8,
}
  claim @bodies.size <= 1 << 16

pub spec fn Camera.world(self) -> World {
  World { bodies: @bodies, meter: @meter, background: @background }
}

pub fn Camera.new(scene: Scene) -> Camera {
  require scene.parts.size < 1 << 16  // No two have the same number.
  claim result.sensor == scene.sensor and result.bodies.size == scene.parts.size
  claim every layer, body in result.bodies { body.is_of(scene.parts[layer]) }
  claim result.fingerprint == scene.fingerprint()
  claim result.world().background == scene.background
  claim identical(result.world().meter, Meter(scene.lamp))

  bodies = Body.all(scene.parts)
  Camera {
    sensor: scene.sensor,
    bodies,
    fingerprint: scene.fingerprint(),
    meter: Meter(scene.lamp),
    background: scene.background,
  }
}

// A frame's rows, from the top.
pub data Images { picture: List<PictureRow>, map: List<MapRow> }

// What a row collects during its exposure.
pub data PictureRow {
  grays: Runs,
  is_unlit: Bool,
  main_firing: Firing?,  // The row is open for all of it, and it gives more than half of the light.
}

// What's over a row's pixels in one tick. A label is a part's number, or 0 for the background.
pub data MapRow { labels: Runs, covered: List<Covered> }

// How many of a row's pixels a layer has lost to those above it. It's small, since a pile of parts
// has one for each part in each row.
pub data Covered { layer: u16, pixels: u16 }

pub spec fn covered_in(covered: [Covered], layer: Int) -> Int {
  covered.sum(each => if each.layer == layer { Int(each.pixels) } else { 0 })
}

pub spec fn Camera.has_labeled(self, labels: Runs, exposure: Span, row: Row) -> Bool {
  labels.width() == @sensor.width
    and every x in 0..@sensor.width { labels.at(x) == ideal.label(@bodies, exposure, x, row) }
}

pub spec fn Camera.has_exposed(self, grays: Runs, exposure: Span, row: Row) -> Bool {
  grays.width() == @sensor.width and every x in 0..@sensor.width {
    @world().has_gray(grays.at(x), exposure, x, row, @sensor.samples)
  }
}

pub spec fn Camera.has_counted(self, covered: [Covered], exposure: Span, row: Row) -> Bool {
  every layer: Layer {
    covered_in(covered, layer) == ideal.pixels_covered(@bodies, exposure, layer, @sensor.width, row)
  }
}

// These three say whether a row, or each row of a frame, is right in all that it says.
pub spec fn Camera.has_pictured(self, pictured: PictureRow, exposure: Span, row: Row) -> Bool {
  @has_exposed(pictured.grays, exposure, row)
    and pictured.is_unlit == @world().is_unlit(exposure)
    and every firing: Firing {
      (pictured.main_firing == firing) == @meter.is_main_firing(firing, exposure)
    }
}

pub spec fn Camera.has_mapped(self, mapped: MapRow, exposure: Span, row: Row) -> Bool {
  @has_labeled(mapped.labels, exposure, row) and @has_counted(mapped.covered, exposure, row)
}

pub spec fn Camera.has_shot(self, images: Images, frame: FrameNumber) -> Bool {
  require frame < @sensor.frames

  images.picture.size == @sensor.height
    and images.map.size == @sensor.height
    and every row in 0..@sensor.height {
      @has_pictured(images.picture[row], @sensor.row_exposure(frame, row), row)
        and @has_mapped(images.map[row], @sensor.row_exposure(frame, row), row)
    }
}

// Whether every row is open for the whole of a firing, and gets more than half of its light from
// it.
pub spec fn Camera.is_strobed_by(self, firing: Firing, frame: FrameNumber) -> Bool {
  require frame < @sensor.frames

  every row in 0..@sensor.height {
    @meter.is_main_firing(firing, @sensor.row_exposure(frame, row))
  }
}

pub fn Camera.shoot(self, frame: FrameNumber) -> Images {
  require frame < @sensor.frames
  claim @has_shot(result, frame)

  // Each pixel's label is the topmost part at the middle of its row's exposure.
  claim every row in 0..@sensor.height {
    @has_labeled(result.map[row].labels, @sensor.row_exposure(frame, row), row)
  }

  // Each pixel has the light of every tick of its row's exposure, once, and of no other tick.
  claim every row in 0..@sensor.height {
    @has_exposed(result.picture[row].grays, @sensor.row_exposure(frame, row), row)
  }

  // With no delay between rows, that's one exposure for the whole picture.
  claim if @sensor.row_delay_us == 0 {
    every row in 0..@sensor.height {
      @has_exposed(result.picture[row].grays, @sensor.frame_exposure(frame), row)
    }
  }

  // A long scene has many parts and flashes, and a row only looks through those of its own frame.
  exposure = @sensor.frame_exposure(frame)
  (in_sight, lighting) = (@in_sight(exposure), @meter.during(exposure))
  Images(parallel.filled_by(@sensor.height, row => @scan(frame, row, in_sight, lighting)))
}

fn Images.new(take rows: List<(PictureRow, MapRow)>) -> Images {
  claim result.picture.size == (old rows).size and result.map.size == (old rows).size
  claim every row, (pictured, mapped) in old rows {
    identical(result.picture[row], pictured) and identical(result.map[row], mapped)
  }

  var picture = List<PictureRow>(), map = List<MapRow>()
  picture.reserve(rows.size)
  map.reserve(rows.size)
  for (pictured, mapped) in take rows {
    picture.push(pictured)
    map.push(mapped)
  }

  Images { picture, map }
}

// Returns the map that labeling every row in the middle of one span gives.
pub fn Camera.map_at_once(self, span: Span) -> List<MapRow> {
  require not span.is_empty()
  claim result.size == @sensor.height
  claim every row, mapped in result { @has_mapped(mapped, span, row) }

  in_sight = @in_sight(span)
  parallel.filled_by(@sensor.height, row => @label(@strip(row, span, in_sight)))
}

fn Camera.scan(
  self,
  frame: FrameNumber,
  row: Row,
  in_sight: [Sighting],
  frame_lighting: Lighting,
) -> (PictureRow, MapRow) {
  require frame < @sensor.frames, row < @sensor.height
  proved require @has_sighted(in_sight, @sensor.frame_exposure(frame), @bodies.size)
  proved require frame_lighting.has_levels_of(@meter), frame_lighting.has_firings_of(@meter)
  claim @has_pictured(result.0, @sensor.row_exposure(frame, row), row)
  claim @has_mapped(result.1, @sensor.row_exposure(frame, row), row)

  strip = @strip(row, @sensor.row_exposure(frame, row), in_sight)
  lighting = frame_lighting.during(strip.exposure)
  prove lighting.total == @meter.light(strip.exposure.start, strip.exposure.end)
  pictured = PictureRow {
    grays: @expose(strip, lighting),
    is_unlit: to_gray(255 * lighting.total, strip.exposure.size() * full_level) == 0,
    main_firing: lighting.main_firing(),
  }

  (pictured, @label(strip))
}
