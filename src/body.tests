import ./crossing { Edge }
import ./model
import ./scenes { rectangle }
import ./part { Degrees, PerSecond }

const everywhere = Extent { low: -(1 << 100), high: 1 << 100 }

fn alone(part: Part) -> Body { Body.all([part])[0] }

fn Body.first_step(self) -> Int {
  @step_size(@motion.stages_during(Span { start: 0, end: 1 })[0])
}

fn Body.strokes(self, exposure: Span, slice: Span) -> List<Stroke> {
  var found = List<Stroke>()
  @draw(exposure, slice, everywhere, edit found)
  found
}

fn edges(part: Part) -> List<Edge> {
  instant = Span { start: 0, end: 1 }
  alone(part).strokes(instant, instant).map(stroke => {
    :slides(edge, _) = stroke else panic("nothing turns in one tick")
    edge
  })
}

test "a quarter turn is clockwise and exact, even for the largest part" {
  part = Part {
    number: 1,
    shade: 1,
    outline: [[0, 0], [1_000_000, 0], [0, 0.001]],
    angle: each(90, -270),
  }

  far = Point { x: 0, y: 1_000_000_000 }
  expect edges(part) == [
    Edge { top: Point { x: 0, y: 0 }, bottom: far },
    Edge { top: Point { x: -1, y: 0 }, bottom: far },
  ]
}

fn Stroke.span(self) -> Span {
  match self {
    :slides(_, leg) => leg.span
    :swings(_, span) => span
  }
}

// Returns the x and y of its top and then its bottom, in fine units.
fn Stroke.ends(self, tick: Tick) -> List<(i128, i128)> {
  match self {
    :slides(edge, leg) => [edge.top, edge.bottom].map(end => {
      (leg.x.at(tick) + end.x * fine_per_milli, leg.y.at(tick) + end.y * fine_per_milli)
    })
    :swings(swing, _) => [swing.top, swing.bottom].map(end => (end.x.at(tick), end.y.at(tick)))
  }
}

test "a spinning corner is never 0.004 pixel from its true place" (
  length: Pixels,
  spin: PerSecond,
  start: Tick,
) {
  body = alone(Part { number: 1, shade: 1, outline: [[0, 0], [length, 0], [0, 0]], spin })
  exposure = Span { start, end: min(start + 7 * body.first_step() / 2, last_tick) }
  if exposure.is_empty() { return }
  for stroke in body.strokes(exposure, exposure) {
    span = stroke.span()
    for tick in [span.start, span.middle(), span.end - 1] {
      (x, y) = stroke.ends(tick).first_where(end => end != (0, 0)) else (i128(0), i128(0))
      fine = Int((i128(spin.units) * tick).floor_mod(360_000 * fine_per_milli))
      radians = (F64(fine) / 1e12).to_radians()
      across = F64(Int(x)) / 1e9 - F64(length.units) * radians.cos()
      down = F64(Int(y)) / 1e9 - F64(length.units) * radians.sin()
      expect across.hypot(down) < 4.0
    }
  }
}

// Returns where each stroke's ends are in a tick, in pixels, as seen from the part at its true
// angle.
fn unturned_ends(part: Part, strokes: [Stroke], tick: Tick) -> List<(F64, F64)> {
  place = model.place_at(part, tick)
  radians = (F64(place.angle) / 1e12).to_radians()
  strokes.filter(stroke => stroke.span().has(tick)).flat_map(stroke => {
    stroke.ends(tick).map(((x, y)) => {
      (right, down) = (F64(x - place.x) / 1e12, F64(y - place.y) / 1e12)
      (right * radians.cos() + down * radians.sin(), down * radians.cos() - right * radians.sin())
    })
  })
}

// The proofs take the turned corners as they come, so this is what holds those to the truth.
test "any part's corners are within 0.004 pixel of their true places" (part: Part, start: Tick) {
  body = alone(part)
  size = body.step_size(
    body.motion.stages_during(Span { start: min(start, last_tick - 1), end: last_tick })[0]
  )
  exposure = Span { start, end: min(start + min(5 * size / 2, 1_000_000_000), last_tick) }
  if exposure.is_empty() { return }
  for tick in [exposure.start, exposure.start + exposure.size() / 5, exposure.end - 1] {
    strokes = body.strokes(exposure, Span { start: tick, end: tick + 1 })
    corners = ([part.outline] + part.holes).flat_map(ring => ring)
    for (x, y) in unturned_ends(part, strokes, tick) {
      expect corners.any(corner => {
        (x - F64(corner[0].units) / 1e3).hypot(y - F64(corner[1].units) / 1e3) < 0.004
      })
    }
  }
}

test "a spinning square keeps its size to a thousandth, however small it is" (
  angle: Degrees,
  spin: PerSecond,
  start: Tick,
) {
  side: Pixels = each(0.001, 0.1, 2.8, 1000)
  part = Part { ..rectangle(1, 1, 0, 0, side, side), angle, spin }
  body = alone(part)
  exposure = Span { start, end: min(start + body.first_step(), last_tick) }
  if spin == 0 or exposure.size() < 2 { return }  // Then the corners are rounded.
  ends = unturned_ends(part, body.strokes(exposure, exposure), exposure.middle())
  diagonal = ends.map(((x, y)) => x.hypot(y)).max() else panic("a square has sides")
  exact = F64(side.units) / 1e3 * 2.0.sqrt()

  // A rounded rate adds at most 0.000002 pixel each way, by the middle of the longest step.
  expect (diagonal - exact).abs() < exact / 1000.0 + 0.000003
}

// A picture is too coarse to show an angle that's off by a part of a step.
test "an edge is the same at each tick, wherever the exposure is cut" {
  body = alone(Part { number: 1, shade: 1, outline: [[0, 0], [90, 9], [0, 9]], spin: 130_000_000 })
  exposure = Span { start: 5, end: 35 }
  cut = each(6..35)
  early = Span { start: 5, end: cut }
  late = Span { start: cut, end: 35 }
  expect body.first_step() == 8
  expect edges_by_tick(body, exposure, early) + edges_by_tick(body, exposure, late)
    == edges_by_tick(body, exposure, exposure)
}

// Leaves out an edge while it's upside down, since it then meets no line.
fn edges_by_tick(body: Body, exposure: Span, slice: Span) -> List<List<List<(i128, i128)>>> {
  var found = List.filled(slice.size(), List<List<(i128, i128)>>())
  for stroke in body.strokes(exposure, slice) {
    for tick in stroke.span().start..stroke.span().end {
      ends = stroke.ends(tick)
      if ends[0].1 < ends[1].1 { found[tick - slice.start].push(ends) }
    }
  }

  found
}

test "a part takes a larger one's steps only if they spin on one pivot" {
  small = Part { number: 1, shade: 1, outline: [[0, 0], [9, 0], [0, 1]], spin: 1000 }
  large = Part { ..small, outline: [[0, 0], [900, 0], [0, 1]], angle: 90 }
  expect Body.all([small, large])[0].first_step() == alone(large).first_step()

  apart = each(
    Part { ..large, position: [0, 1] },
    Part { ..large, velocity: [1, 0] },
    Part { ..large, spin: -1000 },
  )

  expect Body.all([small, apart])[0].first_step() == alone(small).first_step()
}

// It's proved that bounds hold a body, but the camera is only fast if they hold little else.
test "a still part's bounds are within 0.005 pixel of its corners" (drawn: Part) {
  part = Part { ..drawn, position: [0, 0], velocity: [0, 0], spin: 0, changes: [] }
  bounds = alone(part).bounds(Span { start: 0, end: last_tick })
  radians = (F64(part.angle.units) / 1e3).to_radians()
  corners = ([part.outline] + part.holes).flat_map(ring => ring)
  xs = corners.map(([x, y]) => F64(x.units) * radians.cos() - F64(y.units) * radians.sin())
  ys = corners.map(([x, y]) => F64(x.units) * radians.sin() + F64(y.units) * radians.cos())
  for (extent, lengths) in [(bounds.x, xs), (bounds.y, ys)] {
    expect lengths.any(length => length < F64(extent.low) / 1e9 + 5.0)
    expect lengths.any(length => length > F64(extent.high) / 1e9 - 5.0)
  }
}

test "cropping leaves the corners in view, and a few to join them up" {
  saw = List.filled_by(2001, at => [Pixels(at - 1000), Pixels(at % 2)])
  part = Part {
    number: 1,
    shade: 1,
    outline: saw + [[1000, 50], [-1000, 50]],
    holes: List.filled_by(
      99,
      at => rectangle(1, 1, Pixels(20 * at - 999), 2, Pixels(20 * at - 997), 4).outline,
    ),
  }

  side = Extent { low: fine_per_milli * 500, high: fine_per_milli * 9500 }
  (view, span) = (Bounds { x: side, y: side }, Span { start: 0, end: 1 })
  near = alone(part).cropped(view, span) else panic("it's in view")
  expect near.rings[0].map(point => point.x / 1000)
    == [-1000, 0, 1, 2, 3, 4, 5, 6, 7, 8, 9, 10, 1000, -1000]
  expect near.rings[1..].map(ring => ring[0].x) == [1000]
  expect alone(Part { ..part, position: [0, 11] }).cropped(view, span) is none
}

test "a spinning corner's bounds are around its own arc, and not the whole circle" (
  angle: Degrees,
  is_clockwise: Bool,
) {
  // In 10 ms, it goes 10.5 pixels along its circle.
  spin: PerSecond = if is_clockwise { 6 } else { -6 }
  part = Part { number: 1, shade: 1, outline: [[10_000, 0], [10_000, 0], [10_000, 0]], angle, spin }
  bounds = alone(part).bounds(Span { start: 0, end: 10_000_000 })
  for extent in [bounds.x, bounds.y] {
    expect extent.high - extent.low < 30 * fine_per_milli * 1000
  }
}
