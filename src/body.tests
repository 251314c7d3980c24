import ./motion { fine_per_milli }
import ./part { PerSecond, Pixels }
import ./ticks { Tick }

const everywhere = Extent { low: -(1 << 100), high: 1 << 100 }

fn alone(part: Part) -> Body { Body.all([part])[0] }

fn Body.first_hold(self) -> Int { @hold(@motion.stages_during(Span { start: 0, end: 1 })[0]) }

fn edges(part: Part) -> List<Edge> {
  var found = List<Edge>()
  instant = Span { start: 0, end: 1 }
  alone(part).each_edge(instant, instant, everywhere, (edge, _) => found.push(edge))
  found
}

test "a quarter turn is clockwise and exact, even for the largest part" {
  part = Part {
    number: 1,
    shade: 1,
    outline: [[0, 0], [1_000_000, 0], [0, 0.001]],
    angle: each(90, -270),
  }

  far = Point { x: 0, y: 1_000_000_000 }
  expect edges(part) == [
    Edge { top: Point { x: 0, y: 0 }, bottom: far },
    Edge { top: Point { x: -1, y: 0 }, bottom: far },
  ]
}

test "a spinning corner is never a sixteenth of a pixel from its true place" (
  length: Pixels,
  spin: PerSecond,
  start: Tick,
) {
  body = alone(Part { number: 1, shade: 1, outline: [[0, 0], [length, 0], [0, 0]], spin })
  exposure = Span { start, end: min(start + 7 * body.first_hold() / 2, last_tick) }
  if exposure.is_empty() { return }
  body.each_edge(exposure, exposure, everywhere, (edge, leg) => {
    tip = if edge.top == Point { x: 0, y: 0 } { edge.bottom } else { edge.top }
    for tick in [leg.span.start, leg.span.end - 1] {
      fine = Int((i128(spin.units) * tick).floor_mod(360_000 * fine_per_milli))
      radians = (F64(fine) / 1e12).to_radians()
      across = F64(tip.x) - F64(length.units) * radians.cos()
      down = F64(tip.y) - F64(length.units) * radians.sin()
      expect across.hypot(down) < 1000.0 / 16.0
    }
  })
}

// A picture is too coarse to show an angle that's off by a part of a step.
test "an edge is the same at each tick, wherever the exposure is cut" {
  body = alone(Part { number: 1, shade: 1, outline: [[0, 0], [90, 9], [0, 9]], spin: 9_000_000 })
  exposure = Span { start: 5, end: 35 }
  cut = each(6..35)
  early = Span { start: 5, end: cut }
  late = Span { start: cut, end: 35 }
  expect body.first_hold() == 8
  expect edges_by_tick(body, exposure, early) + edges_by_tick(body, exposure, late)
    == edges_by_tick(body, exposure, exposure)
}

fn edges_by_tick(body: Body, exposure: Span, slice: Span) -> List<List<Edge>> {
  var found = List.filled(slice.size(), List<Edge>())
  body.each_edge(exposure, slice, everywhere, (edge, leg) => {
    for tick in leg.span.start..leg.span.end { found[tick - slice.start].push(edge) }
  })

  found
}

test "a part takes a larger one's steps only if they spin on one pivot" {
  small = Part { number: 1, shade: 1, outline: [[0, 0], [9, 0], [0, 1]], spin: 1000 }
  large = Part { ..small, outline: [[0, 0], [900, 0], [0, 1]], angle: 90 }
  expect Body.all([small, large])[0].first_hold() == alone(large).first_hold()

  apart = each(
    Part { ..large, position: [0, 1] },
    Part { ..large, velocity: [1, 0] },
    Part { ..large, spin: -1000 },
  )

  expect Body.all([small, apart])[0].first_hold() == alone(small).first_hold()
}
