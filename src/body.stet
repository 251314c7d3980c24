// A part that's ready to be drawn: its edges, and how they move.
import math { tau }
import ./crossing { Edge, Leg, Milli, Point }
import ./motion { Angle, Motion, Rate, fine_per_degree }
import ./part { Part, PartNumber }
import ./ticks { Span, last_tick }

// `points` has the outline and then each hole, and `rings` has where each of those ends.
pub type Body {
  pub readonly number: PartNumber,
  pub readonly shade: u8,
  pub readonly motion: Motion,
  points: List<Point>,
  rings: List<Size>,
  reach: Int where it > 0,  // Every point is nearer to the origin than this.
}

pub fn Body.new(part: Part) -> Body {
  var points = List<Point>(), rings = List<Size>()
  for ring in [part.outline] + part.holes {
    for point in ring { points.push(Point { x: point[0].units, y: point[1].units }) }
    rings.push(points.size)
  }

  farthest =
    points.map(point => point.x * point.x + point.y * point.y).max() else panic("a ring has points")
  Body {
    number: part.number,
    shade: part.shade,
    motion: Motion(part),
    points,
    rings,
    reach: farthest.isqrt() + 1,
  }
}

type Turn { cos: F64, sin: F64 }

fn Turn.new(angle: Angle) -> Turn {
  radians = F64(angle) / F64(360 * fine_per_degree) * tau
  Turn { cos: radians.cos(), sin: radians.sin() }
}

// The result is rounded to a thousandth of a pixel, so a quarter turn is exact.
fn Turn.apply(self, point: Point) -> Point {
  (x, y) = (F64(point.x), F64(point.y))
  Point { x: nearest(x * @cos - y * @sin), y: nearest(x * @sin + y * @cos) }
}

fn nearest(length: F64) -> Milli {
  length.round().to_int() else panic("a turned point is finite")
}

// A corner that's a thousandth of a pixel from the origin, and spins at a thousandth of a degree a
// second, takes a little over this many ticks to go an eighth of a pixel.
const ticks_per_eighth = 7_000_000_000_000_000

// A crossing can only be solved exactly for an edge that doesn't turn. So a spinning part turns in
// steps, and holds each angle for this many ticks, in which no corner would go an eighth of a
// pixel.
fn Body.hold(self, spin: Rate) -> Int {
  claim result >= 1

  if spin == 0 { return last_tick }
  max(ticks_per_eighth / @reach / spin.abs(), 1)
}

// Visits each edge that isn't level, with each leg that it travels during an exposure. A leg has
// the true angle of its middle tick.
pub fn Body.each_edge(self, exposure: Span, visit: fn(Edge, Leg)) {
  for stage in @motion.stages_during(exposure) {
    whole = stage.span.overlap(exposure)
    hold = @hold(stage.angle.rate)
    for start in whole.start..whole.end by hold {
      leg = Leg { span: Span { start, end: min(start + hold, whole.end) }, x: stage.x, y: stage.y }
      @each_turned_edge(stage.angle_at(leg.span.middle()), edge => visit(edge, leg))
    }
  }
}

fn Body.each_turned_edge(self, angle: Angle, visit: fn(Edge)) {
  turn = Turn(angle)
  var start: Size = 0
  for end in @rings {
    var from = turn.apply(@points[end - 1])
    for point in @points[start..end] {
      to = turn.apply(point)
      if from.y != to.y {
        visit(
          if from.y < to.y {
            Edge { top: from, bottom: to }
          } else {
            Edge { top: to, bottom: from }
          }
        )
      }

      from = to
    }

    start = end
  }
}
