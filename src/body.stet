// A part that's ready to be drawn: its edges, and how they move.
import math { tau }
import ./crossing { Edge, Leg, Milli, Point }
import ./motion { Angle, Motion, Ramp, Rate, Stage, fine_per_degree, fine_per_milli }
import ./part { Part, PartNumber }
import ./swing { Corner, Swing, Track }
import ./ticks { Span, last_tick }

// `points` has the outline and then each hole, and `rings` has where each of those ends.
pub type Body {
  pub readonly number: PartNumber,
  pub readonly shade: u8,
  pub readonly motion: Motion,
  points: List<Point>,
  rings: List<Size>,
  reach: Reach,
  pivots: Frozen<Map<Pivot, Reach>>,  // The reach of the largest part that spins on each.
}

// Every point of a part is nearer to its origin than this.
type Reach = Int where it > 0

// Parts can only keep sharing an edge as they spin if they have the same pivot.
type Pivot { x: Ramp, y: Ramp, spin: Rate }

fn Pivot.new(stage: Stage) -> Pivot { Pivot { x: stage.x, y: stage.y, spin: stage.angle.rate } }

// Returns a body for each of a scene's parts.
pub fn Body.all(parts: [Part]) -> List<Body> {
  var reaches = Map<Pivot, Reach>()
  for part in parts {
    reach = reach_of(part)
    for stage in Motion(part).stages_during(Span { start: 0, end: last_tick }) {
      if stage.angle.rate == 0 { continue }
      edit largest = reaches.get_or_insert(Pivot(stage), reach)
      largest = max(largest, reach)
    }
  }

  pivots = Frozen.of(reaches)
  parts.map(part => Body(part, pivots))
}

fn Body.new(part: Part, pivots: Frozen<Map<Pivot, Reach>>) -> Body {
  var points = List<Point>(), rings = List<Size>()
  for ring in [part.outline] + part.holes {
    for point in ring { points.push(Point { x: point[0].units, y: point[1].units }) }
    rings.push(points.size)
  }

  Body {
    number: part.number,
    shade: part.shade,
    motion: Motion(part),
    points,
    rings,
    reach: reach_of(part),
    pivots,
  }
}

fn reach_of(part: Part) -> Reach {
  var farthest = 0
  for ring in [part.outline] + part.holes {
    for [x, y] in ring {
      farthest = max(farthest, x.units * x.units + y.units * y.units)
    }
  }

  farthest.isqrt() + 1
}

type Turn { cos: F64, sin: F64 }

fn Turn.new(angle: Angle) -> Turn {
  radians = F64(angle) / F64(360 * fine_per_degree) * tau
  Turn { cos: radians.cos(), sin: radians.sin() }
}

// The result is rounded to a thousandth of a pixel, so a quarter turn is exact.
fn Turn.apply(self, point: Point) -> Point {
  Point { x: nearest(@x_of(point)), y: nearest(@y_of(point)) }
}

fn Turn.x_of(self, point: Point) -> F64 { F64(point.x) * @cos - F64(point.y) * @sin }

fn Turn.y_of(self, point: Point) -> F64 { F64(point.x) * @sin + F64(point.y) * @cos }

fn nearest(length: F64) -> Milli {
  length.round().to_int() else panic("a turned point is finite")
}

// Returns the straight line that takes a point from its true place at the start of a step to its
// true place at the end. It isn't rounded, so the thinnest part keeps its width.
fn chord(point: Point, stage: Stage, step: Span, first: Turn, last: Turn) -> Corner {
  Corner {
    x: track(stage.x, step, first.x_of(point), last.x_of(point)),
    y: track(stage.y, step, first.y_of(point), last.y_of(point)),
  }
}

fn track(origin: Ramp, step: Span, from: F64, to: F64) -> Track {
  rate = (in_fine_units(to) - in_fine_units(from)) / step.size()
  Track {
    at_zero: origin.at_zero + in_fine_units(from) - i128(rate) * step.start,
    rate: origin.rate + rate,
  }
}

fn in_fine_units(length: F64) -> Int {
  (length * F64(fine_per_milli)).to_int() else panic("a turned point is finite")
}

// A corner that's a thousandth of a pixel from the origin, and spins at a thousandth of a degree a
// second, can follow a chord for this many ticks and stay within 0.004 pixel of its circle. The
// time falls with the spin, and with the square root of the distance.
const ticks_per_chord = 320_000_000_000_000

// A smaller part takes the steps of one this large, so that chords never cut 0.2% off its area.
const least_reach = 4000

// In this time, a rate that's rounded to a whole fine unit is off by only 0.000004 pixel.
const longest_step = 4_000_000

// A crossing can only be solved exactly if each corner moves in a straight line. So a spinning part
// turns in steps of this many ticks. Parts on one pivot take the same steps, or a seam would open
// between them.
fn Body.step_size(self, stage: Stage) -> Int {
  claim result >= 1

  if stage.angle.rate == 0 { return last_tick }
  reach = max(@pivots[Pivot(stage)], least_reach)
  (ticks_per_chord / (reach.isqrt() + 1) / stage.angle.rate.abs()).clamp(1, longest_step)
}

// A range of one coordinate, with both its ends, in fine units.
pub data Extent { low: i128, high: i128 }

pub fn Extent.overlaps(self, other: Extent) -> Bool { @low <= other.high and other.low <= @high }

fn Extent.joined(self, other: Extent) -> Extent {
  Extent { low: min(@low, other.low), high: max(@high, other.high) }
}

// Returns the range that's passed over by the lengths from low to high, as their origin moves.
fn swept(origin: Ramp, span: Span, low: Int, high: Int) -> Extent {
  (first, last) = (origin.at(span.start), origin.at(span.end - 1))
  Extent {
    low: min(first, last) + low * fine_per_milli,
    high: max(first, last) + high * fine_per_milli,
  }
}

pub data Bounds { x: Extent, y: Extent }

// Returns a box that the body stays inside for all of a span.
pub fn Body.bounds(self, span: Span) -> Bounds {
  stages = @motion.stages_during(span)
  var bounds = @stage_bounds(stages[0], span)
  for stage in stages[1..] {
    next = @stage_bounds(stage, span)
    bounds = Bounds { x: bounds.x.joined(next.x), y: bounds.y.joined(next.y) }
  }

  bounds
}

fn Body.stage_bounds(self, stage: Stage, during: Span) -> Bounds {
  span = stage.span.overlap(during)
  var left = -@reach, top = -@reach, right = @reach, bottom = @reach
  if stage.angle.rate == 0 {
    (left, top, right, bottom) = (right, bottom, left, top)
    turn = Turn(stage.angle_at(span.start))
    for point in @points {
      turned = turn.apply(point)
      (left, right) = (min(left, turned.x), max(right, turned.x))
      (top, bottom) = (min(top, turned.y), max(bottom, turned.y))
    }
  }

  Bounds { x: swept(stage.x, span, left, right), y: swept(stage.y, span, top, bottom) }
}

const steps_per_slice = 8

// Returns as much of the start of a span as can be traced at once. A part may spin through any
// number of steps in an exposure, and slicing it keeps their crossings from filling memory.
pub fn Body.first_slice(self, span: Span) -> Span {
  require not span.is_empty()
  claim result.start == span.start and span.start < result.end <= span.end

  var end = span.end
  for stage in @motion.stages_during(span) {
    if stage.span.start >= end { break }
    cut = max(stage.span.start, span.start) + steps_per_slice * @step_size(stage)
    if cut < stage.span.end { end = min(end, cut) }
  }

  Span { start: span.start, end }
}

// How an edge moves for a time.
pub type Stroke = slides(Edge, Leg) | swings(Swing, Span)

// Visits each stroke of an edge in a slice of an exposure, if it may meet a line with a y in
// `band`. Level edges are left out, since they meet no line. The steps of a spin are counted from
// the start of the exposure, wherever it's sliced and whenever the motion changes.
pub fn Body.each_stroke(self, exposure: Span, slice: Span, band: Extent, visit: fn(Stroke)) {
  for stage in @motion.stages_during(slice) {
    wanted = stage.span.overlap(slice)
    size = @step_size(stage)
    steps = Span {
      start: wanted.start - (wanted.start - exposure.start) % size,
      end: min(exposure.start + (wanted.end - exposure.start).round_up(size), exposure.end),
    }

    sides = @sides_near(stage, steps, band)
    if sides.is_empty() { continue }

    for start in steps.start..steps.end by size {
      step = Span { start, end: min(start + size, steps.end) }
      if stage.angle.rate == 0 or step.size() == 1 {
        slide(sides, stage, step.overlap(wanted), visit)
      } else {
        swing(sides, stage, step, step.overlap(wanted), visit)
      }
    }
  }
}

fn slide(sides: [(Point, Point)], stage: Stage, span: Span, visit: fn(Stroke)) {
  leg = Leg { span, x: stage.x, y: stage.y }
  turn = Turn(stage.angle_at(span.start))
  for (from, to) in sides {
    (a, b) = (turn.apply(from), turn.apply(to))
    if a.y == b.y { continue }
    edge = if a.y < b.y { Edge { top: a, bottom: b } } else { Edge { top: b, bottom: a } }
    visit(:slides(edge, leg))
  }
}

// A side that comes level during the span is visited both ways up.
fn swing(sides: [(Point, Point)], stage: Stage, step: Span, span: Span, visit: fn(Stroke)) {
  (first, last) = (Turn(stage.angle_at(step.start)), Turn(stage.angle_at(step.end)))
  for (from, to) in sides {
    (a, b) = (chord(from, stage, step, first, last), chord(to, stage, step, first, last))
    (early, late) = (b.y.at(span.start) - a.y.at(span.start), b.y.at(span.end) - a.y.at(span.end))
    if early > 0 or late > 0 { visit(:swings(Swing { top: a, bottom: b }, span)) }
    if early < 0 or late < 0 { visit(:swings(Swing { top: b, bottom: a }, span)) }
  }
}

// Returns the ends, before they're turned, of each side that may enter the band during the span.
fn Body.sides_near(self, stage: Stage, span: Span, band: Extent) -> List<(Point, Point)> {
  var sides = List<(Point, Point)>()
  origin = swept(stage.y, span, 0, 0)
  if not swept(stage.y, span, -@reach, @reach).overlaps(band) { return sides }

  // The points are turned once, to the middle angle. So the band is widened by as far as one can
  // swing from there, and by a hundredth of a pixel for rounding.
  degrees = F64(stage.angle.rate.abs()) * F64(span.end - span.middle()) / F64(fine_per_degree)
  margin = F64(@reach) * degrees.to_radians() + 10.0
  low = F64(band.low - origin.high) / F64(fine_per_milli) - margin
  high = F64(band.high - origin.low) / F64(fine_per_milli) + margin
  turn = Turn(stage.angle_at(span.middle()))

  var start: Size = 0
  for end in @rings {
    var from = @points[end - 1], from_y = turn.y_of(from)
    for to in @points[start..end] {
      to_y = turn.y_of(to)
      if (from_y >= low or to_y >= low) and (from_y <= high or to_y <= high) {
        sides.push((from, to))
      }

      (from, from_y) = (to, to_y)
    }

    start = end
  }

  sides
}
