// A part that's ready to be drawn: its edges, and how they move.
import ./crossing { Point }
import ./motion { Motion, Ramp, Rate, Stage }
import ./moves { Extent, Move, Reach, Stroke, Turn, swept }
import ./part { Part, PartNumber }
import ./ticks { Span, Tick, last_tick }

// The rings are the outline and then each hole.
pub type Body {
  pub readonly number: PartNumber,
  pub readonly shade: u8,
  pub readonly motion: Motion,
  rings: List<List<Point>>,
  reach: Reach,
  pivots: Frozen<Map<Pivot, Reach>>,  // The reach of the largest part that spins on each.
}

// Parts can only keep sharing an edge as they spin if they have the same pivot.
type Pivot { x: Ramp, y: Ramp, spin: Rate }

fn Pivot.new(stage: Stage) -> Pivot { Pivot { x: stage.x, y: stage.y, spin: stage.angle.rate } }

// Returns a body for each of a scene's parts.
pub fn Body.all(parts: [Part]) -> List<Body> {
  var reaches = Map<Pivot, Reach>()
  for part in parts {
    reach = reach_of(part)
    for stage in Motion(part).stages_during(Span { start: 0, end: last_tick }) {
      if stage.angle.rate == 0 { continue }
      edit largest = reaches.get_or_insert(Pivot(stage), reach)
      largest = max(largest, reach)
    }
  }

  pivots = Frozen.of(reaches)
  parts.map(part => Body(part, pivots))
}

fn Body.new(part: Part, pivots: Frozen<Map<Pivot, Reach>>) -> Body {
  rings = ([part.outline] + part.holes).map(ring => {
    ring.map(point => Point { x: point[0].units, y: point[1].units })
  })

  Body {
    number: part.number,
    shade: part.shade,
    motion: Motion(part),
    rings,
    reach: reach_of(part),
    pivots,
  }
}

fn reach_of(part: Part) -> Reach {
  var farthest = 0
  for ring in [part.outline] + part.holes {
    for [x, y] in ring {
      farthest = max(farthest, x.units * x.units + y.units * y.units)
    }
  }

  farthest.isqrt() + 1
}

// A corner that's a thousandth of a pixel from the origin, and spins at a thousandth of a degree a
// second, can follow a chord for this many ticks and stay within 0.004 pixel of its circle. The
// time falls with the spin, and with the square root of the distance.
const ticks_per_chord = 320_000_000_000_000

// A smaller part takes the steps of one this large, so that chords never cut 0.2% off its area.
const least_reach = 4000

// In this time, a rate that's rounded to a whole fine unit is off by only 0.000004 pixel.
const longest_step = 4_000_000

// A crossing can only be solved exactly if each corner moves in a straight line. So a spinning part
// turns in steps of this many ticks. Parts on one pivot take the same steps, or a seam would open
// between them.
fn Body.step_size(self, stage: Stage) -> Int {
  claim result >= 1

  if stage.angle.rate == 0 { return last_tick }
  reach = max(@pivots[Pivot(stage)], least_reach)
  (ticks_per_chord / (reach.isqrt() + 1) / stage.angle.rate.abs()).clamp(1, longest_step)
}

// The steps of a spin are counted from the start of the exposure, wherever it's sliced and whenever
// the motion changes.
fn Body.step_at(self, stage: Stage, exposure: Span, tick: Tick) -> Span {
  size = @step_size(stage)
  start = tick - (tick - exposure.start) % size
  Span { start, end: min(start + size, exposure.end) }
}

fn joined(a: Extent, b: Extent) -> Extent {
  Extent { low: min(a.low, b.low), high: max(a.high, b.high) }
}

pub data Bounds { x: Extent, y: Extent }

// Returns a box that the body stays inside for all of a span.
pub fn Body.bounds(self, span: Span) -> Bounds {
  stages = @motion.stages_during(span)
  var bounds = @stage_bounds(stages[0], span)
  for stage in stages[1..] {
    next = @stage_bounds(stage, span)
    bounds = Bounds { x: joined(bounds.x, next.x), y: joined(bounds.y, next.y) }
  }

  bounds
}

fn Body.stage_bounds(self, stage: Stage, during: Span) -> Bounds {
  span = stage.span.overlap(during)
  var left = -@reach, top = -@reach, right = @reach, bottom = @reach
  if stage.angle.rate == 0 {
    (left, top, right, bottom) = (right, bottom, left, top)
    turn = Turn(stage.angle_at(span.start), @reach)
    for ring in @rings {
      for point in ring {
        turned = turn.apply(point)
        (left, right) = (min(left, turned.x), max(right, turned.x))
        (top, bottom) = (min(top, turned.y), max(bottom, turned.y))
      }
    }
  }

  Bounds { x: swept(stage.x, span, left, right), y: swept(stage.y, span, top, bottom) }
}

const steps_per_slice = 8

// Returns as much of the start of a span as can be traced at once. A part may spin through any
// number of steps in an exposure, and slicing it keeps their crossings from filling memory.
pub fn Body.first_slice(self, span: Span) -> Span {
  require not span.is_empty()
  claim result.start == span.start and span.start < result.end <= span.end

  var end = span.end
  for stage in @motion.stages_during(span) {
    if stage.span.start >= end { break }
    cut = max(stage.span.start, span.start) + steps_per_slice * @step_size(stage)
    if cut < stage.span.end { end = min(end, cut) }
  }

  Span { start: span.start, end }
}

// Adds each stroke of an edge in a slice of an exposure, if it may meet a line with a y in `band`.
pub fn Body.add_strokes(
  self,
  exposure: Span,
  slice: Span,
  band: Extent,
  edit strokes: List<Stroke>,
) {
  var rest = slice
  while not rest.is_empty() {
    stage = @motion.stages_during(rest)[0]
    step = @step_at(stage, exposure, rest.start)
    span = Span { start: rest.start, end: min(min(step.end, stage.span.end), rest.end) }
    if swept(stage.y, span, -@reach, @reach).overlaps(band) {
      move = Move(stage, step, @reach)
      for ring in @rings { move.add_strokes(ring, span, band, edit strokes) }
    }

    rest.start = span.end
  }
}
