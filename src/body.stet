// A part that's ready to be drawn: its edges, and how they move.
part proofs/body

import ./arcs { Arc }
import ./bounds { Bounds, Extent, swept }
import ./cropping { Glance, crop }
import ./crossing { Point, Spot }
import ./motion { Motion, Ramp, Rate, Stage, fine_per_milli, full_turn }
import ./moves { Move, Stroke, corners_stay_in_reach, strokes_passed }
import ./outlines { is_inside, nothing_is_inside_that_is_clear, sides_passed }
import ./part { Part, PartNumber, Pixels, Ring, Symmetry }
import ./ticks { Span, Tick, last_tick }
import ./travel { Travel }
import ./turn { Reach, Turn }

// The rings are the outline and then each hole.
pub type Body {
  pub readonly number: PartNumber,
  pub readonly shade: u8,
  pub readonly symmetry: Symmetry,
  pub readonly motion: Frozen<Motion>,  // Each frame's cropped body shares it.
  rings: List<List<Point>>,
  reach: Reach,
  pivots: Frozen<Map<Pivot, Reach>>,  // The reach of the largest part that spins on each.
}

pub spec fn Body.is_of(self, part: Part) -> Bool {
  @number == part.number
    and @shade == part.shade
    and @symmetry == part.symmetry
    and @motion.part == part
    and is_in_reach([part.outline] + part.holes, @reach * @reach - 1)
    and @rings == ([part.outline] + part.holes).map(ring => {
      ring.map(point => Point { x: point[0].units, y: point[1].units })
    })
}

// Whether the body is over a sample, in one tick of an exposure.
pub spec fn Body.covers(self, exposure: Span, sample: Spot, tick: Tick) -> Bool {
  is_inside(@outline(exposure, tick), sample)
}

spec fn Body.outline(self, exposure: Span, tick: Tick) -> [List<Spot>] {
  @rings.map(ring => ring.map(point => @corner(point, exposure, tick)))
}

// A corner is where the part's true pose puts it, unless the part is spinning and the exposure is
// longer than a tick. Then it may be on a chord.
spec fn Body.corner(self, point: Point, exposure: Span, tick: Tick) -> Spot {
  part = @motion.part
  if exposure.has(tick) and exposure.size() > 1 and part.rate_at(:angle, tick) != 0 {
    return @move_at(exposure, tick).spot(point, tick)
  }

  turned = Turn(part.place_at(:angle, tick).floor_mod(full_turn), @reach).apply(point)
  Spot {
    x: part.place_at(:x, tick) + turned.x * fine_per_milli,
    y: part.place_at(:y, tick) + turned.y * fine_per_milli,
  }
}

spec fn Body.move_at(self, exposure: Span, tick: Tick) -> Move {
  require exposure.has(tick)

  stage = @motion.stage_at(tick)
  Move(stage, @step_at(stage, exposure, tick), @reach)
}

// Parts can only keep sharing an edge as they spin if they have the same pivot.
type Pivot { x: Ramp, y: Ramp, spin: Rate }

fn Pivot.new(stage: Stage) -> Pivot { Pivot { x: stage.x, y: stage.y, spin: stage.angle.rate } }

// Returns a body for each of a scene's parts.
pub fn Body.all(parts: [Part]) -> List<Body> {
  claim result.size == parts.size and every index, body in result { body.is_of(parts[index]) }

  var reaches = Map<Pivot, Reach>()
  for part in parts {
    reach = reach_of(part)
    for stage in Motion(part).stages_during(Span { start: 0, end: last_tick }) {
      if stage.angle.rate == 0 { continue }
      edit largest = reaches.get_or_insert(Pivot(stage), reach)
      largest = max(largest, reach)
    }
  }

  pivots = Frozen.of(reaches)
  parts.map(part => Body(part, pivots))
}

fn Body.new(part: Part, pivots: Frozen<Map<Pivot, Reach>>) -> Body {
  claim result.is_of(part)

  rings = ([part.outline] + part.holes).map(ring => {
    ring.map(point => Point { x: point[0].units, y: point[1].units })
  })

  Body {
    number: part.number,
    shade: part.shade,
    symmetry: part.symmetry,
    motion: Frozen.of(Motion(part)),
    rings,
    reach: reach_of(part),
    pivots,
  }
}

// `Turn` holds corners within reach, so one that was too short would bend the part.
fn reach_of(part: Part) -> Reach {
  claim is_in_reach([part.outline] + part.holes, result * result - 1)

  var farthest = 0
  rings = [part.outline] + part.holes
  for rings_done, ring in rings {
    invariant farthest >= 0 and is_in_reach(rings[..rings_done], farthest)

    for point in ring {
      farthest = max(farthest, point[0].units * point[0].units + point[1].units * point[1].units)
    }
  }

  farthest.isqrt() + 1
}

spec fn squared(point: [Pixels; 2]) -> Int {
  point[0].units * point[0].units + point[1].units * point[1].units
}

spec fn is_in_reach(rings: [Ring], square: Int) -> Bool {
  every ring in rings {
    every point in ring { squared(point) <= square }
  }
}

// A corner that's a thousandth of a pixel from the origin, and spins at a thousandth of a degree a
// second, can follow a chord for this many ticks and stay within 0.004 pixel of its circle. The
// time falls with the spin, and with the square root of the distance.
const ticks_per_chord = 320_000_000_000_000

// A smaller part takes the steps of one this large, so that chords never shrink it by 0.1%.
const least_reach = 4000

// In this time, a rate that's rounded to a whole fine unit is off by only 0.000004 pixel.
const longest_step = 4_000_000

// A crossing can only be solved exactly if each corner moves in a straight line. So a spinning part
// turns in steps of this many ticks. Parts on one pivot take the same steps, or a seam would open
// between them.
fn Body.step_size(self, stage: Stage) -> Int {
  claim result >= 1

  if stage.angle.rate == 0 { return last_tick }
  reach = max(@pivots.get(Pivot(stage)) else @reach, least_reach)
  (ticks_per_chord / (reach.isqrt() + 1) / stage.angle.rate.abs()).clamp(1, longest_step)
}

// The steps of a spin are counted from the start of the exposure, wherever it's sliced and whenever
// the motion changes.
fn Body.step_at(self, stage: Stage, exposure: Span, tick: Tick) -> Span {
  require exposure.has(tick)
  claim result.has(tick) and exposure.start <= result.start and result.end <= exposure.end
  claim result.size() <= @step_size(stage)

  size = @step_size(stage)
  start = tick - (tick - exposure.start) % size
  Span { start, end: min(start + size, exposure.end) }
}

pub spec fn Body.stays_in(self, bounds: Bounds, exposure: Span, tick: Tick) -> Bool {
  every ring in @rings {
    every point in ring {
      corner = @corner(point, exposure, tick)
      bounds.x.has(corner.x) and bounds.y.has(corner.y)
    }
  }
}

spec fn Body.keeps_to(self, travel: Travel, start: Tick, end: Tick) -> Bool {
  every exposure: Span {
    every tick in start..end {
      if exposure.has(tick) { travel.has(@move_at(exposure, tick), tick) }
    }
  }
}

fn Body.travel(self, span: Span) -> Travel {
  claim @keeps_to(result, span.start, span.end)

  stages = @motion.stages_during(span)
  var travel = @stage_travel(stages[0], span)
  for index in 1..stages.size {
    invariant @keeps_to(travel, span.start, min(stages[index - 1].span.end, span.end))

    next = @stage_travel(stages[index], span)
    travel.origin = travel.origin.joined(next.origin)
    travel.arc = travel.arc.joined(next.arc)
  }

  travel
}

fn Body.stage_travel(self, stage: Stage, during: Span) -> Travel {
  proved require every tick in stage.span.start..stage.span.end { @motion.stage_at(tick) == stage }
  claim result.reach == @reach
  claim @keeps_to(result, max(stage.span.start, during.start), min(stage.span.end, during.end))

  span = stage.span.overlap(during)
  origin = Bounds { x: swept(stage.x, span, 0, 0), y: swept(stage.y, span, 0, 0) }

  // A chord runs between the turns at its step's two ends, which may be outside the span.
  Travel { origin, arc: Arc.during(stage, span, @step_size(stage), @reach), reach: @reach }
}

// Returns a body that looks just the same in a view during a span, without the corners that stay
// outside it. Returns none if none of its rings comes near.
pub fn Body.cropped(self, view: Bounds, span: Span) -> Body? {
  claim every exposure: Span {
    every sample: Spot {
      every tick in span.start..span.end {
        if exposure.has(tick) and view.has(sample) {
          @covers(exposure, sample, tick)
            == (result is some(near) and near.covers(exposure, sample, tick))
        }
      }
    }
  } by {
    a_glance_is_true(self, exposure, sample, tick)
  }

  rings = crop(@rings, @travel(span), view)
  if rings.is_empty() { none } else { Body { ..self, rings } }
}

// Returns a box that the body stays inside for all of a span.
pub fn Body.bounds(self, span: Span) -> Bounds {
  claim every exposure: Span {
    every tick in span.start..span.end {
      if exposure.has(tick) { @stays_in(result, exposure, tick) }
    }
  } by {
    prove every ring in @rings {
      every point in ring { result.has(@corner(point, exposure, tick)) }
    } by {
      a_move_is_true(self, exposure, point, tick)
    }
  }

  @travel(span).bounds_of_rings(@rings)
}

const steps_per_slice = 32

// Returns as much of the start of a span as can be traced at once. A part may spin through any
// number of steps in an exposure, and slicing it keeps their crossings from filling memory.
pub fn Body.first_slice(self, span: Span) -> Span {
  require not span.is_empty()
  claim result.start == span.start and span.start < result.end <= span.end

  var end = span.end
  for stage in @motion.stages_during(span) {
    if stage.span.start >= end { break }
    cut = max(stage.span.start, span.start) + steps_per_slice * @step_size(stage)
    if cut < stage.span.end { end = min(end, cut) }
  }

  Span { start: span.start, end }
}

// In the band, the body covers just the samples that are behind an odd number of the strokes.
pub spec fn Body.is_drawn_by(
  self,
  strokes: [Stroke],
  exposure: Span,
  slice: Span,
  band: Extent,
) -> Bool {
  every sample: Spot {
    every tick: Tick {
      if band.has(sample.y) {
        (strokes_passed(strokes, sample, tick) % 2 == 1)
          == (slice.has(tick) and @covers(exposure, sample, tick))
      }
    }
  }
}

// Fills `strokes` with those of a slice of an exposure that may meet a line with a y in `band`.
pub fn Body.draw(self, exposure: Span, slice: Span, band: Extent, edit strokes: List<Stroke>) {
  proved require exposure.start <= slice.start, slice.end <= exposure.end
  claim @is_drawn_by(strokes, exposure, slice, band)

  strokes.clear()
  var rest = slice
  while not rest.is_empty() {
    invariant slice.start <= rest.start and rest.end == slice.end
    invariant @is_drawn_by(strokes, exposure, Span { start: slice.start, end: rest.start }, band)

    stage = @motion.stages_during(rest)[0]
    step = @step_at(stage, exposure, rest.start)
    span = Span { start: rest.start, end: min(min(step.end, stage.span.end), rest.end) }
    if swept(stage.y, span, -@reach, @reach).overlaps(band) {
      move = Move(stage, step, @reach)
      prove every tick in span.start..span.end { identical(move, @move_at(exposure, tick)) } by {
        a_step_is_the_same_throughout(self, stage, exposure, span.start, tick)
      }

      @add_move(move, proof_only(exposure), span, band, edit strokes)
    } else {
      prove every sample: Spot {
        every tick in span.start..span.end {
          if band.has(sample.y) { not @covers(exposure, sample, tick) }
        }
      } by {
        a_body_out_of_reach_covers_nothing(self, exposure, sample, tick)
      }
    }

    rest.start = span.end
  }
}

fn Body.add_move(
  self,
  move: Move,
  exposure: ProofOnly<Span>,
  span: Span,
  band: Extent,
  edit strokes: List<Stroke>,
) {
  proved require move.step.start <= span.start, span.end <= move.step.end
  proved require every tick in span.start..span.end {
    exposure.has(tick) and identical(move, @move_at(exposure, tick))
  }

  claim every sample: Spot {
    every tick: Tick {
      if band.has(sample.y) {
        (strokes_passed(strokes, sample, tick) - strokes_passed(old strokes, sample, tick)) % 2
          == Int(span.has(tick) and @covers(exposure, sample, tick))
      }
    }
  }

  for done, ring in @rings {
    invariant every sample: Spot {
      every tick: Tick {
        if band.has(sample.y) {
          strokes_passed(strokes, sample, tick) - strokes_passed(old strokes, sample, tick)
            == if span.has(tick) { @sides_passed(done, exposure, sample, tick) } else { 0 }
        }
      }
    }

    prove every tick in span.start..span.end {
      @outline(exposure, tick)[done] == ring.map(point => move.spot(point, tick))
    } by {
      prove every point in ring { @corner(point, exposure, tick) == move.spot(point, tick) } by {
        a_move_is_true(self, exposure, point, tick)
      }
    }

    move.add_strokes(ring, span, band, edit strokes)
  }
}
