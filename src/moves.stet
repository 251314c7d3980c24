// How a part's edges move during one step.
import math { tau }
import ./crossing { Edge, Leg, Milli, Point }
import ./motion { Angle, Ramp, Stage, fine_per_degree, fine_per_milli }
import ./swing { Corner, Swing, Track }
import ./ticks { Span }

// Every point of a part is nearer to its origin than this.
pub type Reach = Milli where it > 0

// A turn can't take a point out of reach. It's held to that all the same, since the camera skips
// what's out of reach, and nothing is proved of a sine.
pub type Turn { cos: Ratio, sin: Ratio, pub readonly reach: Reach }

type Ratio = F64 where -1.0 <= it <= 1.0

pub fn Turn.new(angle: Angle, reach: Reach) -> Turn {
  radians = F64(angle) / F64(360 * fine_per_degree) * tau
  Turn { cos: radians.cos(), sin: radians.sin(), reach }
}

// The result is rounded to a thousandth of a pixel, so a quarter turn is exact.
pub fn Turn.apply(self, point: Point) -> Point {
  Point { x: @nearest(@x_of(point)), y: @nearest(@y_of(point)) }
}

fn Turn.x_of(self, point: Point) -> F64 { F64(point.x) * @cos - F64(point.y) * @sin }

fn Turn.y_of(self, point: Point) -> F64 { F64(point.x) * @sin + F64(point.y) * @cos }

fn Turn.nearest(self, length: F64) -> Milli { length.round().to_int_clamped(-@reach, @reach) }

fn Turn.in_fine_units(self, length: F64) -> Int {
  (length * F64(fine_per_milli)).to_int_clamped(-@reach * fine_per_milli, @reach * fine_per_milli)
}

// A range of one coordinate, with both its ends, in fine units.
pub data Extent { low: i128, high: i128 }

pub fn Extent.overlaps(self, other: Extent) -> Bool { @low <= other.high and other.low <= @high }

// Returns the range that's passed over by the lengths from low to high, as their origin moves.
pub fn swept(origin: Ramp, span: Span, low: Int, high: Int) -> Extent {
  (first, last) = (origin.at(span.start), origin.at(span.end - 1))
  Extent {
    low: min(first, last) + low * fine_per_milli,
    high: max(first, last) + high * fine_per_milli,
  }
}

// How an edge moves for a time.
pub type Stroke = slides(Edge, Leg) | swings(Swing, Span)

// `first` is the part's turn at the start of the step, and `last` is its turn at the end. If it has
// none, the part only slides.
pub data Move { step: Span, x: Ramp, y: Ramp, first: Turn, last: Turn? } where not step.is_empty()

pub fn Move.new(stage: Stage, step: Span, reach: Reach) -> Move {
  is_turning = stage.angle.rate != 0 and step.size() > 1
  Move {
    step,
    x: stage.x,
    y: stage.y,
    first: Turn(stage.angle_at(step.start), reach),
    last: if is_turning { Turn(stage.angle_at(step.end), reach) } else { none },
  }
}

// Returns the straight line that takes a point from its true place at the start of the step to its
// true place at the end. It isn't rounded, so the thinnest part keeps its width.
fn Move.chord(self, point: Point, last: Turn) -> Corner {
  Corner {
    x: @track(@x, @first.in_fine_units(@first.x_of(point)), last.in_fine_units(last.x_of(point))),
    y: @track(@y, @first.in_fine_units(@first.y_of(point)), last.in_fine_units(last.y_of(point))),
  }
}

fn Move.track(self, origin: Ramp, from: Int, to: Int) -> Track {
  rate = (to - from) / @step.size()
  Track { at_zero: origin.at_zero + from - i128(rate) * @step.start, rate: origin.rate + rate }
}

// A band of the sensor, in thousandths of a pixel from a part's origin, wherever that is in a span.
type Window { top: F64, bottom: F64 }

// It's widened by a thousandth for rounding. A side of it that's out of reach cuts nothing off.
fn Move.window(self, span: Span, band: Extent) -> Window {
  origin = swept(@y, span, 0, 0)
  reach = @first.reach
  top = Int((band.low - origin.high).floor_div(fine_per_milli).clamp(-reach, reach))
  bottom = Int((band.high - origin.low).floor_div(fine_per_milli).clamp(-reach, reach))
  Window {
    top: if top > -reach { F64(top - 1) } else { -F64.infinity() },
    bottom: if bottom < reach { F64(bottom + 1) } else { F64.infinity() },
  }
}

// Where a point stays for the whole step, compared with a window.
type Height = above | near | below

fn Move.height(self, point: Point, window: Window) -> Height {
  from = @first.y_of(point)
  to = if @last is some(last) { last.y_of(point) } else { from }
  if from < window.top and to < window.top { return :above }
  if from > window.bottom and to > window.bottom { :below } else { :near }
}

// Adds a stroke for each side of a ring that may meet a line with a y in `band`, during a span of
// the step.
pub fn Move.add_strokes(self, ring: [Point], span: Span, band: Extent, edit strokes: List<Stroke>) {
  window = @window(span, band)
  var from = ring[ring.size - 1], from_height = @height(from, window)
  for to in ring {
    to_height = @height(to, window)
    if to_height != from_height or to_height == :near { @add_side(from, to, span, edit strokes) }
    (from, from_height) = (to, to_height)
  }
}

// A side that stays level is left out, since it meets no line. One that comes level during the span
// is added both ways up.
fn Move.add_side(self, from: Point, to: Point, span: Span, edit strokes: List<Stroke>) {
  if @last is some(last) {
    (a, b) = (@chord(from, last), @chord(to, last))
    (early, late) = (b.y.at(span.start) - a.y.at(span.start), b.y.at(span.end) - a.y.at(span.end))
    if early > 0 or late > 0 { strokes.push(:swings(Swing { top: a, bottom: b }, span)) }
    if early < 0 or late < 0 { strokes.push(:swings(Swing { top: b, bottom: a }, span)) }
  } else {
    (a, b) = (@first.apply(from), @first.apply(to))
    leg = Leg { span, x: @x, y: @y }
    if a.y < b.y { strokes.push(:slides(Edge { top: a, bottom: b }, leg)) }
    if b.y < a.y { strokes.push(:slides(Edge { top: b, bottom: a }, leg)) }
  }
}
