// How a part's edges move during one step, in which each corner goes in a straight line.
part proofs/moves

import ./bounds { Extent, swept }
import ./crossing { Edge, Leg, Milli, Point, Spot }
import ./motion { Ramp, Stage, fine_per_milli }
import ./outlines { is_past, sides_passed }
import ./swing { Corner, Swing, Track }
import ./ticks { Span, Tick }
import ./turn { Offset, Reach, Turn, a_long_length_stays_long, a_short_length_stays_short }

// How an edge moves for a time.
pub type Stroke = slides(Edge, Leg) | swings(Swing, Span)

pub spec fn Stroke.has_behind(self, sample: Spot, tick: Int) -> Bool {
  match self {
    :slides(edge, leg) => leg.has_behind(edge, sample, tick)
    :swings(swing, span) => span.has(tick) and swing.has_behind(sample, tick)
  }
}

pub spec fn strokes_passed(strokes: [Stroke], sample: Spot, tick: Int) -> Int {
  strokes.count(stroke => stroke.has_behind(sample, tick))
}

// `first` is the part's turn at the start of the step, and `last` is its turn at the end. If it has
// none, the part only slides.
pub data Move { step: Span, x: Ramp, y: Ramp, first: Turn, last: Turn? }
  where not step.is_empty() and (last?.reach else first.reach) == first.reach

pub spec fn Move.spot(self, point: Point, tick: Int) -> Spot {
  if @last is some(last) { return @chord(point, last).spot(tick) }
  Leg { span: @step, x: @x, y: @y }.spot(@first.apply(point), tick)
}

pub fn Move.new(stage: Stage, step: Span, reach: Reach) -> Move {
  require not step.is_empty()
  claim never panics
  claim result.step == step and result.x == stage.x and result.y == stage.y
  claim result.first.reach == reach

  is_turning = stage.angle.rate != 0 and step.size() > 1
  Move {
    step,
    x: stage.x,
    y: stage.y,
    first: Turn(stage.angle_at(step.start), reach),
    last: if is_turning { Turn(stage.angle_at(step.end), reach) } else { none },
  }
}

// Returns the straight line that takes a point from its true place at the start of the step to its
// true place at the end. It isn't rounded, so the thinnest part keeps its width.
fn Move.chord(self, point: Point, last: Turn) -> Corner {
  Corner {
    x: @track(@x, @first.in_fine_units(@first.x_of(point)), last.in_fine_units(last.x_of(point))),
    y: @track(@y, @first.in_fine_units(@first.y_of(point)), last.in_fine_units(last.y_of(point))),
  }
}

fn Move.track(self, origin: Ramp, from: Offset, to: Offset) -> Track {
  claim every tick in @step.start..@step.end {
    min(from, to) <= result.value(tick) - origin.value(tick) <= max(from, to)
  }

  rate = (to - from) / @step.size()
  Track { at_zero: origin.at_zero + from - i128(rate) * @step.start, rate: origin.rate + rate }
}

// A band of the sensor, in thousandths of a pixel from a part's origin, wherever that is in a span.
type Window { top: Milli, bottom: Milli }

fn Move.window(self, span: Span, band: Extent) -> Window {
  claim @is_window(result, span, band)

  (origin, reach) = (swept(@y, span, 0, 0), @first.reach)
  Window {
    top: Int((band.low - origin.high).floor_div(fine_per_milli).clamp(-reach, reach)),
    bottom: Int((band.high - origin.low).floor_div(fine_per_milli).clamp(-reach, reach)),
  }
}

// Where a point stays for the whole step, compared with a window.
type Height = above | near | below

fn Move.height(self, point: Point, window: Window) -> Height {
  from = @first.y_of(point)
  to = if @last is some(last) { last.y_of(point) } else { from }

  // There's room for rounding. A side of the window that's out of reach cuts nothing off.
  (top, bottom) = (F64(window.top - 1), F64(window.bottom + 2))
  if from < top and to < top and window.top > -@first.reach { return :above }
  if from > bottom and to > bottom and window.bottom < @first.reach { :below } else { :near }
}

// Adds a stroke for each side of a ring that may meet a line with a y in `band`, during a span of
// the step.
pub fn Move.add_strokes(self, ring: [Point], span: Span, band: Extent, edit strokes: List<Stroke>) {
  proved require @step.start <= span.start, span.end <= @step.end
  claim every sample: Spot {
    every tick: Tick {
      if band.has(sample.y) {
        strokes_passed(strokes, sample, tick) - strokes_passed(old strokes, sample, tick)
          == if span.has(tick) {
            sides_passed(ring.map(point => @spot(point, tick)), sample, ring.size)
          } else {
            0
          }
      }
    }
  }

  window = @window(span, band)
  var from = ring[ring.size - 1], from_height = @height(from, window)
  for done, to in ring {
    invariant from == ring[if done == 0 { ring.size - 1 } else { done - 1 }]
    invariant from_height == @height(from, window)
    invariant every sample: Spot {
      every tick: Tick {
        if band.has(sample.y) {
          strokes_passed(strokes, sample, tick) - strokes_passed(old strokes, sample, tick)
            == if span.has(tick) {
              sides_passed(ring.map(point => @spot(point, tick)), sample, done)
            } else {
              0
            }
        }
      }
    }

    to_height = @height(to, window)
    proof heights_are_true(self, from, window, span, band)
    proof heights_are_true(self, to, window, span, band)
    if to_height != from_height or to_height == :near { @add_side(from, to, span, edit strokes) }
    (from, from_height) = (to, to_height)
  }
}

// A side that stays level is left out, since it meets no line. One that comes level during the span
// is added both ways up.
fn Move.add_side(self, from: Point, to: Point, span: Span, edit strokes: List<Stroke>) {
  claim every sample: Spot {
    every tick: Tick {
      strokes_passed(strokes, sample, tick) - strokes_passed(old strokes, sample, tick)
        == Int(span.has(tick) and is_past(sample, @spot(from, tick), @spot(to, tick)))
    }
  }

  if @last is some(last) {
    (a, b) = (@chord(from, last), @chord(to, last))
    (early, late) = (b.y.at(span.start) - a.y.at(span.start), b.y.at(span.end) - a.y.at(span.end))
    prove every tick in span.start..span.end {
      min(early, late) <= b.y.value(tick) - a.y.value(tick) <= max(early, late)
    }

    if early > 0 or late > 0 { strokes.push(:swings(Swing { top: a, bottom: b }, span)) }
    if early < 0 or late < 0 { strokes.push(:swings(Swing { top: b, bottom: a }, span)) }
  } else {
    (a, b) = (@first.apply(from), @first.apply(to))
    leg = Leg { span, x: @x, y: @y }
    if a.y < b.y { strokes.push(:slides(Edge { top: a, bottom: b }, leg)) }
    if b.y < a.y { strokes.push(:slides(Edge { top: b, bottom: a }, leg)) }
  }
}
