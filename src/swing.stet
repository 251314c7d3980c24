// Solves when an edge that turns passes each sample of a line, with no rounding.
//
// Each end of the edge moves in a straight line, at its own speed. So the place where the edge
// meets the line can turn back, but only once. On each side of that tick it passes a sample at most
// once, as a sliding edge does.
import ./crossing { Column, Crossing, Line, count_negative, not_negative }
import ./ticks { Span, Tick }

// A coordinate on the sensor, in fine units, that changes at a steady rate.
pub data Track {
  at_zero: i128 where -(1 << 110) <= it <= 1 << 110,
  rate: Int where -(1 << 60) <= it <= 1 << 60,
}

pub fn Track.at(self, tick: Tick) -> i128 { @at_zero + i128(@rate) * tick }

pub data Corner { x: Track, y: Track }

// It meets a line only while `top` is on or above it, and `bottom` is below it.
pub data Swing { top: Corner, bottom: Corner }

// Returns the ticks of a span at which the edge meets the line, cut in two where it turns back.
// Either may be empty.
pub fn Swing.passes(self, span: Span, line: Line) -> [Span; 2] {
  past_top = not_negative(span, line.y - @top.y.at_zero, -@top.y.rate)
  met = not_negative(past_top, @bottom.y.at_zero - line.y - 1, @bottom.y.rate)
  turn = @turning_tick(met, line)
  [Span { start: met.start, end: turn }, Span { start: turn, end: met.end }]
}

// Returns the end of the span if the edge doesn't turn back.
fn Swing.turning_tick(self, met: Span, line: Line) -> Tick {
  if met.size() < 3 { return met.end }
  ends_right = @goes_right(line, met.end - 2)
  if @goes_right(line, met.start) == ends_right { return met.end }
  Span { start: met.start, end: met.end - 2 }.partition_point(tick => {
    @goes_right(line, tick) != ends_right
  })
}

// The edge meets the line at x = whole + rest / rise.
type Place { whole: i128, rest: Int, rise: Int }

fn Swing.place(self, line: Line, tick: Tick) -> Place {
  (run, rise, down) = @lengths(line, tick)
  whole = (i128(run) * down).floor_div(rise)
  Place { whole: @top.x.at(tick) + whole, rest: Int(i128(run) * down - whole * rise), rise }
}

// Returns how far the bottom is right of the top and below it, and how far the line is below it.
fn Swing.lengths(self, line: Line, tick: Tick) -> (Int, Int, Int) {
  (x, y) = (@top.x.at(tick), @top.y.at(tick))
  (Int(@bottom.x.at(tick) - x), Int(@bottom.y.at(tick) - y), Int(line.y - y))
}

// Whether the edge meets the line further right in the next tick than in this one.
fn Swing.goes_right(self, line: Line, tick: Tick) -> Bool {
  (now, next) = (@place(line, tick), @place(line, tick + 1))
  if now.whole != next.whole { return now.whole < next.whole }
  i128(now.rest) * next.rise < i128(next.rest) * now.rise
}

// Returns how many samples are left of the edge.
fn Swing.columns_ahead(self, line: Line, tick: Tick) -> Column {
  place = @place(line, tick)
  x = place.whole + Int(place.rest > 0)
  count_negative(line.columns, line.half_pitch - x, 2 * line.half_pitch)
}

// Returns the crossing for one of `passes`.
pub fn Swing.crossing(self, pass: Span, line: Line) -> Crossing {
  require not pass.is_empty()

  (early, late) = (@columns_ahead(line, pass.start), @columns_ahead(line, pass.end - 1))
  Crossing {
    span: pass,
    first: min(early, late),
    full: max(early, late),
    is_moving_right: early < late,
    course: :swings(self, line),
  }
}

pub fn Swing.has_behind(self, line: Line, column: Column, tick: Tick) -> Bool {
  (run, rise, down) = @lengths(line, tick)
  across = Int((2 * column + 1) * line.half_pitch - @top.x.at(tick))
  i128(across) * rise >= i128(down) * run
}
