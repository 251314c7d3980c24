// Solves when an edge that turns passes each sample of a line, with no rounding.
//
// Each end of the edge moves in a straight line, at its own speed. So the place where the edge
// meets the line can turn back, but only once. On each side of that tick it passes a sample at most
// once, as a sliding edge does.
import ./crossing { Column, Crossing, Line, count_negative, not_negative }
import ./ticks { Span, Tick }

// A coordinate on the sensor, in fine units, that changes at a steady rate.
pub data Track {
  at_zero: i128 where -(1 << 110) <= it <= 1 << 110,
  rate: Int where -(1 << 60) <= it <= 1 << 60,
}

pub fn Track.at(self, tick: Tick) -> i128 { @at_zero + i128(@rate) * tick }

pub data Corner { x: Track, y: Track }

// It meets a line only while `top` is on or above it, and `bottom` is below it.
pub data Swing { top: Corner, bottom: Corner }

// Returns none if the edge doesn't meet the line during the span. The crossing stops where the edge
// turns back, so the rest of the span may have another.
pub fn Swing.first_crossing(self, span: Span, line: Line) -> Crossing? {
  past_top = not_negative(span, line.y - @top.y.at_zero, -@top.y.rate)
  var pass = not_negative(past_top, @bottom.y.at_zero - line.y - 1, @bottom.y.rate)
  if pass.is_empty() { return none }

  early = @place(line, pass.start)
  var late = @place(line, pass.end - 1)
  if pass.size() >= 3 {
    heading = @side_of(early, line, pass.start + 1)
    if heading * @side_of(late, line, pass.end - 2) > 0 {
      pass.end = Span { start: pass.start + 1, end: pass.end - 2 }.partition_point(tick => {
        @side_of(@place(line, tick), line, tick + 1) == heading
      })

      late = @place(line, pass.end - 1)
    }
  }

  (before, after) = (early.columns_ahead(line), late.columns_ahead(line))
  Crossing {
    span: pass,
    first: min(before, after),
    full: max(before, after),
    is_moving_right: before < after,
    course: :swings(self, line),
  }
}

// The edge meets the line at x = whole + rest / rise.
type Place { whole: i128, rest: Int, rise: Int }

fn Swing.place(self, line: Line, tick: Tick) -> Place {
  (run, rise, down) = @lengths(line, tick)
  whole = (i128(run) * down).floor_div(rise)
  Place { whole: @top.x.at(tick) + whole, rest: Int(i128(run) * down - whole * rise), rise }
}

// Returns how many samples are left of the place.
fn Place.columns_ahead(self, line: Line) -> Column {
  count_negative(line.columns, line.half_pitch - @whole - Int(@rest > 0), 2 * line.half_pitch)
}

// Returns how far the bottom is right of the top and below it, and how far the line is below it.
fn Swing.lengths(self, line: Line, tick: Tick) -> (Int, Int, Int) {
  (x, y) = (@top.x.at(tick), @top.y.at(tick))
  (Int(@bottom.x.at(tick) - x), Int(@bottom.y.at(tick) - y), Int(line.y - y))
}

// Returns how far right of x the edge meets the line, times its rise.
fn Swing.lead(self, x: i128, line: Line, tick: Tick) -> i128 {
  (run, rise, down) = @lengths(line, tick)
  i128(run) * down - i128(Int(x - @top.x.at(tick))) * rise
}

// Returns 1 if the edge meets the line right of a place, -1 if it's left of it, and 0 if it's on
// it.
fn Swing.side_of(self, place: Place, line: Line, tick: Tick) -> Int {
  (lead, rise) = (@lead(place.whole, line, tick), @lengths(line, tick).1)
  if lead < 0 { return -1 }
  if lead >= rise { return 1 }
  Int((lead * place.rise - i128(place.rest) * rise).sign())
}

// Returns the first tick of a crossing after the edge has passed a sample.
pub fn Swing.passing_tick(
  self,
  pass: Span,
  line: Line,
  column: Column,
  is_moving_right: Bool,
) -> Tick {
  x = (2 * column + 1) * line.half_pitch
  estimate = @ticks_to_reach(x, line, pass.start, is_moving_right)
  guess = pass.start + 1 + estimate.to_int_clamped(0, pass.size() - 2)
  if (@lead(x, line, guess - 1) <= 0) == is_moving_right
      and (@lead(x, line, guess) <= 0) != is_moving_right {
    return guess
  }

  pass.partition_point(tick => (@lead(x, line, tick) <= 0) == is_moving_right)
}

// Estimates when the lead, which is a quadratic in time, gets to 0. Only the speed depends on this.
fn Swing.ticks_to_reach(self, x: Int, line: Line, from: Tick, is_moving_right: Bool) -> F64 {
  (run, rise, down) = @lengths(line, from)
  across = F64(Int(x - @top.x.at(from)))
  (run_rate, rise_rate) = (F64(@bottom.x.rate - @top.x.rate), F64(@bottom.y.rate - @top.y.rate))
  (x_rate, y_rate) = (F64(@top.x.rate), F64(@top.y.rate))
  lead = F64(run) * F64(down) - across * F64(rise)
  slope = run_rate * F64(down) - F64(run) * y_rate + x_rate * F64(rise) - across * rise_rate
  curve = x_rate * rise_rate - y_rate * run_rate
  root = (slope * slope - 4.0 * curve * lead).sqrt()
  -2.0 * lead / if is_moving_right { slope + root } else { slope - root }
}
