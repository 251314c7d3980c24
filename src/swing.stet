// Solves when an edge that turns passes each sample of a line, with no rounding.
//
// Each end of the edge moves in a straight line, at its own speed. So the place where the edge
// meets the line can turn back, but only once. On each side of that tick it passes a sample at most
// once, as a sliding edge does.
part proofs/swing

import ./crossing { Column, Course, Crossing, Line, Spot, count_negative, not_negative }
import ./ticks { Span, Tick }

// A coordinate on the sensor, in fine units, that changes at a steady rate.
pub data Track {
  at_zero: i128 where -(1 << 110) <= it <= 1 << 110,
  rate: Int where -(1 << 62) <= it <= 1 << 62,
}

pub fn Track.at(self, tick: Tick) -> i128 { @at_zero + i128(@rate) * tick }

pub spec fn Track.value(self, tick: Int) -> Int { @at_zero + @rate * tick }

pub data Corner { x: Track, y: Track }

pub spec fn Corner.spot(self, tick: Int) -> Spot { Spot { x: @x.value(tick), y: @y.value(tick) } }

// It meets a line only while `top` is on or above it, and `bottom` is below it.
pub data Swing { top: Corner, bottom: Corner }

pub spec fn Swing.has_behind(self, sample: Spot, tick: Int) -> Bool {
  sample.is_behind(@top.spot(tick), @bottom.spot(tick))
}

// Returns none if the edge doesn't meet the line during the span. The crossing stops where the edge
// turns back, so the rest of the span may have another.
pub fn Swing.first_crossing(self, span: Span, line: Line) -> Crossing? {
  claim if result is some(crossing) {
    span.start <= crossing.span.start < crossing.span.end <= span.end
  }

  claim every column in 0..line.columns {
    every tick: Tick {
      (result is some(crossing) and crossing.has_behind(column, tick))
        == (span.start <= tick < (result?.span.end else span.end)
          and @has_behind(line.sample(column), tick))
    }
  }

  past_top = not_negative(span, line.y - @top.y.at_zero, -@top.y.rate)
  var pass = not_negative(past_top, @bottom.y.at_zero - line.y - 1, @bottom.y.rate)
  if pass.is_empty() { return none }

  prove every tick: Tick {
    pass.has(tick) == (span.has(tick) and @top.y.value(tick) <= line.y < @bottom.y.value(tick))
  }

  early = @intercept(line, pass.start)
  var late = @intercept(line, pass.end - 1)
  spec var last = max(pass.end - 2, 0)
  if pass.size() >= 3 {
    heading = @side_of(early, line, pass.start + 1)
    backward = @side_of(late, line, pass.end - 2)
    prove heading == sign(@drift(line, pass.start)), backward == -sign(@drift(line, pass.end - 2))
    if heading * backward > 0 {
      pass.end = @turning_tick(Span { start: pass.start + 1, end: pass.end - 2 }, line, heading)
      late = @intercept(line, pass.end - 1)
      spec last = pass.end - 1
    }
  }

  proof a_pass_goes_one_way(self, line, pass, last)
  (before, after) = (
    @columns_ahead(early, line, proof_only(pass.start)),
    @columns_ahead(late, line, proof_only(pass.end - 1)),
  )
  Crossing(:swings(self, line), pass, line, before, after)
}

// Returns the first tick after which the edge doesn't go the way that it was heading.
fn Swing.turning_tick(self, span: Span, line: Line, heading: Int) -> Tick {
  proved require @is_upright(span.start, span.end + 1)
  claim span.start <= result <= span.end
  claim result == span.start or sign(@drift(line, result - 1)) == heading

  span.partition_point(tick => @side_of(@intercept(line, tick), line, tick + 1) == heading)
}

// The edge meets the line at x = whole + rest / rise.
type Intercept { whole: i128, rest: Int, rise: Int }

spec fn Swing.is_at(self, intercept: Intercept, line: Line, tick: Int) -> Bool {
  0 <= intercept.rest < intercept.rise
    and intercept.rise == @rise_at(tick)
    and intercept.whole * intercept.rise + intercept.rest == @scaled_x(line, tick)
}

fn Swing.intercept(self, line: Line, tick: Tick) -> Intercept {
  claim if @rise_at(tick) > 0 { @is_at(result, line, tick) }

  (run, rise, down) = @lengths(line, tick)
  whole = (i128(run) * down).floor_div(rise)
  Intercept { whole: @top.x.at(tick) + whole, rest: Int(i128(run) * down - whole * rise), rise }
}

// Returns how many samples are left of the intercept.
fn Swing.columns_ahead(self, intercept: Intercept, line: Line, tick: ProofOnly<Tick>) -> Column {
  proved require @is_at(intercept, line, tick)
  claim result <= line.columns
  claim every column in 0..line.columns {
    Course.swings(self, line).has_behind(column, tick) == (column >= result)
  } by {
    prove (@lead_at(line.sample(column).x, line, tick) <= 0)
      == (line.sample(column).x >= intercept.whole + Int(intercept.rest > 0))
  }

  x = intercept.whole + Int(intercept.rest > 0)
  count_negative(line.columns, line.half_pitch - x, 2 * line.half_pitch)
}

// Returns how far the bottom is right of the top and below it, and how far the line is below it.
fn Swing.lengths(self, line: Line, tick: Tick) -> (Int, Int, Int) {
  (x, y) = (@top.x.at(tick), @top.y.at(tick))
  (Int(@bottom.x.at(tick) - x), Int(@bottom.y.at(tick) - y), Int(line.y - y))
}

// Returns how far right of x the edge meets the line, times its rise.
fn Swing.lead(self, x: i128, line: Line, tick: Tick) -> i128 {
  claim result == @lead_at(x, line, tick)

  (run, rise, down) = @lengths(line, tick)
  i128(run) * down - i128(Int(x - @top.x.at(tick))) * rise
}

// Returns 1 if the edge meets the line right of an intercept, -1 if it's left of it, and 0 if it's
// on it.
fn Swing.side_of(self, intercept: Intercept, line: Line, tick: Tick) -> Int {
  claim if @rise_at(tick) > 0 and 0 <= intercept.rest < intercept.rise {
    result == sign(
      @scaled_x(line, tick) * intercept.rise
        - (intercept.whole * intercept.rise + intercept.rest) * @rise_at(tick)
    )
  }

  (lead, rise) = (@lead(intercept.whole, line, tick), @lengths(line, tick).1)
  if lead < 0 { return -1 }
  if lead >= rise { return 1 }
  Int((lead * intercept.rise - i128(intercept.rest) * rise).sign())
}

// Returns the first tick of a crossing after the edge has passed a sample.
pub fn Swing.passing_tick(
  self,
  pass: Span,
  line: Line,
  column: Column,
  is_moving_right: Bool,
) -> Tick {
  spec course = Course.swings(self, line)
  claim pass.start <= result <= pass.end
  claim result == pass.start or course.has_behind(column, result - 1) == is_moving_right
  claim result == pass.end or course.has_behind(column, result) != is_moving_right

  x = (2 * column + 1) * line.half_pitch
  prove every tick: Int {
    course.has_behind(column, tick) == (@lead_at(x, line, tick) <= 0)
  } by {
    a_lead_is_a_cross_product(self, line, column, tick)
  }

  estimate = @ticks_to_reach(x, line, pass.start, is_moving_right)
  guess = pass.start + 1 + estimate.to_int_clamped(0, pass.size() - 2)
  if (@lead(x, line, guess - 1) <= 0) == is_moving_right
      and (@lead(x, line, guess) <= 0) != is_moving_right {
    return guess
  }

  pass.partition_point(tick => (@lead(x, line, tick) <= 0) == is_moving_right)
}

// Estimates when the lead, which is a quadratic in time, gets to 0. Only the speed depends on this.
fn Swing.ticks_to_reach(self, x: Int, line: Line, from: Tick, is_moving_right: Bool) -> F64 {
  (run, rise, down) = @lengths(line, from)
  across = F64(Int(x - @top.x.at(from)))
  (run_rate, rise_rate) = (F64(@bottom.x.rate - @top.x.rate), F64(@bottom.y.rate - @top.y.rate))
  (x_rate, y_rate) = (F64(@top.x.rate), F64(@top.y.rate))
  lead = F64(run) * F64(down) - across * F64(rise)
  slope = run_rate * F64(down) - F64(run) * y_rate + x_rate * F64(rise) - across * rise_rate
  curve = x_rate * rise_rate - y_rate * run_rate
  root = (slope * slope - 4.0 * curve * lead).sqrt()
  -2.0 * lead / if is_moving_right { slope + root } else { slope - root }
}
