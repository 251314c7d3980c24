// Why an edge that turns can only turn back once.
part of swing

spec fn sign(number: Int) -> Int { Int(number > 0) - Int(number < 0) }

spec fn Swing.rise_at(self, tick: Int) -> Int { @bottom.y.value(tick) - @top.y.value(tick) }

// The x at which the edge meets the line, times its rise.
spec fn Swing.scaled_x(self, line: Line, tick: Int) -> Int {
  (@bottom.x.value(tick) - @top.x.value(tick)) * (line.y - @top.y.value(tick))
    + @top.x.value(tick) * @rise_at(tick)
}

// It's positive if the edge meets the line further right in the next tick than in this one.
spec fn Swing.drift(self, line: Line, tick: Int) -> Int {
  @scaled_x(line, tick + 1) * @rise_at(tick) - @scaled_x(line, tick) * @rise_at(tick + 1)
}

spec fn Swing.curve(self) -> Int {
  @top.x.rate * (@bottom.y.rate - @top.y.rate) - @top.y.rate * (@bottom.x.rate - @top.x.rate)
}

spec fn Swing.is_upright(self, start: Int, end: Int) -> Bool {
  every tick in start..end { @rise_at(tick) > 0 }
}

proof fn drift_follows_the_curve(swing: Swing, line: Line, tick: Int) {
  claim swing.drift(line, tick + 1) - swing.drift(line, tick)
    == 2 * swing.curve() * swing.rise_at(tick + 1)

  // The rise is linear in time.
  prove swing.rise_at(tick) + swing.rise_at(tick + 2) == 2 * swing.rise_at(tick + 1)

  // The scaled x is quadratic.
  prove swing.scaled_x(line, tick) + swing.scaled_x(line, tick + 2)
    == 2 * swing.scaled_x(line, tick + 1) + 2 * swing.curve()
}

proof fn drift_changes_one_way(swing: Swing, line: Line, from: Tick, to: Tick) {
  require from <= to, swing.is_upright(from, to + 1)
  claim if swing.curve() >= 0 {
    swing.drift(line, from) <= swing.drift(line, to)
  } else {
    swing.drift(line, from) >= swing.drift(line, to)
  }

  if from < to {
    drift_changes_one_way(swing, line, from, to - 1)
    drift_follows_the_curve(swing, line, to - 1)
  }
}

// A sample's side, as a number that's positive while it's left of the edge.
spec fn Swing.lead_at(self, x: Int, line: Line, tick: Int) -> Int {
  @scaled_x(line, tick) - x * @rise_at(tick)
}

proof fn fractions_keep_their_order(a: Int, b: Int, c: Int, d: Int, x: Int) {
  require b > 0, d > 0, c * b >= a * d
  claim if a > x * b { c > x * d }
}

// An edge that only drifts right, or only left, doesn't come back over a sample.
proof fn no_sample_is_passed_twice(
  swing: Swing,
  line: Line,
  x: Int,
  from: Tick,
  to: Tick,
  is_right: Bool,
) {
  require from <= to, swing.is_upright(from, to + 1)
  require every tick in from..to {
    if is_right { swing.drift(line, tick) >= 0 } else { swing.drift(line, tick) <= 0 }
  }

  claim if (swing.lead_at(x, line, from) > 0) == is_right {
    (swing.lead_at(x, line, to) > 0) == is_right
  }

  if from < to {
    no_sample_is_passed_twice(swing, line, x, from, to - 1, is_right)
    (a, b) = (swing.scaled_x(line, to - 1), swing.rise_at(to - 1))
    (c, d) = (swing.scaled_x(line, to), swing.rise_at(to))
    if is_right {
      fractions_keep_their_order(a, b, c, d, x)
    } else {
      fractions_keep_their_order(c, d, a, b, x)
    }
  }
}

proof fn a_lead_is_a_cross_product(swing: Swing, line: Line, column: Int, tick: Int) {
  claim Course.swings(swing, line).has_behind(column, tick)
    == (swing.lead_at(line.sample(column).x, line, tick) <= 0)
}

// If the drift doesn't have opposite signs at two ticks, the edge goes one way between them.
proof fn a_pass_goes_one_way(swing: Swing, line: Line, pass: Span, last: Tick) {
  require not pass.is_empty(), pass.end - 2 <= last, swing.is_upright(pass.start, pass.end)
  require pass.size() <= 2
    or (swing.is_upright(pass.start, last + 1)
      and sign(swing.drift(line, pass.start)) * sign(swing.drift(line, last)) >= 0)

  claim Course.swings(swing, line).goes(pass, true) or Course.swings(swing, line).goes(pass, false)

  is_right =
    swing.drift(line, pass.start) >= 0 and (pass.size() <= 2 or swing.drift(line, last) >= 0)
  prove every tick in pass.start..pass.end - 1 {
    if is_right { swing.drift(line, tick) >= 0 } else { swing.drift(line, tick) <= 0 }
  } by {
    if pass.size() > 2 {
      drift_changes_one_way(swing, line, pass.start, tick)
      drift_changes_one_way(swing, line, tick, last)
    }
  }

  course = Course.swings(swing, line)
  prove every column: Column {
    every later in pass.start..pass.end {
      every earlier in pass.start..later {
        if course.has_behind(column, earlier) != is_right {
          course.has_behind(column, later) != is_right
        }
      }
    }
  } by {
    no_sample_is_passed_twice(swing, line, line.sample(column).x, earlier, later, is_right)
    a_lead_is_a_cross_product(swing, line, column, earlier)
  }
}
