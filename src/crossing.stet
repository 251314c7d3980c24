// A Crossing says when an edge passes each sample of a line, with no rounding, whether the edge
// slides or turns. `solve` finds a sliding edge's, and swing.stet finds those of one that turns.
//
// A sample is *behind* an edge if the edge meets the sample's line at the sample or to its left. An
// edge has its top end but not its bottom one. A sample is inside a part when it's behind an odd
// number of the part's edges, so two parts that share an edge never both have it, or both miss it.
import ./motion { Ramp, fine_per_milli, fine_per_pixel }
import ./swing { Swing }
import ./ticks { Span, Tick }

// Thousandths of a pixel from a part's origin, with room for the outline to be turned.
pub type Milli = Int where -1_500_000_000 <= it <= 1_500_000_000

pub data Point { x: Milli, y: Milli }
pub data Edge { top: Point, bottom: Point } where top.y < bottom.y

// A time during which a part slides steadily and doesn't turn. x and y follow its origin.
pub data Leg { span: Span, x: Ramp, y: Ramp }

pub type Column = Int where 0 <= it <= 1 << 17

// A line of evenly spaced samples. Column c is at x = (2c + 1) * half_pitch, in fine units.
pub data Line {
  y: Int where 0 <= it <= 16_384 * fine_per_pixel,
  half_pitch: Int where 0 < it <= fine_per_pixel,
  columns: Column,
}

// A place on the sensor, in fine units.
pub spec data Spot { x: Int, y: Int }

pub spec fn Line.sample(self, column: Int) -> Spot {
  Spot { x: (2 * column + 1) * @half_pitch, y: @y }
}

// These two are the definition at the top of this file.
pub spec fn Spot.is_behind(self, top: Spot, bottom: Spot) -> Bool {
  top.y <= @y < bottom.y and @cross_product(top, bottom) >= 0
}

pub spec fn Spot.cross_product(self, top: Spot, bottom: Spot) -> Int {
  (@x - top.x) * (bottom.y - top.y) - (@y - top.y) * (bottom.x - top.x)
}

pub spec fn Leg.spot(self, point: Point, tick: Int) -> Spot {
  Spot {
    x: @x.value(tick) + point.x * fine_per_milli,
    y: @y.value(tick) + point.y * fine_per_milli,
  }
}

pub spec fn Leg.has_behind(self, edge: Edge, sample: Spot, tick: Int) -> Bool {
  @span.has(tick) and sample.is_behind(@spot(edge.top, tick), @spot(edge.bottom, tick))
}

// How an edge passes a line. During `span`, no sample before `first` is ever behind it, every
// sample from `full` on always is, and each one between is passed once. If it's moving right, a
// sample that it passes is behind it first, and otherwise last.
pub type Crossing {
  pub readonly span: Span,
  pub readonly first: Column,
  pub readonly full: Column,
  pub readonly is_moving_right: Bool,
  course: Course,
}
  claim @first <= @full
  claim @first == @full or @course.goes(@span, @is_moving_right)
  claim every column in @first..@full {
    @course.has_behind(column, @span.start) == @is_moving_right
      and @course.has_behind(column, @span.end - 1) != @is_moving_right
  }

pub spec fn Crossing.has_behind(self, column: Int, tick: Int) -> Bool {
  @span.has(tick) and (column >= @full or (column >= @first and @course.has_behind(column, tick)))
}

// Whether the edge is done with a sample from `first` up to `full`.
pub spec fn Crossing.has_passed(self, column: Int, tick: Int) -> Bool {
  tick >= @span.end or (tick >= @span.start and @has_behind(column, tick) != @is_moving_right)
}

// What it takes to find the tick at which a sample is passed.
pub type Course = slides(CrossProduct) | swings(Swing, Line)

pub spec fn Course.has_behind(self, column: Int, tick: Int) -> Bool {
  match self {
    :slides(product) => product.at_zero + product.per_column * column + product.per_tick * tick >= 0
    :swings(swing, line) =>
      line.sample(column).cross_product(swing.top.spot(tick), swing.bottom.spot(tick)) >= 0
  }
}

// Whether the edge only passes samples to the right, or only to the left.
pub spec fn Course.goes(self, span: Span, is_right: Bool) -> Bool {
  every column: Column {
    every later in span.start..span.end {
      every earlier in span.start..later {
        if @has_behind(column, earlier) != is_right { @has_behind(column, later) != is_right }
      }
    }
  }
}

// `early` and `late` are how many samples are left of the edge in the span's first and last ticks.
pub fn Crossing.new(
  course: Course,
  span: Span,
  line: Line,
  early: Column,
  late: Column,
) -> Crossing {
  proved require not span.is_empty(), course.goes(span, true) or course.goes(span, false)
  proved require early <= line.columns, late <= line.columns
  proved require every column in 0..line.columns {
    course.has_behind(column, span.start) == (column >= early)
      and course.has_behind(column, span.end - 1) == (column >= late)
  }

  claim result.span == span
  claim every column in 0..line.columns {
    every tick: Tick {
      result.has_behind(column, tick) == (span.has(tick) and course.has_behind(column, tick))
    }
  }

  prove if early != late {
    course.has_behind(min(early, late), span.start)
      != course.has_behind(min(early, late), span.end - 1)
  }

  Crossing {
    span,
    first: min(early, late),
    full: max(early, late),
    is_moving_right: early < late,
    course,
  }
}

// A sliding edge's cross product with each sample of a line. It's negative where a sample is left
// of the edge.
pub data CrossProduct { at_zero: Product, per_column: Slope where it > 0, per_tick: Slope }

// The limits on lengths, rates and times keep a cross product and its changes this small.
type Product = i128 where -(1 << 121) <= it <= 1 << 121
type Slope = i128 where -(1 << 73) <= it <= 1 << 73

fn CrossProduct.at(self, column: Column, tick: Tick) -> i128 {
  @at_zero + @per_column * column + @per_tick * tick
}

// Returns the ticks of a span at which `at_zero + per_tick * tick` isn't negative.
pub fn not_negative(span: Span, at_zero: i128, per_tick: i128) -> Span {
  claim every tick: Int {
    result.has(tick) == (span.has(tick) and at_zero + per_tick * tick >= 0)
  }

  first = at_zero + per_tick * span.start
  last = at_zero + per_tick * (span.end - 1)
  if span.is_empty() or (first >= 0 and last >= 0) { return span }
  if first < 0 and last < 0 { return Span { start: span.start, end: span.start } }
  if first < 0 {
    Span { start: span.start + Int((-first - 1) / per_tick) + 1, end: span.end }
  } else {
    Span { start: span.start, end: span.start + Int(first / -per_tick) + 1 }
  }
}

// Returns how many columns, from the left, have a negative `at_zero + per_column * column`.
pub fn count_negative(columns: Column, at_zero: i128, per_column: i128) -> Column {
  require per_column > 0
  claim result <= columns
  claim every column in 0..columns { (column < result) == (at_zero + per_column * column < 0) }

  if at_zero >= 0 { return 0 }
  Int(min((-at_zero - 1) / per_column + 1, i128(columns)))
}

// Returns the ticks of a leg at which the edge meets the line.
fn meeting(edge: Edge, leg: Leg, line: Line) -> Span {
  depth = line.y - leg.y.at_zero
  past_top = not_negative(leg.span, depth - edge.top.y * fine_per_milli, -leg.y.rate)
  not_negative(past_top, edge.bottom.y * fine_per_milli - depth - 1, leg.y.rate)
}

fn cross_product_of(edge: Edge, leg: Leg, line: Line) -> CrossProduct {
  run = i128(edge.bottom.x - edge.top.x)
  rise = i128(edge.bottom.y - edge.top.y)
  across = line.half_pitch - leg.x.at_zero - edge.top.x * fine_per_milli
  down = line.y - leg.y.at_zero - edge.top.y * fine_per_milli
  CrossProduct {
    at_zero: across * rise - down * run,
    per_column: rise * (2 * line.half_pitch),
    per_tick: run * leg.y.rate - rise * leg.x.rate,
  }
}

// Returns none if the edge doesn't meet the line during the leg.
pub fn solve(edge: Edge, leg: Leg, line: Line) -> Crossing? {
  claim never panics
  claim every column in 0..line.columns {
    every tick: Tick {
      (result is some(crossing) and crossing.has_behind(column, tick))
        == leg.has_behind(edge, line.sample(column), tick)
    }
  } by {
    the_cross_product_is_true(edge, leg, line, column, tick)
  }

  span = meeting(edge, leg, line)
  if span.is_empty() { return none }

  product = cross_product_of(edge, leg, line)
  early = count_negative(line.columns, product.at(0, span.start), product.per_column)
  late = count_negative(line.columns, product.at(0, span.end - 1), product.per_column)
  proof a_slide_goes_one_way(product, span)
  Crossing(:slides(product), span, line, early, late)
}

// Returns the ticks of a span at which a sample is behind the edge.
fn CrossProduct.ticks_behind(self, span: Span, column: Column) -> Span {
  claim never panics

  not_negative(span, @at(column, 0), @per_tick)
}

// Returns the first tick after the edge has passed a sample.
pub fn Crossing.passing_tick(self, column: Column) -> Tick {
  require @first <= column < @full
  claim every tick: Tick { @has_passed(column, tick) == (result <= tick) }

  match @course {
    :slides(product) => {
      behind = product.ticks_behind(@span, column)
      if @is_moving_right { behind.end } else { behind.start }
    }
    :swings(swing, line) => swing.passing_tick(@span, line, column, @is_moving_right)
  }
}

proof fn a_slide_goes_one_way(product: CrossProduct, span: Span) {
  claim Course.slides(product).goes(span, product.per_tick < 0)
}

// It's the definition's cross product, multiplied out.
proof fn the_cross_product_is_true(edge: Edge, leg: Leg, line: Line, column: Column, tick: Tick) {
  claim leg.has_behind(edge, line.sample(column), tick)
    == (meeting(edge, leg, line).has(tick)
      and Course.slides(cross_product_of(edge, leg, line)).has_behind(column, tick))

  prove line.sample(column).cross_product(leg.spot(edge.top, tick), leg.spot(edge.bottom, tick))
    == cross_product_of(edge, leg, line).at(column, tick) * fine_per_milli
}
