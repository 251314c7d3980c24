// Solves when a sliding edge passes each sample of a line, with no rounding.
//
// A sample is *behind* an edge if the edge meets the sample's line at the sample or to its left. An
// edge has its top end but not its bottom one. A sample is inside a part when it's behind an odd
// number of the part's edges, so two parts that share an edge never both have it, or both miss it.
import ./motion { Ramp, fine_per_milli, fine_per_pixel }
import ./swing { Swing }
import ./ticks { Span, Tick }

// Thousandths of a pixel from a part's origin, with room for the outline to be turned.
pub type Milli = Int where -1_500_000_000 <= it <= 1_500_000_000

pub data Point { x: Milli, y: Milli }
pub data Edge { top: Point, bottom: Point } where top.y < bottom.y

// A time during which a part slides steadily and doesn't turn. x and y follow its origin.
pub data Leg { span: Span, x: Ramp, y: Ramp }

pub type Column = Int where 0 <= it <= 1 << 17

// A line of evenly spaced samples. Column c is at x = (2c + 1) * half_pitch, in fine units.
pub data Line {
  y: Int where 0 <= it <= 16_384 * fine_per_pixel,
  half_pitch: Int where 0 < it <= fine_per_pixel,
  columns: Column,
}

// How an edge passes a line. During `span`, no sample before `first` is ever behind it, every
// sample from `full` on always is, and each one between is passed once.
// If it's moving right, a sample that it passes is behind it first, and otherwise last.
pub data Crossing { span: Span, first: Column, full: Column, is_moving_right: Bool, course: Course }

// What it takes to find the tick at which a sample is passed.
pub type Course = slides(Side) | swings(Swing, Line)

// A cross product that's negative where a sample is left of the edge.
pub data Side { at_zero: Area, per_column: Slope where it > 0, per_tick: Slope }

// The limits on lengths, rates and times keep a cross product and its changes this small.
type Area = i128 where -(1 << 121) <= it <= 1 << 121
type Slope = i128 where -(1 << 73) <= it <= 1 << 73

fn Side.at(self, column: Column, tick: Tick) -> i128 {
  @at_zero + @per_column * column + @per_tick * tick
}

// Returns the ticks of a span at which `at_zero + per_tick * tick` isn't negative.
pub fn not_negative(span: Span, at_zero: i128, per_tick: i128) -> Span {
  claim every tick: Int {
    result.has(tick) == (span.has(tick) and at_zero + per_tick * tick >= 0)
  }

  first = at_zero + per_tick * span.start
  last = at_zero + per_tick * (span.end - 1)
  if span.is_empty() or (first >= 0 and last >= 0) { return span }
  if first < 0 and last < 0 { return Span { start: span.start, end: span.start } }
  if first < 0 {
    Span { start: span.start + Int((-first - 1) / per_tick) + 1, end: span.end }
  } else {
    Span { start: span.start, end: span.start + Int(first / -per_tick) + 1 }
  }
}

// Returns how many columns, from the left, have a negative `at_zero + per_column * column`.
pub fn count_negative(columns: Column, at_zero: i128, per_column: i128) -> Column {
  require per_column > 0
  claim result <= columns
  claim every column in 0..columns { (column < result) == (at_zero + per_column * column < 0) }

  if at_zero >= 0 { return 0 }
  Int(min((-at_zero - 1) / per_column + 1, i128(columns)))
}

// Returns the ticks of a leg at which the edge meets the line.
fn meeting(edge: Edge, leg: Leg, line: Line) -> Span {
  depth = line.y - leg.y.at_zero
  past_top = not_negative(leg.span, depth - edge.top.y * fine_per_milli, -leg.y.rate)
  not_negative(past_top, edge.bottom.y * fine_per_milli - depth - 1, leg.y.rate)
}

fn side_of(edge: Edge, leg: Leg, line: Line) -> Side {
  run = i128(edge.bottom.x - edge.top.x)
  rise = i128(edge.bottom.y - edge.top.y)
  across = line.half_pitch - leg.x.at_zero - edge.top.x * fine_per_milli
  down = line.y - leg.y.at_zero - edge.top.y * fine_per_milli
  Side {
    at_zero: across * rise - down * run,
    per_column: rise * (2 * line.half_pitch),
    per_tick: run * leg.y.rate - rise * leg.x.rate,
  }
}

// Returns none if the edge doesn't meet the line during the leg.
pub fn solve(edge: Edge, leg: Leg, line: Line) -> Crossing? {
  claim never panics

  span = meeting(edge, leg, line)
  if span.is_empty() { return none }

  side = side_of(edge, leg, line)
  early = count_negative(line.columns, side.at(0, span.start), side.per_column)
  late = count_negative(line.columns, side.at(0, span.end - 1), side.per_column)
  Crossing {
    span,
    first: min(early, late),
    full: max(early, late),
    is_moving_right: side.per_tick < 0,
    course: :slides(side),
  }
}

// Returns the ticks of a span at which a sample is behind the edge.
fn Side.ticks_behind(self, span: Span, column: Column) -> Span {
  claim never panics

  not_negative(span, @at(column, 0), @per_tick)
}

// Returns the first tick after the edge has passed a sample.
pub fn Crossing.passing_tick(self, column: Column) -> Tick {
  require @first <= column < @full

  match @course {
    :slides(side) => {
      behind = side.ticks_behind(@span, column)
      if @is_moving_right { behind.end } else { behind.start }
    }
    :swings(swing, line) => swing.passing_tick(@span, line, column, @is_moving_right)
  }
}

// The next three are the definition at the top of this file, for one sample at one tick.
spec fn is_behind(edge: Edge, leg: Leg, line: Line, column: Int, tick: Int) -> Bool {
  meets(edge, leg, line, tick) and cross_product(edge, leg, line, column, tick) >= 0
}

spec fn meets(edge: Edge, leg: Leg, line: Line, tick: Int) -> Bool {
  y = line.y - (leg.y.at_zero + leg.y.rate * tick)
  leg.span.start <= tick < leg.span.end
    and edge.top.y * fine_per_milli <= y < edge.bottom.y * fine_per_milli
}

spec fn cross_product(edge: Edge, leg: Leg, line: Line, column: Int, tick: Int) -> Int {
  x = (2 * column + 1) * line.half_pitch - (leg.x.at_zero + leg.x.rate * tick)
  y = line.y - (leg.y.at_zero + leg.y.rate * tick)
  (x - edge.top.x * fine_per_milli) * (edge.bottom.y - edge.top.y)
    - (y - edge.top.y * fine_per_milli) * (edge.bottom.x - edge.top.x)
}

// A sample's side changes steadily, so in mid-span it's between its first and its last.
proof fn between_the_ends(side: Side, span: Span, column: Column, tick: Tick) {
  require span.has(tick)
  claim min(side.at(column, span.start), side.at(column, span.end - 1)) <= side.at(column, tick)
  claim side.at(column, tick) <= max(side.at(column, span.start), side.at(column, span.end - 1))
}

// This reads a crossing just as the sweep does.
pub proof fn crossings_are_exact(edge: Edge, leg: Leg, line: Line, column: Column, tick: Tick) {
  require column < line.columns

  claim is_behind(edge, leg, line, column, tick) == match solve(edge, leg, line) {
    none => false
    some(crossing) if column < crossing.first => false
    some(crossing) if column >= crossing.full => crossing.span.has(tick)
    some(crossing) =>
      crossing.span.has(tick) and (tick < crossing.passing_tick(column)) == crossing.is_moving_right
  }

  span = meeting(edge, leg, line)
  side = side_of(edge, leg, line)
  prove span.has(tick) == meets(edge, leg, line, tick)

  // A Side is the definition's cross product, multiplied out.
  prove side.at(column, tick) == cross_product(edge, leg, line, column, tick)
  if span.has(tick) {
    between_the_ends(side, span, column, tick)
    early = count_negative(line.columns, side.at(0, span.start), side.per_column)
    late = count_negative(line.columns, side.at(0, span.end - 1), side.per_column)
    prove (column < early) == (side.at(column, span.start) < 0)
    prove (column < late) == (side.at(column, span.end - 1) < 0)
    prove not_negative(span, side.at(column, 0), side.per_tick).has(tick)
      == (side.at(column, tick) >= 0)
  }
}
