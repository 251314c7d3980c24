// Eight pixels with a sample at the center of each.
const line = Line { y: fine_per_pixel / 2, half_pitch: fine_per_pixel / 2, columns: 8 }
const upright = Edge { top: Point { x: 0, y: 0 }, bottom: Point { x: 0, y: 1000 } }
const tenth = fine_per_pixel / 10

// The speeds are in tenths of a pixel a tick.
fn leg_from(x: Int, speed_x: Int, speed_y: Int) -> Leg {
  Leg {
    span: Span { start: 0, end: 30 },
    x: Ramp { at_zero: x * tenth, rate: speed_x * tenth },
    y: Ramp { at_zero: 0, rate: speed_y * tenth },
  }
}

fn Crossing.ticks_behind(self, column: Column) -> Span {
  :slides(product) = @course else panic("`solve` is for sliding edges")
  product.ticks_behind(@span, column)
}

test "a sample that's exactly on a still edge is behind it" {
  expect solve(upright, leg_from(25, 0, 0), line) is some(Crossing { first: 2, full: 2, .. })
  expect solve(upright, leg_from(26, 0, 0), line) is some(Crossing { first: 3, full: 3, .. })
}

test "an edge that moves right passes each sample in turn" {
  crossing = solve(upright, leg_from(20, 1, 0), line) else panic("it meets the line")
  expect crossing.first == 2 and crossing.full == 5
  expect crossing.ticks_behind(2) == Span { start: 0, end: 6 }
  expect crossing.ticks_behind(4) == Span { start: 0, end: 26 }
}

test "an edge that moves left may go off the sensor" {
  crossing = solve(upright, leg_from(20, -1, 0), line) else panic("it meets the line")
  expect crossing.first == 0 and crossing.full == 2
  expect crossing.ticks_behind(1) == Span { start: 5, end: 30 }
}

test "an edge meets the line with its top end, but not its bottom one" {
  expect solve(upright, leg_from(0, 0, 1), line)?.span == Span { start: 0, end: 6 }
  expect solve(upright, leg_from(0, 0, -1), line)?.span == Span { start: 0, end: 5 }
  expect solve(upright, leg_from(0, 0, 0), Line { ..line, y: fine_per_pixel }) is none
}

test "nothing overflows, whatever the sizes" (edge: Edge, leg: Leg, any_line: Line) {
  crossing = solve(edge, leg, any_line) else return
  for column in [0, any_line.columns] {
    expect crossing.ticks_behind(column).size() <= crossing.span.size()
  }
}
