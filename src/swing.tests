import ./motion { fine_per_pixel }

const line = Line { y: fine_per_pixel / 2, half_pitch: fine_per_pixel / 2, columns: 12 }
const step = Span { start: 100, end: 124 }
const eighth = fine_per_pixel / 8

// In eighths of a pixel, at tick 112, so that corners and edges often fall exactly on samples.
data Mover {
  x: Int where -16 <= it <= 112,
  y: Int where -24 <= it <= 32,
  speed_x: Int where -8 <= it <= 8,
  speed_y: Int where -3 <= it <= 3,
}

fn Mover.at(self, tick: Int) -> (Int, Int) {
  (@x + @speed_x * (tick - 112), @y + @speed_y * (tick - 112))
}

fn Mover.corner(self) -> Corner {
  (x, y) = @at(0)
  Corner {
    x: Track { at_zero: x * eighth, rate: @speed_x * eighth },
    y: Track { at_zero: y * eighth, rate: @speed_y * eighth },
  }
}

// Returns the ticks at which the crossings put a sample behind the edge.
fn ticks_behind(top: Mover, bottom: Mover, column: Column) -> List<Int> {
  swing = Swing { top: top.corner(), bottom: bottom.corner() }
  var ticks = List<Int>(), rest = step
  while swing.first_crossing(rest, line) is some(crossing) {
    rest.start = crossing.span.end
    if column < crossing.first { continue }
    for tick in crossing.span.start..crossing.span.end {
      if column >= crossing.full
          or (tick < crossing.passing_tick(column)) == crossing.is_moving_right {
        ticks.push(tick)
      }
    }
  }

  ticks
}

test "an edge that turns back passes a sample twice" {
  // It meets the line at x = 5.5, goes on to 6.67, and then comes back to 1.05.
  top = Mover { x: 16, y: -12, speed_x: 2, speed_y: -1 }
  bottom = Mover { x: 48, y: 8, speed_x: -4, speed_y: 0 }
  expect ticks_behind(top, bottom, 6) == [100, 101, 102] + List.filled_by(17, index => 107 + index)
}

test "the crossings are what a look at every sample in every tick finds" (
  tops: [Mover; 8],
  bottoms: [Mover; 8],
) {
  for top in tops {
    for bottom in bottoms {
      for column in 0..line.columns {
        var expected = List<Int>()
        for tick in step.start..step.end {
          ((ax, ay), (bx, by)) = (top.at(tick), bottom.at(tick))
          if ay <= 4 < by and (8 * column + 4 - ax) * (by - ay) >= (4 - ay) * (bx - ax) {
            expected.push(tick)
          }
        }

        expect ticks_behind(top, bottom, column) == expected
      }
    }
  }
}
