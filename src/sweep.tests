import ./crossing { Edge, Leg, Line, Point, solve }
import ./motion { Ramp, fine_per_pixel }

const line = Line { y: fine_per_pixel / 2, half_pitch: fine_per_pixel / 2, columns: 12 }
const exposure = Span { start: 100, end: 116 }

type ExposedTick = Int where 100 <= it <= 116

// An upright edge. It starts at a quarter of x, and moves by a quarter of speed each tick.
data Mover {
  x: Int where -8 <= it <= 56,
  speed: Int where -4 <= it <= 4,  // A pixel a tick is the most that a scene may ask for.
  ticks: [ExposedTick; 2],
  layer: Int where 0 <= it < 3,
}

fn Mover.crossing(self) -> Crossing? {
  quarter = fine_per_pixel / 4
  leg = Leg {
    span: Span { start: min(@ticks[0], @ticks[1]), end: max(@ticks[0], @ticks[1]) },
    x: Ramp { at_zero: (@x - 100 * @speed) * quarter, rate: @speed * quarter },
    y: Ramp { at_zero: 0, rate: 0 },
  }

  solve(Edge { top: Point { x: 0, y: 0 }, bottom: Point { x: 0, y: 1000 } }, leg, line)
}

fn Mover.has_behind(self, column: Int, tick: Int) -> Bool {
  (@ticks[0] <= tick) != (@ticks[1] <= tick) and @x + @speed * (tick - 100) <= 4 * column + 2
}

// Returns each visited column with its toggles.
fn histories(movers: [Mover]) -> List<(Int, List<(Int, Int)>)> {
  var sweep = Sweep(exposure, line.columns)
  for mover in movers {
    if mover.crossing() is some(found) { sweep.add(found, mover.layer) }
  }

  var visits = List<(Int, List<(Int, Int)>)>(), reader = sweep.read()
  while reader.column < line.columns {
    column = reader.column
    reader.advance()
    history = reader.history()
    visits.push(
      (column, history.toggles.map(toggle => (history.tick_of(toggle), Int(layer_of(toggle)))))
    )
  }

  visits
}

test "a still part costs one visit for each of its edges" {
  visits = histories([8, 36].map(x => Mover { x, speed: 0, ticks: [100, 116], layer: 1 }))
  expect visits == [(0, []), (2, [(100, 1), (116, 1)]), (9, [])]
}

test "a part is present when a sample is behind an odd number of its edges" (movers: List<Mover>) {
  visits = histories(movers)
  for column in 0..line.columns {
    (_, toggles) = visits.last_where(visit => visit.0 <= column) else panic("0 is visited")
    expect toggles.is_sorted()
    for tick in 99..=116 {
      for layer in 0..3 {
        edges = movers.count(mover => mover.layer == layer and mover.has_behind(column, tick))
        expect toggles.count(toggle => toggle.0 <= tick and toggle.1 == layer) % 2 == edges % 2
      }
    }
  }
}
