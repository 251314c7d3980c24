// Where a part's corners may go during a frame, whichever row's exposure they're drawn for.
import ./arcs { Arc, Patch, corners_stay_in_their_patch }
import ./bounds { Bounds }
import ./crossing { Point }
import ./moves { Move }
import ./ticks { Tick }
import ./turn { Reach }

// The places that a part's origin goes to, and the turns that it takes.
pub data Travel { origin: Bounds, arc: Arc, reach: Reach }

pub spec fn Travel.has(self, move: Move, tick: Tick) -> Bool {
  move.step.has(tick)
    and @origin.x.has(move.x.value(tick))
    and @origin.y.has(move.y.value(tick))
    and @arc.has(move.first)
    and @arc.has(move.last else move.first)
    and move.first.reach == @reach
}

// Returns a box that's around all that's within the part's reach.
pub fn Travel.anywhere(self) -> Bounds {
  claim every move: Move {
    every tick: Tick {
      every point: Point {
        if @has(move, tick) { result.has(move.spot(point, tick)) }
      }
    }
  }

  Bounds { x: @origin.x.widened(-@reach, @reach), y: @origin.y.widened(-@reach, @reach) }
}

// Returns a box that a patch of the part stays inside.
pub fn Travel.bounds(self, patch: Patch) -> Bounds {
  claim every move: Move {
    every tick: Tick {
      every point: Point {
        if @has(move, tick) and patch.has(point) { result.has(move.spot(point, tick)) }
      }
    }
  } by {
    corners_stay_in_their_patch(@arc, move, patch, point, tick)
  }

  Patch { low, high } = @arc.apply(patch, @reach)
  Bounds { x: @origin.x.widened(low.x, high.x), y: @origin.y.widened(low.y, high.y) }
}

pub fn Travel.corner_bounds(self, point: Point) -> Bounds {
  claim every move: Move {
    every tick: Tick {
      if @has(move, tick) { result.has(move.spot(point, tick)) }
    }
  }

  @bounds(Patch { low: point, high: point })
}

spec fn Travel.keeps_inside(self, ring: [Point], bounds: Bounds) -> Bool {
  every move: Move {
    every tick: Tick {
      every point in ring {
        if @has(move, tick) { bounds.has(move.spot(point, tick)) }
      }
    }
  }
}

// Returns a box that all the corners stay inside.
pub fn Travel.around(self, rings: [List<Point>]) -> Bounds {
  claim every ring in rings { @keeps_inside(ring, result) }

  var bounds = @corner_bounds(rings[0][0])
  for rings_done, ring in rings {
    for done, point in ring {
      invariant every earlier in rings[..rings_done] { @keeps_inside(earlier, bounds) }
      invariant @keeps_inside(ring[..done], bounds)

      bounds = bounds.joined(@corner_bounds(point))
    }
  }

  bounds
}
