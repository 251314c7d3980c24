// Where a part's corners may go during a frame, whichever row's exposure they're drawn for.
//
// A `Turn` and a `Move` say just where a corner is. To skip what's out of view, the camera needs a
// box around all the places that they can give it. That's built up in these steps:
// - `Body.travel` sums up a span of a part's motion as a `Travel`. That has the `Bounds` of its
//   origin, and the `Arc` of its turns.
// - The arc turns a `Patch` of the part into a larger one, which is still around the part's origin.
// - The travel widens the origin's bounds by that patch, which gives a box on the sensor.
// - `cropping` leaves out the corners whose boxes miss the view, for `Body.cropped`. The box of
//   what remains is `Body.bounds`, by which the camera chooses each row's bodies.
import ./arcs { Arc, Patch, corners_stay_in_their_patch }
import ./bounds { Bounds }
import ./crossing { Point }
import ./moves { Move }
import ./ticks { Tick }
import ./turn { Reach }

// The places that a part's origin goes to, and the turns that it takes.
pub data Travel { origin: Bounds, arc: Arc, reach: Reach }

pub spec fn Travel.has(self, move: Move, tick: Tick) -> Bool {
  move.step.has(tick)
    and @origin.x.has(move.x.value(tick))
    and @origin.y.has(move.y.value(tick))
    and @arc.has(move.first)
    and @arc.has(move.last else move.first)
    and move.first.reach == @reach
}

// Returns a box around all that's within the part's reach, at any angle. It's the quickest to work
// out, and the loosest.
pub fn Travel.bounds_of_reach(self) -> Bounds {
  claim every move: Move {
    every tick: Tick {
      every point: Point {
        if @has(move, tick) { result.has(move.spot(point, tick)) }
      }
    }
  }

  Bounds { x: @origin.x.widened(-@reach, @reach), y: @origin.y.widened(-@reach, @reach) }
}

// Returns a box that a patch of the part stays inside.
pub fn Travel.bounds_of_patch(self, patch: Patch) -> Bounds {
  claim every move: Move {
    every tick: Tick {
      every point: Point {
        if @has(move, tick) and patch.has(point) { result.has(move.spot(point, tick)) }
      }
    }
  } by {
    corners_stay_in_their_patch(@arc, move, patch, point, tick)
  }

  Patch { low, high } = @arc.apply(patch, @reach)
  Bounds { x: @origin.x.widened(low.x, high.x), y: @origin.y.widened(low.y, high.y) }
}

// Returns a box that one corner stays inside.
pub fn Travel.bounds_of_corner(self, point: Point) -> Bounds {
  claim every move: Move {
    every tick: Tick {
      if @has(move, tick) { result.has(move.spot(point, tick)) }
    }
  }

  @bounds_of_patch(Patch { low: point, high: point })
}

spec fn Travel.keeps_inside(self, ring: [Point], bounds: Bounds) -> Bool {
  every move: Move {
    every tick: Tick {
      every point in ring {
        if @has(move, tick) { bounds.has(move.spot(point, tick)) }
      }
    }
  }
}

// Returns a box that all the corners stay inside. It joins their own boxes, so it's tighter than
// that of a patch around them.
pub fn Travel.bounds_of_rings(self, rings: [List<Point>]) -> Bounds {
  claim every ring in rings { @keeps_inside(ring, result) }

  var bounds = @bounds_of_corner(rings[0][0])
  for rings_done, ring in rings {
    for done, point in ring {
      invariant every earlier in rings[..rings_done] { @keeps_inside(earlier, bounds) }
      invariant @keeps_inside(ring[..done], bounds)

      bounds = bounds.joined(@bounds_of_corner(point))
    }
  }

  bounds
}
