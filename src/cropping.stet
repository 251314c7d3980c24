// Leaves out the corners that can't change what's in view, so that no row has to look at them.
// travel.stet has the boxes that this goes by.
part proofs/cropping

import ./arcs { Patch }
import ./bounds { Bounds }
import ./crossing { Point, Spot }
import ./moves { Move }
import ./outlines { is_inside, is_past, nothing_is_inside_that_is_clear, sides_passed }
import ./ticks { Tick }
import ./travel { Travel }

// Returns rings that enclose the same samples of a view as these do, wherever they travel.
pub fn crop(rings: [List<Point>], travel: Travel, view: Bounds) -> List<List<Point>> {
  claim every glance: Glance {
    if glance.is_within(travel, view) { glance.is_inside(result) == glance.is_inside(rings) }
  }

  var kept = List<List<Point>>()
  if not travel.bounds_of_reach().overlaps(view) {
    prove every glance: Glance {
      if glance.is_within(travel, view) { not glance.is_inside(rings) }
    } by {
      nothing_out_of_bounds_is_seen(glance, rings, travel.bounds_of_reach(), view)
    }

    return kept
  }

  for done, ring in rings {
    invariant every glance: Glance {
      if glance.is_within(travel, view) {
        glance.is_inside(kept) == glance.is_inside(rings[..done])
      }
    }

    spec earlier = kept
    bounds = travel.bounds_of_patch(patch_around(ring))
    if bounds.overlaps(view) { kept.push(shortened(ring, travel, view)) }
    prove every glance: Glance {
      if glance.is_within(travel, view) {
        glance.is_inside(kept) == glance.is_inside(rings[..done + 1])
      }
    } by {
      a_ring_is_added(glance, rings[..done], ring)
      if bounds.overlaps(view) {
        a_ring_is_added(glance, earlier, kept[kept.size - 1])
      } else {
        nothing_out_of_bounds_is_seen(glance, [ring], bounds, view)
        a_ring_is_added(glance, [], ring)
      }
    }
  }

  kept
}

fn patch_around(ring: [Point]) -> Patch {
  claim every point in ring { result.has(point) }

  var low = ring[0], high = ring[0]
  for point in ring {
    low = Point { x: min(low.x, point.x), y: min(low.y, point.y) }
    high = Point { x: max(high.x, point.x), y: max(high.y, point.y) }
  }

  Patch { low, high }
}

// If a corner and both its neighbors stay off to one side of the view, so does the triangle between
// them. Then the ring can go straight from one neighbor to the other.
fn shortened(ring: [Point], travel: Travel, view: Bounds) -> List<Point> {
  require ring.size >= 2
  claim every glance: Glance {
    if glance.is_within(travel, view) { glance.passed(result) % 2 == glance.passed(ring) % 2 }
  } by {
    // Both rings are closed by the same side, since the first and last corners are kept.
    a_ring_is_a_closed_path(glance, ring, ring.size)
    a_ring_is_a_closed_path(glance, result, result.size)
  }

  var kept: List<Point> = [ring[0], ring[1]]
  var before = travel.bounds_of_corner(ring[0]), last = travel.bounds_of_corner(ring[1])
  for index in 2..ring.size {
    invariant kept.size >= 2 and kept[0] == ring[0] and kept[kept.size - 1] == ring[index - 1]
    invariant every glance: Glance {
      if glance.is_within(travel, view) {
        before.has(glance.spot(kept[kept.size - 2]))
          and last.has(glance.spot(kept[kept.size - 1]))
          and glance.path_passed(kept) % 2 == glance.path_passed(ring[..index]) % 2
      }
    }

    spec earlier = kept
    next = travel.bounds_of_corner(ring[index])
    triangle = before.joined(last).joined(next)
    if triangle.overlaps(view) { before = last } else { _ = kept.pop() }
    kept.push(ring[index])
    last = next
    prove every glance: Glance {
      if glance.is_within(travel, view) {
        glance.path_passed(kept) % 2 == glance.path_passed(ring[..index + 1]) % 2
      }
    } by {
      a_path_goes_on(glance, earlier, ring[index])
      if not triangle.overlaps(view) {
        a_corner_can_be_cut(glance, earlier, ring[index], triangle, view)
      }
    }
  }

  kept
}
