// Why a cropped outline has the same samples inside it.
part of cropping

// A look at one sample, in one tick of a move.
pub spec data Glance { move: Move, tick: Tick, sample: Spot }

pub spec fn Glance.is_within(self, travel: Travel, view: Bounds) -> Bool {
  travel.has(@move, @tick) and view.has(@sample)
}

spec fn Glance.spot(self, point: Point) -> Spot { @move.spot(point, @tick) }

pub spec fn Glance.is_inside(self, rings: [List<Point>]) -> Bool {
  is_inside(rings.map(ring => ring.map(point => @move.spot(point, @tick))), @sample)
}

spec fn Glance.passed(self, ring: [Point]) -> Int {
  sides_passed(ring.map(point => @move.spot(point, @tick)), @sample, ring.size)
}

spec fn Glance.side_passed(self, from: Point, to: Point) -> Int {
  Int(is_past(@sample, @spot(from), @spot(to)))
}

// The same, without the side that would close the ring.
spec fn Glance.path_passed(self, path: [Point]) -> Int {
  claim result >= 0

  if path.size < 2 { return 0 }
  @path_passed(path[..path.size - 1]) + @side_passed(path[path.size - 2], path[path.size - 1])
}

proof fn a_ring_is_a_closed_path(glance: Glance, ring: [Point], count: Int) {
  require 0 < count <= ring.size
  decreases count

  claim sides_passed(ring.map(point => glance.move.spot(point, glance.tick)), glance.sample, count)
    == glance.path_passed(ring[..count]) + glance.side_passed(ring[ring.size - 1], ring[0])

  if count > 1 { a_ring_is_a_closed_path(glance, ring, count - 1) }
}

proof fn a_path_goes_on(glance: Glance, path: [Point], next: Point) {
  require path.size > 0
  claim glance.path_passed(path + [next])
    == glance.path_passed(path) + glance.side_passed(path[path.size - 1], next)
}

proof fn a_triangle_is_clear(sample: Spot, a: Spot, b: Spot, c: Spot, bounds: Bounds) {
  require bounds.has(a), bounds.has(b), bounds.has(c), not bounds.has(sample)
  claim (is_past(sample, a, b) != is_past(sample, b, c)) == is_past(sample, a, c)
}

proof fn a_corner_can_be_cut(
  glance: Glance,
  path: [Point],
  next: Point,
  triangle: Bounds,
  view: Bounds,
) {
  require path.size >= 2, view.has(glance.sample), not triangle.overlaps(view)

  spec (before, last) = (path[path.size - 2], path[path.size - 1])

  require triangle.has(glance.spot(before)),
    triangle.has(glance.spot(last)),
    triangle.has(glance.spot(next))

  claim glance.path_passed(path[..path.size - 1] + [next]) % 2
    == glance.path_passed(path + [next]) % 2

  a_triangle_is_clear(
    glance.sample,
    glance.spot(before),
    glance.spot(last),
    glance.spot(next),
    triangle,
  )
}

proof fn a_ring_is_added(glance: Glance, rings: [List<Point>], ring: List<Point>) {
  claim glance.is_inside(rings + [ring])
    == (glance.is_inside(rings) != (glance.passed(ring) % 2 == 1))
  claim glance.passed(ring) >= 0
}

proof fn nothing_out_of_bounds_is_seen(
  glance: Glance,
  rings: [List<Point>],
  bounds: Bounds,
  view: Bounds,
) {
  require view.has(glance.sample), not bounds.overlaps(view)
  require every ring in rings {
    every point in ring { bounds.has(glance.spot(point)) }
  }

  claim not glance.is_inside(rings)

  nothing_is_inside_that_is_clear(
    rings.map(ring => ring.map(point => glance.move.spot(point, glance.tick))),
    glance.sample,
  )
}
