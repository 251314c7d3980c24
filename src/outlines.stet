// What it means for a sample to be inside a part. Only claims use this.
import ./crossing { Spot }

pub spec fn is_past(sample: Spot, from: Spot, to: Spot) -> Bool {
  sample.is_behind(from, to) or sample.is_behind(to, from)
}

// Of the sides that end at the ring's first `count` corners, how many the sample is behind.
pub spec fn sides_passed(ring: [Spot], sample: Spot, count: Int) -> Int {
  if not 0 < count <= ring.size { return 0 }
  from = ring[if count == 1 { ring.size - 1 } else { count - 2 }]
  sides_passed(ring, sample, count - 1) + Int(is_past(sample, from, ring[count - 1]))
}

pub spec fn is_inside(rings: [List<Spot>], sample: Spot) -> Bool {
  rings.sum(ring => sides_passed(ring, sample, ring.size)) % 2 == 1
}

// Whether the sample is off to one side of all the corners.
pub spec fn is_clear_of(rings: [List<Spot>], sample: Spot) -> Bool {
  (every ring in rings {
    every corner in ring { sample.x < corner.x }
  })
    or (every ring in rings {
      every corner in ring { sample.x > corner.x }
    })
    or (every ring in rings {
      every corner in ring { sample.y < corner.y }
    })
    or (every ring in rings {
      every corner in ring { sample.y > corner.y }
    })
}

// Right of a ring, a sample is behind each side that crosses its line, and a ring crosses back as
// often as it crosses over.
proof fn a_ring_is_closed(ring: [Spot], sample: Spot, count: Int) {
  require 0 < count <= ring.size, every corner in ring { sample.x > corner.x }
  decreases count

  claim (sides_passed(ring, sample, count) % 2 == 1)
    == ((ring[ring.size - 1].y <= sample.y) != (ring[count - 1].y <= sample.y))

  if count > 1 { a_ring_is_closed(ring, sample, count - 1) }
}

proof fn no_side_is_passed(ring: [Spot], sample: Spot, count: Int) {
  require 0 <= count <= ring.size
  require (every corner in ring { sample.x < corner.x })
    or (every corner in ring { sample.y < corner.y })
    or (every corner in ring { sample.y > corner.y })
  decreases count

  claim sides_passed(ring, sample, count) == 0

  if count > 0 { no_side_is_passed(ring, sample, count - 1) }
}

pub proof fn nothing_is_inside_that_is_clear(rings: [List<Spot>], sample: Spot) {
  require is_clear_of(rings, sample)
  decreases rings.size

  claim not is_inside(rings, sample)

  if rings.last() is some(ring) {
    nothing_is_inside_that_is_clear(rings[..rings.size - 1], sample)
    if ring.size > 0 and every corner in ring { sample.x > corner.x } {
      a_ring_is_closed(ring, sample, ring.size)
    } else {
      no_side_is_passed(ring, sample, ring.size)
    }
  }
}
