import random
import ./boxes { Reading, Rect }

fn bar(left: Reading, right: Reading) -> Rect { Rect { left, top: 0, right, bottom: 1 } }

// Returns the index of each part's detection, or -1.
fn partners(parts: [(Bool, Rect)], boxes: [Rect], least: Threshold = 0.5) -> List<Int> {
  targets = List.filled_by(parts.size, at => {
    Target { number: at + 1, is_due: parts[at].0, box: parts[at].1 }
  })

  detections =
    List.filled_by(boxes.size, at => Detection { line: at + 1, frame: 0, box: boxes[at] })
  Pairing(Contest { targets, detections, least }).detection_of.map(at => Int(at else -1))
}

test "an overlap of just the threshold is enough" {
  expect partners([(true, bar(0, 4))], [bar(0, 2)]) == [0]
  expect partners([(true, bar(0, 4))], [bar(0, 1.999), bar(-4.001, 4), bar(2, 2)]) == [-1]
  expect partners([(true, bar(0, 4))], [bar(-3996.001, 4), bar(-3996, 4)], 0.001) == [1]
  expect partners([(true, bar(0, 4))], [bar(0, 4.001), bar(0, 4)], 1) == [1]
}

test "due parts come first, then greater overlap, lower number and earlier line" {
  expect partners([(false, bar(0, 4)), (true, bar(0, 8))], [bar(0, 4)]) == [-1, 0]
  expect partners([(true, bar(0, 8)), (true, bar(0, 4))], [bar(0, 4)]) == [-1, 0]
  expect partners([(true, bar(0, 8)), (true, bar(0, 2))], [bar(0, 4)]) == [0, -1]
  expect partners([(true, bar(0, 4))], [bar(0, 2), bar(0, 8)]) == [0]
}

test "the best pair is kept, even if two others could have been" {
  expect partners([(true, bar(0, 6)), (true, bar(2, 8))], [bar(2, 7), bar(4, 9)], 0.4) == [-1, 0]
}

test "the largest boxes don't overflow" {
  sensor = Rect { left: 0, top: 0, right: 16_384, bottom: 16_384 }
  whole = Rect { left: -10_000_000, top: -10_000_000, right: 10_000_000, bottom: 10_000_000 }
  wide = Rect { ..sensor, left: -6_000_000, right: 10_000_000 }
  expect partners([(true, sensor)], [whole, wide, Rect { ..wide, left: -5_999_999.999 }], 0.001)
    == [2]
}

// The rule just as it's worded, for boxes in whole pixels. Floats order such small fractions
// exactly.
fn slow_partners(parts: [(Bool, Rect)], boxes: [Rect], least: Threshold) -> List<Int> {
  var pairs = List<(Bool, F64, Int, Int)>()
  for part, (is_due, a) in parts {
    for line, b in boxes {
      (in_a, in_b) = (cells(a), cells(b))
      (shared, union) = (in_a.intersection(in_b).size, in_a.union(in_b).size)
      if shared * 1000 >= union * least.units {
        pairs.push((not is_due, -F64(shared) / F64(union), part, line))
      }
    }
  }

  var kept = List.filled(parts.size, -1)
  for (_, _, part, line) in pairs.sorted_by(pair => pair) {
    if kept[part] < 0 and not kept.has(line) { kept[part] = line }
  }

  kept
}

fn cells(box: Rect) -> Set<(Int, Int)> {
  var all = Set<(Int, Int)>()
  for x in box.left.units / 1000..box.right.units / 1000 {
    for y in box.top.units / 1000..box.bottom.units / 1000 { all.add((x, y)) }
  }

  all
}

fn any_box(edit rng: random.Rng, room: Int, shortest: Int) -> Rect {
  (left, top) = (rng.below(room), rng.below(2))
  Rect {
    left: Reading(left),
    top: Reading(top),
    right: Reading(left + shortest + rng.below(room + 2)),
    bottom: Reading(top + shortest + rng.below(3)),
  }
}

test "the pairs are those that the rule keeps, in a crowd with many ties" (seed: u32) {
  var rng = random.new(seed)
  room = 1 + rng.below(12)
  parts = List.filled_by(rng.below(10), _ => (rng.below(3) > 0, any_box(edit rng, room, 1)))
  boxes = List.filled_by(rng.below(10), _ => any_box(edit rng, room, 0))
  least = Threshold.units([1, 125, 250, 333, 500, 1000][rng.below(6)])
  expect partners(parts, boxes, least) == slow_partners(parts, boxes, least)
}
