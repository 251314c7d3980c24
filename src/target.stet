// A part that's seen in a frame, and that a detection may be paired with.
import ./boxes { Reading, Rect }
import ./part { PartNumber, Symmetry }
import ./truth { Coordinate, Heading, PartTruth, Seen }

pub data Target {
  number: PartNumber,
  is_due: Bool,
  box: Rect,
  position: [Coordinate; 2] = [0, 0],
  angle: Heading = 0,
  symmetry: Symmetry = 1,
}

// Returns none for a part that isn't seen.
pub fn Target.of(part: PartTruth) -> Target? {
  seen = try part.seen
  [left, top, right, bottom] = seen.box
  Target {
    number: part.number,
    is_due: is_due(seen),
    box: Rect {
      left: Reading(left),
      top: Reading(top),
      right: Reading(right),
      bottom: Reading(bottom),
    },
    position: part.position,
    angle: part.angle,
    symmetry: part.symmetry,
  }
}

// Whether it isn't fair to miss the part.
fn is_due(seen: Seen) -> Bool {
  not seen.at_border and 2 * (seen.pixels - seen.unlit) >= seen.pixels + seen.covered
}

test "a part is due if at least half of it is both lit and uncovered" {
  seen = Seen {
    pixels: 9,
    box: [1, 1, 4, 4],
    center: [2, 2],
    covered: 3,
    unlit: 3,
    at_border: false,
  }

  expect is_due(seen)
  expect not is_due(Seen { ..seen, covered: 4 })
    and not is_due(Seen { ..seen, unlit: 4, covered: 2 })
  expect not is_due(Seen { ..seen, covered: 0, unlit: 0, at_border: true })
}
