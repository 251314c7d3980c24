import ./boxes { Rect }
import ./part { Symmetry }
import ./truth { Heading }

fn square(left: Reading) -> Rect { Rect { left, top: 0, right: left + 1, bottom: 1 } }

test "each outcome, and a part that isn't due and has no detection" {
  targets = [
    Target { number: 2, is_due: true, box: square(0) },
    Target { number: 3, is_due: false, box: square(1) },
    Target { number: 5, is_due: false, box: square(2) },
    Target { number: 8, is_due: true, box: square(3), position: [3, 0.5], angle: 10 },
  ]

  detections = [
    Detection { line: 1, frame: 7, box: square(9), position: [1, 1], angle: 1 },
    Detection { line: 4, frame: 7, box: square(3), position: [2, 0.75], angle: 7 },
    Detection { line: 6, frame: 7, box: square(2), position: [1, 1], angle: 1 },
  ]

  expect judge(7, Contest { targets, detections, least: 0.5 }).map(verdict => json.encode(verdict))
    == [
      `{"frame":7,"result":"missed","part":2,"line":null,"offset":null,"turn":null}`,
      `{"frame":7,"result":"excused","part":5,"line":6,"offset":null,"turn":null}`,
      `{"frame":7,"result":"found","part":8,"line":4,"offset":[-1.000,0.250],"turn":3.000}`,
      `{"frame":7,"result":"false","part":null,"line":1,"offset":null,"turn":null}`,
    ]
}

fn turn(told: Reading, angle: Heading, symmetry: Symmetry) -> Thousandths {
  least_turn(told, Target { number: 1, is_due: true, box: square(0), angle, symmetry })
}

expect turn(359, 0, 1) == 1 and turn(-180, 0, 1) == 180 and turn(-92.5, 90, 4) == 2.5
expect turn(10_000_000, 0, 1) == 80 and turn(-10_000_000, 359.999, 360) == 0.001

// A seventh of a turn is 51.428571... degrees, and a 128th is 2.8125.
expect turn(51.429, 0, 7) == 0 and turn(308.571, 0, 7) == 0 and turn(51.428, 0, 7) == 0.001
expect turn(2.812, 0, 128) == 0.001 and turn(2.813, 0, 128) == 0.001

test "a turn is to the nearest angle at which the part looks the same" (
  told: Reading,
  angle: Heading,
  symmetry: Symmetry,
) {
  apart = F64((told - angle).units.floor_mod(360_000))
  turns = List.filled_by(symmetry + 1, step => (apart - F64(360_000 * step) / F64(symmetry)).abs())
  expect F64(turn(told, angle, symmetry).units) == turns.sorted_by(each => each)[0].round()
}
