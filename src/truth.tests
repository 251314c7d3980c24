import ./model
import ./part { Part }
import ./scene { Scene }
import ./scenes { rectangle, small_scene }
import ./sensor { Sensor }

fn truth_of(scene: Scene, frame: FrameNumber) -> Truth {
  camera = Camera(scene)
  Truth(camera, frame, camera.shoot(frame))
}

test "a part that's hidden or out of sight has a position, but isn't seen" {
  scene = Scene {
    sensor: Sensor { width: 4, height: 4, exposure_us: 1000, row_delay_us: 0 },
    parts: [
      rectangle(1, 9, 1, 1, 2, 2),
      Part { ..rectangle(2, 9, 0, 0, 3, 2), symmetry: 2 },
      Part { ..rectangle(3, 9, 0, 0, 1, 1), position: [-50, 0], velocity: [-10, 0], spin: -0.5 },
    ],
  }

  expect truth_of(scene, 0).parts == [
    PartTruth { number: 1, position: [0, 0], angle: 0, seen: none, symmetry: 1 },
    PartTruth {
      number: 2,
      position: [0, 0],
      angle: 0,
      seen: Seen { pixels: 6, box: [0, 0, 3, 2], center: [1.5, 1] },
      symmetry: 2,
    },
    PartTruth { number: 3, position: [-50.005, 0], angle: 0, seen: none, symmetry: 1 },
  ]
}

test "the truth has the model's poses, and describes the model's map" (seed: u32, is_second: Bool) {
  (scene, frame) = (small_scene(seed), Int(is_second))
  truth = truth_of(scene, frame)
  (opens, exposure) = (model.row_start(scene, frame, 0), scene.sensor.exposure_us.units)
  closes = model.row_start(scene, frame, scene.sensor.height - 1) + exposure
  expect truth.time_us.units == (opens + closes) / 2
  expect truth.top_row_time_us.units == opens + exposure / 2
  expect truth.parts.size == scene.parts.size

  labels = model.labels(scene, frame)
  for index, part in scene.parts {
    told = truth.parts[index]
    place = model.place_at(part, truth.time_us.units)
    expect told.number == part.number
    expect is_nearest(told.position[0], place.x) and is_nearest(told.position[1], place.y)
    expect is_nearest(told.angle, place.angle) or is_nearest(told.angle + 360, place.angle)

    var xs = List<Int>(), ys = List<Int>()
    for y, row in labels {
      for x, label in row {
        if label == part.number {
          xs.push(x)
          ys.push(y)
        }
      }
    }

    expect (told.seen is none) == xs.is_empty()
    seen = told.seen else continue
    xs.sort()
    expect seen.pixels == xs.size
    expect seen.box == [xs[0], ys[0], xs[xs.size - 1] + 1, ys[ys.size - 1] + 1]
    for axis, sum in [xs.sum(), ys.sum()] {
      expect is_nearest(seen.center[axis] - 0.5, sum * 1000 * fine_per_milli / xs.size)
    }
  }
}

fn is_nearest(told: Thousandths, fine: i128) -> Bool {
  (i128(told.units) * fine_per_milli - fine).abs() <= fine_per_milli / 2
}
