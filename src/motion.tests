import json
import ./model

const triangle = Part { number: 1, shade: 255, outline: [[0, 0], [1, 0], [0, 1]] }
const second = 1_000_000_000

test "a conveyor that stops and then backs up" {
  motion = Motion(Part {
    ..triangle,
    position: [10, 20],
    velocity: [100, 0],
    changes: [
      Change { time_us: 1_000_000, velocity: [0, 0] },
      Change { time_us: 2_000_000, velocity: [-50, 1] },
    ],
  })

  expect motion.pose(second / 2).x == 60 * fine_per_pixel
  expect motion.pose(3 * second / 2).x == 110 * fine_per_pixel
  expect motion.pose(3 * second)
    == Pose { x: 60 * fine_per_pixel, y: 21 * fine_per_pixel, angle: 0 }
  expect motion.stages_during(Span { start: second, end: 2 * second }).size == 1
  expect motion.stages_during(Span { start: second - 1, end: 2 * second + 1 }).size == 3
}

test "the fastest part can turn back at the last moment" {
  motion = Motion(Part {
    ..triangle,
    position: [1_000_000, 0],
    velocity: [1_000_000_000, 0],
    changes: [Change { time_us: 99_999_999_999.998, velocity: [-1_000_000_000, 0] }],
  })

  expect motion.pose(last_tick - 1).x == i128(1_000_000 + last_tick - 3) * fine_per_pixel
}

test "changes that are out of order, or at the same time, are refused" {
  changes = "[\{\"time_us\": 2}, \{\"time_us\": {each(1, 2)}}]"
  text =
    `{"number": 1, "shade": 9, "outline": [[0, 0], [1, 0], [0, 1]], "changes": ` + changes + "}"
  expect json.decode<Part>(text) fails json.Error { path: "changes", .. }
}

test "a pose is the sum of the moves before it" (part: Part, tick: Tick) {
  for at in [tick] + part.changes.map(change => change.time_us.units) {
    if at == last_tick { continue }
    pose = Motion(part).pose(at)
    expect model.Place { x: pose.x, y: pose.y, angle: pose.angle } == model.place_at(part, at)
  }
}
