import ./lamp { Flash, Lamp, Level }
import ./model
import ./part { Part, Pixels }
import ./scene { Scene }
import ./scenes { rectangle, small_scene, strobed_scene }
import ./sensor { Sensor }

fn truth_of(scene: Scene, frame: FrameNumber) -> Truth {
  camera = Camera(scene)
  Truth(camera, frame, camera.shoot(frame))
}

test "a part that's hidden or out of sight has a position, but isn't seen" {
  scene = Scene {
    sensor: Sensor { width: 4, height: 4, exposure_us: 1000, row_delay_us: 0 },
    parts: [
      rectangle(1, 9, 1, 1, 2, 2),
      Part { ..rectangle(2, 9, 0, 0, 3, 2), symmetry: 2 },
      Part { ..rectangle(3, 9, 0, 0, 1, 1), position: [-50, 0], velocity: [-10, 0], spin: -0.5 },
    ],
  }

  expect truth_of(scene, 0).parts == [
    PartTruth { number: 1, position: [0, 0], angle: 0, seen: none, symmetry: 1 },
    PartTruth {
      number: 2,
      position: [0, 0],
      angle: 0,
      seen: Seen {
        pixels: 6,
        box: [0, 0, 3, 2],
        center: [1.5, 1],
        covered: 0,
        unlit: 0,
        at_border: true,
      },
      symmetry: 2,
    },
    PartTruth { number: 3, position: [-50.005, 0], angle: 0, seen: none, symmetry: 1 },
  ]
}

test "the truth has the model's poses, and describes the model's map" (seed: u32, is_second: Bool) {
  (scene, frame) = (small_scene(seed), Int(is_second))
  truth = truth_of(scene, frame)
  (opens, exposure) = (model.row_start(scene, frame, 0), scene.sensor.exposure_us.units)
  closes = model.row_start(scene, frame, scene.sensor.height - 1) + exposure
  expect truth.time_us.units == (opens + closes) / 2
  expect truth.top_row_time_us.units == opens + exposure / 2
  expect_described(scene, truth.parts, truth.time_us.units, model.labels(scene, frame))
}

test "a flash has the model's poses, and describes the model's map of that time" (
  seed: u32,
  is_second: Bool,
) {
  (scene, frame) = (strobed_scene(seed), Int(is_second))
  truth = truth_of(scene, frame)
  expect truth.flash?.time_us.units == model.flash_time(scene, frame)
  flash = truth.flash else return
  tick = flash.time_us.units
  labels = List.filled_by(scene.sensor.height, y => model.labels_at(scene, y, tick))
  expect_described(scene, flash.parts, tick, labels)

  wall = model.picture(Scene { ..scene, background: 255, parts: [] }, frame)
  for layer, told in flash.parts {
    seen = told.seen else continue
    var unlit = 0, bare = 0
    for y, row in labels {
      if wall[y][0] == 0 { unlit += row.count(label => label == told.number) }
      bare += model.labels_at(Scene { ..scene, parts: scene.parts[..layer + 1] }, y, tick)
        .count(label => label == told.number)
    }

    expect seen.unlit == unlit and seen.covered == bare - seen.pixels
  }
}

fn expect_described(scene: Scene, parts: [PartTruth], tick: Tick, labels: [List<u16>]) {
  expect parts.size == scene.parts.size
  for index, part in scene.parts {
    told = parts[index]
    place = model.place_at(part, tick)
    expect told.number == part.number
    expect is_nearest(told.position[0], place.x) and is_nearest(told.position[1], place.y)
    expect is_nearest(told.angle, place.angle) or is_nearest(told.angle + 360, place.angle)

    var xs = List<Int>(), ys = List<Int>()
    for y, row in labels {
      for x, label in row {
        if label == part.number {
          xs.push(x)
          ys.push(y)
        }
      }
    }

    expect (told.seen is none) == xs.is_empty()
    seen = told.seen else continue
    xs.sort()
    expect seen.pixels == xs.size
    expect seen.box == [xs[0], ys[0], xs[xs.size - 1] + 1, ys[ys.size - 1] + 1]
    expect seen.at_border
      == (xs.has(0) or ys.has(0) or xs.has(labels[0].size - 1) or ys.has(labels.size - 1))
    for axis, sum in [xs.sum(), ys.sum()] {
      expect is_nearest(seen.center[axis] - 0.5, sum * 1000 * fine_per_milli / xs.size)
    }
  }
}

fn seen_in(scene: Scene) -> List<Seen> { truth_of(scene, 0).parts.filter_map(told => told.seen) }

test "a part is at the border if it has a pixel in the first or last row or column" {
  (x, y) = (each(0..5), each(0..4))
  sensor = Sensor { width: 5, height: 4, exposure_us: 1000, row_delay_us: 0 }

  // It's in the picture a pixel beyond its label on every side, and that doesn't count.
  part = Part { ..rectangle(1, 9, -0.4, -0.4, 1.4, 1.4), position: [Pixels(x), Pixels(y)] }
  expect seen_in(Scene { sensor, parts: [part] })[0].at_border == (x is 0 | 4 or y is 0 | 3)
}

test "a row is unlit until white would round up to 1, whatever the part's shade" {
  // The flash is in the middle row. A level of 1 for 1 ns in 510 gives white just half a gray.
  level = Level.units(each(999_999, 1_000_000))
  scene = Scene {
    sensor: Sensor { width: 2, height: 3, exposure_us: 0.51, row_delay_us: 1, samples: each(1, 8) },
    lamp: Lamp { flashes: [Flash { level, start_us: 1.2, duration_us: 0.001 }] },
    parts: [rectangle(1, each(0, 255), 0, 0, 2, 3)],
  }

  expect seen_in(scene)[0].unlit == if level == 1 { 4 } else { 6 }
}

test "a pixel is covered once however many parts are above it, and only if it's in view" {
  scene = Scene {
    sensor: Sensor { width: 6, height: 1, exposure_us: 1000, row_delay_us: 0 },
    parts: [
      rectangle(9, 9, -5, 0, 5, 1),
      rectangle(2, 9, -5, 0, 4, 1),
      rectangle(5, 9, -5, 0, 3, 1),
    ],
  }

  expect seen_in(scene).map(seen => (seen.pixels, seen.covered)) == [(1, 4), (1, 3), (3, 0)]
}

test "covered pixels are those that the model's map gains with no parts above" (seed: u32) {
  scene = small_scene(seed)
  (labels, camera) = (model.labels(scene, 1), Camera(scene))
  images = camera.shoot(1)
  for layer, told in Truth(camera, 1, images).parts {
    bare = model.labels(Scene { ..scene, parts: scene.parts[..layer + 1] }, 1)
    gains = List.filled_by(images.map.size, y => {
      bare[y].count(label => label == told.number) - labels[y].count(label => label == told.number)
    })

    expect gains == images.map.map(row => row.covered.sum(each => if each.layer == layer {
      Int(each.pixels)
    } else {
      0
    }))

    if told.seen is some(seen) { expect seen.covered == gains.sum() }
  }
}

// A small scene whose rows get about as much light as it takes to show white, or else none.
fn dim_scene(seed: u32) -> Scene {
  var scene = small_scene(seed)
  scene.lamp.steady = if seed % 3 == 0 { 0 } else { scene.lamp.steady.div(500, :down) }
  if edit scene.lamp.flicker is some(flicker) { flicker.level = flicker.level.div(200, :down) }
  scene
}

test "unlit pixels are those in rows where the model sees a white wall as black" (seed: u32) {
  scene = dim_scene(seed)
  wall = model.picture(Scene { ..scene, background: 255, parts: [] }, 0)
  (labels, camera) = (model.labels(scene, 0), Camera(scene))
  images = camera.shoot(0)
  for y, row in images.picture {
    expect row.is_unlit == (wall[y][0] == 0)
    if row.is_unlit { expect row.grays.list.all(run => run.value == 0) }
  }

  for told in Truth(camera, 0, images).parts {
    seen = told.seen else continue
    var unlit = 0
    for y, row in labels {
      if wall[y][0] == 0 { unlit += row.count(label => label == told.number) }
    }

    expect seen.unlit == unlit
  }
}

fn is_nearest(told: Thousandths, fine: i128) -> Bool {
  (i128(told.units) * fine_per_milli - fine).abs() <= fine_per_milli / 2
}

test "a truth reads back as it was written" (seed: u32) {
  truth = truth_of(each(dim_scene(seed), strobed_scene(seed)), 1)
  expect Truth.parse(json.encode(truth), 1) == truth
}

test "a part that has gone as far as any can still has a truth that reads back" {
  far = Part {
    ..rectangle(1, 9, 0, 0, 1, 1),
    position: [1_000_000, -1_000_000],
    velocity: [1_000_000_000, -1_000_000_000],
  }

  sensor = Sensor {
    width: 1,
    height: 1,
    exposure_us: 0.001,
    row_delay_us: 0,
    start_us: 99_999_999_999.999,
  }

  truth = Truth.parse(json.encode(truth_of(Scene { sensor, parts: [far] }, 0)), 0)
  expect truth.parts[0].position == [100_000_000_999_999, -100_000_000_999_999]
}

const saved = `{"frame":4,"time_us":5,"top_row_time_us":5,"row_delay_us":0,"parts":[`
  + `{"number":7,"position":[-50,0],"angle":0,"seen":null,"symmetry":1},`
  + `{"number":2,"position":[1,2],"angle":359.999,"seen":{"pixels":6,"box":[1,2,4,4],`
  + `"center":[2.5,3],"covered":3,"unlit":6,"at_border":false},"symmetry":360}]}`

table Damage    | right: Str           | wrong: Str              | path: Str {
  cut_short     | `]}`                 | `]`                     | ""
  other_frame   | `"frame":4`          | `"frame":5`             | "frame"
  no_seen       | `"seen":null,`       | ""                      | "parts[0].seen"
  no_symmetry   | `,"symmetry":1`      | ""                      | "parts[0].symmetry"
  no_covered    | `"covered":3,`       | ""                      | "parts[1].seen.covered"
  no_unlit      | `"unlit":6,`         | ""                      | "parts[1].seen.unlit"
  no_at_border  | `,"at_border":false` | ""                      | "parts[1].seen.at_border"
  same_number   | `"number":2`         | `"number":7`            | "parts[1].number"
  zero_symmetry | `360}`               | `0}`                    | "parts[1].symmetry"
  whole_turn    | `359.999`            | `360`                   | "parts[1].angle"
  too_far       | `[1,2],`             | `[1,9000000000000000],` | "parts[1].position[1]"
  inside_out    | `[1,2,4,4]`          | `[4,4,1,2]`             | "parts[1].seen"
  huge_box      | `[1,2,4,4]`          | `[1,2,4,16385]`         | "parts[1].seen.box[3]"
  crowded       | `"pixels":6`         | `"pixels":7`            | "parts[1].seen"
  too_dark      | `"unlit":6`          | `"unlit":7`             | "parts[1].seen"
  negative      | `"covered":3`        | `"covered":-1`          | "parts[1].seen.covered"
}

test "a truth that's damaged, or is older than the new fields, is refused" {
  damage = each(Damage.all)
  expect Truth.parse(saved, 4).parts.size == 2
  _ = Truth.parse(saved.replace(damage.right, damage.wrong), 4) catch e {
    expect e.path == damage.path
    return
  }

  panic("it was accepted")
}

test "a flash is refused for the same damage as the truth's own parts" {
  damage = each(Damage.all.filter(each => each.path.starts_with("parts")))
  (start, some(parts)) = saved.cut_text(`"parts":`) else panic("it has parts")
  before = start + `"parts":[],"flash":{"time_us":4,"parts":`
  expect Truth.parse(before + parts + "}", 4).flash?.parts.size == 2
  _ = Truth.parse(before + parts.replace(damage.right, damage.wrong) + "}", 4) catch e {
    expect e.path == "flash.{damage.path}"
    return
  }

  panic("it was accepted")
}

test "so is a flash that's null, or lacks a field" {
  flash = each("null", `{"time_us":4}`, `{"parts":[]}`)
  expect Truth.parse(
    saved.replace(`"parts":`, `"flash":` + flash + `,"parts":`),
    4,
  ) fails json.Error { .. }
}
