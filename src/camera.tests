import math { tau }
import random
import ./lamp { Flash, Flicker, Lamp, Level }
import ./model
import ./part { Change, Degrees, Part, PerSecond, Pixels }
import ./scenes { real_scene, rectangle, small_scene, strobed_scene }
import ./sensor { Sensor }
import ./smooth
import ./ticks { Micros, Tick, last_tick }

fn pixels(runs: Runs) -> List<u16> {
  runs.list.flat_map(run => List.filled(run.size(), run.value))
}

fn picture(scene: Scene, frame: FrameNumber = 0) -> List<List<u8>> {
  Camera(scene).shoot(frame).picture.map(row => pixels(row.grays).map(gray => u8(gray)))
}

fn Camera.scan_alone(self, frame: FrameNumber, row: Row) -> (PictureRow, MapRow) {
  exposure = @sensor.frame_exposure(frame)
  @scan(frame, row, @in_sight(exposure), @meter.during(exposure))
}

test "a bar on a conveyor leans, and its edges blur" {
  // It moves a pixel from row to row, and another during each exposure.
  scene = Scene {
    sensor: Sensor { width: 6, height: 3, exposure_us: 1000, row_delay_us: 1000 },
    parts: [Part { ..rectangle(1, 200, 0, 0, 2, 3), velocity: [1000, 0] }],
  }

  expect picture(scene)
    == [[100, 200, 100, 0, 0, 0], [0, 100, 200, 100, 0, 0], [0, 0, 100, 200, 100, 0]]
}

test "any picture is what the model sees, tick by tick" (seed: u32, is_second: Bool) {
  scene = small_scene(seed)
  expect picture(scene, Int(is_second)) == model.picture(scene, Int(is_second))
}

test "so is one whose exposure is mostly dark" (seed: u32, is_second: Bool) {
  drawn = strobed_scene(seed)
  scene = Scene { ..drawn, lamp: Lamp { flashes: drawn.lamp.flashes } }
  expect picture(scene, Int(is_second)) == model.picture(scene, Int(is_second))
}

test "with no delay and steady light, a picture is an all-at-once exposure" (seed: u32) {
  drawn = small_scene(seed)
  sensor = Sensor { ..drawn.sensor, row_delay_us: 0 }
  scene = Scene { ..drawn, sensor, lamp: Lamp { steady: drawn.lamp.steady } }
  rows = List.filled_by(sensor.height, row => row)
  expect picture(scene) == model.expose_at_once(scene, rows, sensor.start_us.units)
}

test "a flash lights only the rows that are open, by as much as it overlaps them" {
  // Row n is open from 10n to 10n + 20, so row 1 closes as the flash starts, and row 5 opens as it
  // ends.
  scene = Scene {
    sensor: Sensor { width: 1, height: 7, exposure_us: 20, row_delay_us: 10 },
    lamp: Lamp { flashes: [Flash { level: 1, start_us: 30, duration_us: 20 }] },
    background: 200,
    parts: [],
  }

  expect picture(scene) == [[0], [0], [100], [200], [100], [0], [0]]
}

test "the brightest flash changes no row that it misses" (seed: u32, offset: u8, length: u8) {
  drawn = small_scene(seed)
  scene = Scene {
    ..drawn,
    background: 1,
    parts: drawn.parts.map(part => Part { ..part, shade: part.shade | 1 }),
  }

  (start, size) = (scene.sensor.start_us.units + offset % 40, Int(length % 8) + 1)
  var flashed = copy scene
  flashed.lamp.flashes.push(Flash {
    level: 1_000_000,
    start_us: Micros.units(start),
    duration_us: Micros.units(size),
  })

  (before, after) = (picture(scene), picture(flashed))
  for row in 0..scene.sensor.height {
    opens = (scene.sensor.start_us + scene.sensor.row_delay_us * row).units
    is_missed = start + size <= opens or start >= opens + scene.sensor.exposure_us.units
    expect after[row] == if is_missed { before[row] } else { before[row].map(_ => u8(255)) }
  }
}

test "a hair that crosses the whole sensor during an exposure leaves all its light" {
  // It covers each sample for 1 us of the 1000.
  scene = Scene {
    sensor: Sensor { width: 5, height: 2, exposure_us: 1000, row_delay_us: 1 },
    lamp: Lamp { steady: 1000 },
    parts: [Part { ..rectangle(1, 77, -1.01, 0, -1, 2), velocity: [10_000, 0] }],
  }

  expect picture(scene) == [[77, 77, 77, 77, 77], [77, 77, 77, 77, 77]]
}

test "a hair is held still for each nanosecond, and its turned corners are rounded" {
  // Geometry gives 100 for the first, which is over a sample for 1.6 ns, and 141 for the second.
  hair = rectangle(1, 100, 0, -5, 0.01, 5)
  (part, exposure_us, gray) = each(
    (Part { ..hair, position: [-1.004, 0], velocity: [6_250_000, 0] }, Micros(10), u8(63)),
    (Part { ..hair, position: [-6, 0], velocity: [6250, 0], angle: 45 }, Micros(10_000), u8(150)),
  )

  sensor = Sensor { width: 8, height: 1, exposure_us, row_delay_us: 0 }
  expect picture(Scene { sensor, lamp: Lamp { steady: 6250 }, parts: [part] })
    == [List.filled(8, gray)]
}

test "each edge of any hair is at most a nanosecond off, and 0.005 pixel more if it's turned" (
  seed: u32,
) {
  // It crosses the sensor at up to 0.02 pixel a tick, and is up to 0.1 pixel wide.
  var rng = random.new(seed)
  (width, speed) = (1 + rng.below(100), 10_000 + rng.below(20_000_000 >> rng.below(11)))
  angle = Degrees.units(if seed % 2 == 0 { 0 } else { rng.below(120_001) - 60_000 })
  hair = Part {
    ..rectangle(1, 200, 0, -5, Pixels.units(width), 5),
    position: [Pixels.units(-6000 - rng.below(1000)), 0],
    velocity: [PerSecond(speed), 0],
    angle,
  }

  // The lamp makes geometry's answer about 100.
  across = F64(speed) / 1e9 * (F64(angle.units) / 1e3).to_radians().cos()
  ticks = F64(width) / 1e3 / across
  exposure = 20_000_000_000 / speed
  steady = Level.units((F64(exposure) / ticks / 2.0 * 1e6).to_int() else panic("it's finite"))
  sensor = Sensor {
    width: 4,
    height: 1,
    exposure_us: Micros.units(exposure),
    row_delay_us: 0,
    samples: 1,
  }

  per_tick = 200.0 * F64(steady.units) / 1e6 / F64(exposure)
  doubt = 2.0 * (1.0 + if angle == 0 { 0.0 } else { 0.005 / across })
  for gray in picture(Scene { sensor, lamp: Lamp { steady }, parts: [hair] })[0] {
    expect (F64(gray) - ticks * per_tick).abs() <= 0.5 + doubt * per_tick
  }
}

test "two halves that share an edge look like the whole" (seed: u32) {
  drawn = small_scene(seed)
  moving = drawn.parts.first() else return
  whole = Part { ..moving, holes: [], outline: [[-2, -2], [2, -2], [2, 2], [-2, 2]] }
  halves: List<Part> = [
    Part { ..whole, number: 1, outline: [[-2, -2], [2, -2], [2, 2]] },
    Part { ..whole, number: 2, outline: [[-2, -2], [-2, 2], [2, 2]] },
  ]

  expect picture(Scene { ..drawn, parts: halves }) == picture(Scene { ..drawn, parts: [whole] })
}

test "a small part and a large one that spin together leave no seam" {
  sensor = Sensor { width: 40, height: 8, exposure_us: 100, row_delay_us: 10 }
  parts = [rectangle(1, 200, -300, -300, 0, 300), rectangle(2, 200, 0, -300, 500, 300)].map(
    part => Part { ..part, position: [-100, 0], angle: -88, spin: 1000 }
  )
  expect picture(Scene { sensor, parts }) == List.filled(8, List.filled(40, u8(200)))
}

test "four copies of a tile, a quarter turn apart, leave no seam" {
  // At these angles, a corner is just halfway between two thousandths of a pixel.
  sensor = Sensor { width: 640, height: 480, exposure_us: 1000, row_delay_us: 20, frames: 3 }
  parts = List.filled_by(4, quarter => Part {
    ..rectangle(quarter + 1, 200, 0, 0, 800.001, 800.001),
    position: [320.5, 240.5],
    angle: Degrees(30 + 90 * quarter),
    velocity: [37, 11],
  })

  images = Camera(Scene { sensor, parts }).shoot(each(0..3))
  for row in images.picture { expect row.grays.list.map(run => run.value) == [200] }
  for row in images.map { expect row.labels.list.all(run => run.value != 0) }
}

test "unequal pieces look like the whole, even if one has a change that changes nothing" (
  seed: u32,
  delay: u8,
) {
  drawn = small_scene(seed)
  moving = drawn.parts.first() else return
  whole = Part { ..moving, holes: [], outline: [[0, -1], [5, 0], [0, 1], [-1, 0]] }
  var small = Part { ..whole, number: 2, outline: [[0, -1], [0, 1], [-1, 0]] }
  time_us = drawn.sensor.start_us + Micros.units(delay % 20)
  if whole.changes.all(change => change.time_us != time_us) {
    small.changes = (whole.changes + [Change { time_us }]).sorted_by(change => change.time_us)
  }

  pieces: List<Part> = [Part { ..whole, number: 1, outline: [[0, -1], [5, 0], [0, 1]] }, small]
  expect picture(Scene { ..drawn, parts: pieces }) == picture(Scene { ..drawn, parts: [whole] })
}

test "parts that share an edge leave no seam in a real camera's rows" (seed: u32) {
  set_time_limit(120s)
  drawn = real_scene(seed)
  whole = Part { ..drawn.parts[0], holes: [], outline: [[0, -90], [400, 0], [0, 90], [-30, 0]] }
  pieces: List<Part> = [
    Part { ..whole, number: 1, outline: [[0, -90], [400, 0], [0, 90]] },
    Part { ..whole, number: 2, outline: [[0, -90], [0, 90], [-30, 0]] },
  ]

  frame = drawn.sensor.frames - 1
  row = min(whole.position[1].units / 1000, drawn.sensor.height - 1)
  seen = [pieces, [whole]].map(parts => {
    (pictured, mapped) = Camera(Scene { ..drawn, parts }).scan_alone(frame, row)
    (pixels(pictured.grays), pixels(mapped.labels).map(label => label > 0))
  })

  expect seen[0] == seen[1]
}

fn labels(scene: Scene, frame: FrameNumber = 0) -> List<List<u16>> {
  Camera(scene).shoot(frame).map.map(row => pixels(row.labels))
}

test "the part that's listed last is on top, and a hole shows what's under it" {
  // The scene is dark, which makes no difference to a label.
  scene = Scene {
    sensor: Sensor { width: 7, height: 1, exposure_us: 1, row_delay_us: 1 },
    lamp: Lamp {},
    parts: [
      rectangle(900, 1, 0, 0, 4, 1),
      Part { ..rectangle(5, 1, 1, 0, 6, 1), holes: [rectangle(1, 1, 3, 0.2, 5, 0.8).outline] },
    ],
  }

  expect labels(scene) == [[900, 5, 5, 900, 0, 5, 0]]
}

test "a label is taken at the middle of its own row's exposure" {
  scene = Scene {
    sensor: Sensor { width: 6, height: 3, exposure_us: 4000, row_delay_us: 1000 },
    parts: [Part { ..rectangle(7, 200, 0, 0, 1, 3), velocity: [1000, 0] }],
  }

  expect labels(scene) == [[0, 0, 7, 0, 0, 0], [0, 0, 0, 7, 0, 0], [0, 0, 0, 0, 7, 0]]
}

test "any map is what the model sees" (seed: u32, is_second: Bool) {
  scene = small_scene(seed)
  expect labels(scene, Int(is_second)) == model.labels(scene, Int(is_second))
}

test "a blade that spins a whole turn spreads its light evenly around its hub" {
  // It's a right-angled wedge, so it covers each sample for a quarter of the time.
  blade = Part { ..rectangle(1, 200, 0, 0, 9, 9), position: [3, 3], spin: each(360_000, -360_000) }
  sensor = Sensor { width: 6, height: 6, exposure_us: 1000, row_delay_us: 37 }
  expect picture(Scene { sensor, parts: [blade] }) == List.filled(6, List.filled(6, u8(50)))
}

test "a hair that spins a whole turn leaves each sample all its light, and no more" {
  // At a distance r from the hub, it covers a sample for its width over 2 pi r of the time.
  (half_width, steady) = each((Pixels(0.01), Level(1500)), (Pixels(0.001), Level(15_000)))
  hair = Part {
    ..rectangle(1, 200, 0, -half_width, 40, half_width),
    position: [-8, -3],
    spin: each(360_000, -360_000),
  }

  sensor = Sensor { width: 24, height: 6, exposure_us: 1000, row_delay_us: 37, samples: 1 }
  for y, row in picture(Scene { sensor, lamp: Lamp { steady }, parts: [hair] }) {
    for x, gray in row {
      // It can be off by half a gray level in rounding, and by one tick's light.
      exact = 200.0 * 30.0 / (tau * (F64(x) + 8.5).hypot(F64(y) + 3.5))
      expect (F64(gray) - exact).abs() <= 0.5 + 200.0 * F64(steady.units) / 1e12
    }
  }
}

test "slicing a long exposure of spinning parts changes nothing" (seed: u32) {
  // Each part spins at its own rate, so their steps differ in size, and turns back partway through.
  drawn = small_scene(seed)
  start_us = drawn.sensor.start_us
  var parts = drawn.parts.first_items(2).map(part => part)
  for index, edit part in parts {
    spin = PerSecond(1_000_000_000 / (1 + 2 * index + seed % 3))
    part.changes = [
      Change { time_us: start_us + 0.02, spin },
      Change { time_us: start_us + 0.45, spin: -spin },
    ]
  }

  sensor = Sensor {
    width: 5,
    height: 2,
    exposure_us: 0.6,
    row_delay_us: 0.007,
    start_us,
    samples: 1,
  }

  strobe = Flash { level: 8, start_us, duration_us: 0.011, every_us: Micros.units(20 + seed % 200) }
  scene = Scene { ..drawn, sensor, parts, lamp: each(drawn.lamp, Lamp { flashes: [strobe] }) }
  expect picture(scene) == model.picture(scene, 0)
  expect labels(scene) == model.labels(scene, 0)
}

test "outlines that wander in and out of view are what the model sees" (seed: u32) {
  var scene = small_scene(seed), rng = random.new(seed)
  scene.sensor.samples = 1
  for edit part in scene.parts {
    // It goes in whole pixels, so corners often lie on the sensor's border.
    var x = 0, y = 0
    for _ in 0..30 {
      (x, y) = (x + rng.below(11) - 5, y + rng.below(11) - 5)
      part.outline.push([Pixels(x), Pixels(y)])
    }

    part.holes = part.holes.map(ring => ring.map(([right, down]) => [right + Pixels(x / 2), down]))
  }

  expect picture(scene, 1) == model.picture(scene, 1)
  expect labels(scene, 1) == model.labels(scene, 1)
}

test "parts and lamps of any size are what the model sees" (
  parts: List<Part>,
  lamp: Lamp,
  start: Tick,
) {
  var numbered = List<Part>()
  for index, part in parts.first_items(4) { numbered.push(Part { ..part, number: index + 1 }) }
  start_us = Micros.units(min(start, last_tick - 4))
  sensor = Sensor {
    width: 2,
    height: 2,
    exposure_us: 0.003,
    row_delay_us: 0.001,
    start_us,
    samples: 1,
  }

  scene = Scene { sensor, lamp, background: 3, parts: numbered }
  expect picture(scene) == model.picture(scene, 0)
  expect labels(scene) == model.labels(scene, 0)
}

test "the largest part, at the highest speed, in the longest and last exposure" {
  // It takes 2 ms to pass, and under this lamp that's just enough for its own shade.
  sensor = Sensor {
    width: 2,
    height: 1,
    exposure_us: 1_000_000,
    row_delay_us: 0,
    start_us: 99_999_000_000,
    samples: 8,
  }

  part = Part {
    ..rectangle(1, 123, -1_000_000, -1_000_000, 1_000_000, 1_000_000),
    position: [1_000_000, 0],
    velocity: [1_000_000_000, 0],
    changes: [Change { time_us: 49_999_749_500, velocity: [-1_000_000_000, 0] }],
  }

  scene = Scene { sensor, lamp: Lamp { steady: 500 }, parts: [part] }
  expect picture(scene) == [[123, 123]] and labels(scene) == [[1, 1]]

  // A slow spin has the longest steps, in which a corner goes furthest.
  spun = Part {
    ..part,
    changes: part.changes + [Change { time_us: 99_999_000_000, spin: each(0.001, -0.02) }],
  }

  expect picture(Scene { ..scene, parts: [spun] }) == [[123, 123]]

  flicker = Flicker { level: 1_000_000, period_us: 100_000_000_000 }
  flash = Flash { level: 1_000_000, start_us: 0, duration_us: 100_000_000_000 }
  brightest = Lamp { steady: 1_000_000, flicker, flashes: List.filled(100, flash) }
  expect picture(Scene { ..scene, lamp: brightest, background: 255 }) == [[255, 255]]
}

// A whole frame would take too long, so it takes a row near each part. It checks all of that row's
// labels, and the grays where they change and where the model's labels do.
test "a real camera's rows are what the smooth camera sees, however late" (seed: u32) {
  set_time_limit(120s)
  scene = real_scene(seed)
  (camera, frame) = (Camera(scene), scene.sensor.frames - 1)
  var rng = random.new(seed)
  for part in scene.parts {
    row = (part.position[1].units / 1000 + rng.below(21) - 10).clamp(0, scene.sensor.height - 1)
    (pictured, mapped) = camera.scan_alone(frame, row)
    expected = model.row_labels(scene, frame, row)
    expect pixels(mapped.labels) == expected

    var borders = List<Int>(), shaded = pictured.grays.list.map(run => Int(run.start))
    for column in 1..expected.size {
      if expected[column] != expected[column - 1] { borders.push(column) }
    }

    rng.shuffle(edit borders)
    rng.shuffle(edit shaded)
    columns = borders.first_items(2) + shaded.first_items(4) + [rng.below(scene.sensor.width)]
    grays = pixels(pictured.grays)
    for index, allowed in smooth.grays(scene, frame, row, columns) {
      expect allowed.least <= grays[columns[index]] <= allowed.most
    }
  }
}
