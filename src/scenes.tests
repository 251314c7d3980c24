// Scenes for the tests to share.
import random
import ./lamp { Flash, Flicker, Lamp, Level }
import ./part { Change, Degrees, Part, PartNumber, PerSecond, Pixels, Ring }
import ./scene { Scene }
import ./sensor { Sensor }
import ./ticks { Micros }

pub fn rectangle(
  number: PartNumber,
  shade: u8,
  left: Pixels,
  top: Pixels,
  right: Pixels,
  bottom: Pixels,
) -> Part {
  Part { number, shade, outline: [[left, top], [right, top], [right, bottom], [left, bottom]] }
}

// Makes scenes that are small enough for the model, in which everything happens within a few dozen
// ticks. Half of them use round numbers, so that edges and corners fall exactly on samples.
type Dice { rng: random.Rng, is_round: Bool, start: Int }

fn Dice.between(edit self, low: Int, high: Int) -> Int { low + @rng.below(high - low + 1) }

fn Dice.is_one_in(edit self, count: Int) -> Bool { @between(1, count) == 1 }

fn Dice.ticks(edit self, low: Int, high: Int) -> Micros { Micros.units(@between(low, high)) }

fn Dice.level(edit self) -> Level { Level.units(@between(0, 900_000)) }

fn Dice.length(edit self, low: Int, high: Int) -> Pixels {
  Pixels.units(
    if @is_round { 250 * @between(4 * low, 4 * high) } else { @between(1000 * low, 1000 * high) }
  )
}

fn Dice.ring(edit self) -> Ring {
  var points = List<[Pixels; 2]>()
  for _ in 0..@between(3, 6) { points.push([@length(-4, 4), @length(-4, 4)]) }
  points
}

// Up to a quarter of a pixel a tick.
fn Dice.speed(edit self) -> PerSecond {
  if @is_one_in(3) { return 0 }
  PerSecond.units(
    if @is_round {
      62_500_000_000 * @between(-4, 4)
    } else {
      @between(-250_000_000_000, 250_000_000_000)
    }
  )
}

// Up to a degree a tick.
fn Dice.spin(edit self) -> PerSecond? {
  if @is_one_in(3) { return none }
  if @is_round or @is_one_in(4) { return 0 }
  PerSecond.units(@between(-1_000_000_000_000, 1_000_000_000_000))
}

// The part waits until about when the camera starts, so that it's still in sight.
fn Dice.part(edit self, number: PartNumber) -> Part {
  var changes = List<Change>(), tick = @start
  for _ in 0..@between(0, 3) {
    changes.push(Change {
      time_us: Micros.units(tick),
      velocity: [@speed(), @speed()],
      spin: @spin(),
    })

    tick += @between(1, 20)
  }

  Part {
    number,
    shade: u8(@between(0, 255)),
    outline: @ring(),
    holes: if @is_one_in(3) { [@ring()] } else { [] },
    position: [@length(0, 7), @length(0, 5)],
    angle: Degrees.units(
      if @is_round { 90_000 * @between(-4, 4) } else { @between(-360_000, 360_000) }
    ),
    changes,
  }
}

fn Dice.lamp(edit self) -> Lamp {
  var lamp = Lamp { steady: @level() }
  if @is_one_in(2) {
    lamp.flicker = Flicker { level: @level(), period_us: @ticks(1, 60), peak_us: @ticks(0, 60) }
  }

  for _ in 0..@between(0, 2) {
    duration_us = @ticks(1, 9)
    every_us: Micros? = if @is_one_in(2) { duration_us + @ticks(0, 20) } else { none }
    lamp.flashes.push(Flash {
      level: @level() * 4,
      start_us: @ticks(@start, @start + 40),
      duration_us,
      every_us,
    })
  }

  lamp
}

pub fn small_scene(seed: u32) -> Scene {
  var dice = Dice { rng: random.new(seed), is_round: seed % 2 == 0, start: 0 }
  if dice.is_one_in(3) { dice.start = 99_999_999_999_000 }
  sensor = Sensor {
    width: dice.between(1, 7),
    height: dice.between(1, 5),
    exposure_us: dice.ticks(1, 20),
    row_delay_us: dice.ticks(0, 5),
    start_us: Micros.units(dice.start),
    frames: 2,
    frame_period_us: if dice.is_one_in(2) { dice.ticks(1, 20) } else { none },
    samples: [1, 1, 1, 1, 2, 2, 2, 4, 8][dice.between(0, 8)],
  }

  var parts = List<Part>()
  for index in 0..dice.between(0, 4) { parts.push(dice.part(65_535 - 300 * index)) }
  Scene { sensor, lamp: dice.lamp(), background: u8(dice.between(0, 255)), parts }
}

// A small scene with room for parts to clear the border, and with flashes that often only just
// strobe a frame, or only just fail to. Some are too dim to light a row.
pub fn strobed_scene(seed: u32) -> Scene {
  var scene = small_scene(seed)
  var dice = Dice { rng: random.new(seed), is_round: true, start: scene.sensor.start_us.units }
  (delay, shared) = (dice.between(0, 2), dice.between(1, 12))
  (exposure, period) = (11 * delay + shared, dice.between(10, 30))
  scene.sensor = Sensor {
    ..scene.sensor,
    width: 14,
    height: 12,
    exposure_us: Micros.units(exposure),
    row_delay_us: Micros.units(delay),
    frame_period_us: Micros.units(period),
    samples: 1,
  }

  for edit part in scene.parts { part.position = [part.position[0] + 3, part.position[1] + 3] }

  unit = [100, 100_000][dice.between(0, 1)]
  scene.lamp = Lamp { steady: Level.units(unit * dice.between(0, 1)) }
  if dice.is_one_in(4) {
    scene.lamp.flicker = Flicker { level: Level.units(unit), period_us: dice.ticks(1, 60) }
  }

  for _ in 0..dice.between(1, 3) {
    duration = dice.between(1, min(shared + 1, 4))
    start = max(11 * delay + dice.between(-1, shared - duration + 1), 0)
    every = [period, period, duration + dice.between(0, 20)][dice.between(0, 2)]
    scene.lamp.flashes.push(Flash {
      level: Level.units(unit * exposure * dice.between(0, 4)),
      start_us: Micros.units(dice.start + start),
      duration_us: Micros.units(duration),
      every_us: if dice.is_one_in(3) { none } else { Micros.units(every) },
    })
  }

  scene
}

// A number whose size is as likely to be of any order between the two.
fn Dice.scale(edit self, low: Int, high: Int) -> Int {
  (F64(low) * (F64(high) / F64(low)).pow(@rng.float())).to_int_clamped(low, high)
}

fn Dice.signed(edit self, low: Int, high: Int) -> Int {
  if @is_one_in(2) { @scale(low, high) } else { -@scale(low, high) }
}

// A wire, a blade or a bar, or else any outline, up to 600 pixels across.
fn Dice.real_ring(edit self) -> Ring {
  size = @scale(10, 300)
  if @is_one_in(2) {
    return rectangle(
      1,
      0,
      @length(-size, 0),
      0,
      Pixels(size),
      Pixels.units(@scale(20, 20_000)),
    ).outline
  }

  var points = List<[Pixels; 2]>()
  for _ in 0..@between(3, 7) { points.push([@length(-size, size), @length(-size, size)]) }
  points
}

// From 10 to 20,000 pixels a second.
fn Dice.real_speed(edit self) -> PerSecond {
  if @is_one_in(4) { 0 } else { PerSecond.units(@signed(10_000, 20_000_000)) }
}

// From 1 to 3,000 turns a minute.
fn Dice.real_spin(edit self) -> PerSecond {
  if @is_one_in(3) { 0 } else { PerSecond.units(@signed(6000, 18_000_000)) }
}

// It has spun since time 0, starts to slide with the frame, and may change its motion during it.
fn Dice.real_part(edit self, number: PartNumber, sensor: Sensor, frame_ticks: Int) -> Part {
  var changes: List<Change> = [
    Change { time_us: Micros.units(@start), velocity: [@real_speed(), @real_speed()] },
  ]
  if @is_one_in(2) {
    changes.push(Change {
      time_us: @ticks(@start + 1, @start + frame_ticks),
      velocity: [@real_speed(), 0],
      spin: @real_spin(),
    })
  }

  Part {
    number,
    shade: u8(@between(0, 255)),
    outline: @real_ring(),
    holes: if @is_one_in(3) { [@real_ring()] } else { [] },
    position: [@length(0, sensor.width), @length(0, sensor.height)],
    angle: Degrees.units(@between(-360_000, 360_000)),
    spin: @real_spin(),
    changes,
  }
}

// Mains flicker, a dimmed LED that has been on since time 0, and a flash during the frame.
fn Dice.real_lamp(edit self, frame_ticks: Int) -> Lamp {
  var lamp = Lamp { steady: @level() }
  if @is_one_in(2) {
    period_us: Micros = if @is_one_in(2) { 10_000 } else { 8333.333 }
    lamp.flicker = Flicker { level: @level(), period_us, peak_us: @ticks(0, 10_000_000) }
  }

  if @is_one_in(2) {
    every_us = @ticks(200_000, 5_000_000)
    duration_us = @ticks(1000, every_us.units)
    lamp.flashes.push(Flash { level: @level(), start_us: @ticks(0, 999), duration_us, every_us })
  }

  if @is_one_in(2) {
    start_us = @ticks(@start, @start + frame_ticks)
    lamp.flashes.push(Flash { level: @level() * 4, start_us, duration_us: @ticks(1000, 5_000_000) })
  }

  lamp
}

// Makes a scene with a real camera's sizes and times. Its parts are in view in the last frame,
// which may be the millionth, and may be 27 hours in.
pub fn real_scene(seed: u32) -> Scene {
  var dice = Dice { rng: random.new(seed), is_round: false, start: 0 }
  (width, height) = [(640, 480), (1280, 720), (1920, 1080), (4056, 3040)][dice.between(0, 3)]
  period = [16_666_667, 33_333_333][dice.between(0, 1)]
  sensor = Sensor {
    width,
    height,
    exposure_us: Micros.units(dice.scale(20_000, period)),
    row_delay_us: if dice.is_one_in(5) { 0 } else { dice.ticks(1000, period / height) },
    start_us: if dice.is_one_in(3) { 0 } else { dice.ticks(0, 66_000_000_000_000) },
    frames: [1, 2, 1000, 1_000_000][dice.between(0, 3)],
    frame_period_us: Micros.units(period),
    samples: [1, 1, 1, 2, 2, 4][dice.between(0, 5)],
  }

  dice.start = sensor.start_us.units + (sensor.frames - 1) * period
  frame_ticks = (height - 1) * sensor.row_delay_us.units + sensor.exposure_us.units
  var parts = List<Part>()
  for index in 0..dice.between(1, 4) { parts.push(dice.real_part(9 - index, sensor, frame_ticks)) }
  Scene { sensor, lamp: dice.real_lamp(frame_ticks), background: u8(dice.between(0, 255)), parts }
}
