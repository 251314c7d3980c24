// A slow and obvious camera, which looks at one point in one tick at a time. The tests compare the
// real one with it, so it shares the scene's types and none of the code.
import math { tau }
import ./lamp { Lamp }
import ./part { Part, PerSecond, Pixels }
import ./scene { Scene }

const billion = 1_000_000_000

// In millionths.
pub fn level_at(lamp: Lamp, tick: Int) -> Int {
  var level = lamp.steady.units
  if lamp.flicker is some(flicker) {
    period = flicker.period_us.units
    step = (tick - flicker.peak_us.units).floor_mod(period) * 1024 / period
    height = (1.0 + (tau * (F64(step) + 0.5) / 1024.0).cos()) / 2.0
    level += (F64(flicker.level.units) * height).round().to_int() else panic("it's finite")
  }

  for flash in lamp.flashes {
    var since = tick - flash.start_us.units
    if since > 0 and flash.every_us is some(period) { since %= period.units }
    if 0 <= since < flash.duration_us.units { level += flash.level.units }
  }

  level
}

// In 10^-12 pixel and 10^-12 degree.
pub data Place { x: i128, y: i128, angle: i128 }

// Adds up how far the part has gone at each of its rates.
pub fn place_at(part: Part, tick: Int) -> Place {
  var x = i128(part.position[0].units) * billion, y = i128(part.position[1].units) * billion
  var angle = i128(part.angle.units) * billion
  var velocity = part.velocity, spin = part.spin, now = 0
  for change in part.changes.filter(each => each.time_us.units <= tick) {
    x += i128(velocity[0].units) * (change.time_us.units - now)
    y += i128(velocity[1].units) * (change.time_us.units - now)
    angle += i128(spin.units) * (change.time_us.units - now)
    velocity = change.velocity else velocity
    spin = change.spin else spin
    now = change.time_us.units
  }

  Place {
    x: x + i128(velocity[0].units) * (tick - now),
    y: y + i128(velocity[1].units) * (tick - now),
    angle: (angle + i128(spin.units) * (tick - now)).floor_mod(360_000 * billion),
  }
}

// In thousandths of a pixel. Each whole quarter turn is exact.
fn turned(point: [Pixels; 2], angle: i128) -> [F64; 2] {
  var x = F64(point[0].units), y = F64(point[1].units), left = angle.floor_mod(360_000 * billion)
  while left >= 90_000 * billion {
    (x, y) = (-y, x)
    left -= 90_000 * billion
  }

  radians = F64(Int(left)) / 360e12 * tau
  [x * radians.cos() - y * radians.sin(), x * radians.sin() + y * radians.cos()]
}

fn whole(length: F64) -> i128 { i128(length.to_int() else panic("it's finite")) }

// A part as it lies during one tick, with its corners in 10^-12 pixel from its origin.
data Shape { number: Int, shade: Int, place: Place, rings: List<List<(i128, i128)>> }

fn shape_with(part: Part, place: Place, corner: fn([Pixels; 2]) -> (i128, i128)) -> Shape {
  rings = ([part.outline] + part.holes).map(ring => ring.map(point => corner(point)))
  Shape { number: part.number, shade: part.shade, place, rings }
}

fn shape_at(part: Part, place: Place) -> Shape {
  shape_with(part, place, point => {
    [x, y] = turned(point, place.angle)
    (whole(x.round()) * billion, whole(y.round()) * billion)
  })
}

// Casts a ray to the right, where the real camera looks left, and counts the edges that it crosses.
fn Shape.covers(self, sample_x: Int, sample_y: Int) -> Bool {
  (x, y) = (sample_x - @place.x, sample_y - @place.y)
  var is_inside = false
  for ring in @rings {
    for index, (ax, ay) in ring {
      (bx, by) = ring[(index + 1) % ring.size]
      if (ay > y) == (by > y) or x >= max(ax, bx) { continue }
      if x < min(ax, bx) or ((y - ay) * (bx - ax) - (x - ax) * (by - ay)) * (by - ay).sign() > 0 {
        is_inside = not is_inside
      }
    }
  }

  is_inside
}

// Where a part's origin would have been at time 0 if it had always moved as it does in this tick,
// and its rates.
pub data Pivot { x: i128, y: i128, velocity: [PerSecond; 2], spin: Int }

pub fn pivot_at(part: Part, tick: Int) -> Pivot {
  var velocity = part.velocity, spin = part.spin
  for change in part.changes.filter(each => each.time_us.units <= tick) {
    velocity = change.velocity else velocity
    spin = change.spin else spin
  }

  place = place_at(part, tick)
  Pivot {
    x: place.x - i128(velocity[0].units) * tick,
    y: place.y - i128(velocity[1].units) * tick,
    velocity,
    spin: spin.units,
  }
}

// The reach of the largest part that's ever on a pivot.
fn reach_on(parts: [Part], pivot: Pivot) -> Int {
  var reach = 0
  for part in parts {
    times = [0] + part.changes.map(change => change.time_us.units)
    if not times.any(time => time < 100_000 * billion and pivot_at(part, time) == pivot) {
      continue
    }

    for ring in [part.outline] + part.holes {
      for [x, y] in ring {
        reach = max(reach, (x.units * x.units + y.units * y.units).isqrt() + 1)
      }
    }
  }

  reach
}

// In a picture, a spinning part turns in steps, which are counted from the start of the exposure.
// In each, a corner goes straight between the places that the present spin gives it at the two
// ends.
fn stepped_shape_at(parts: [Part], part: Part, tick: Int, opens: Int, closes: Int) -> Shape {
  (place, pivot) = (place_at(part, tick), pivot_at(part, tick))
  if pivot.spin == 0 { return shape_at(part, place) }

  root = max(reach_on(parts, pivot), 4000).isqrt() + 1
  longest = Int(320_000 * billion / (i128(root) * pivot.spin.abs())).clamp(1, 4_000_000)
  first = tick - (tick - opens) % longest
  size = min(longest, closes - first)
  if size == 1 { return shape_at(part, place) }

  shape_with(part, place, point => {
    [from, to] = [first, first + size].map(
      end => turned(point, place.angle + i128(pivot.spin) * (end - tick))
    ) else panic("two")
    along = [0, 1].map(axis => {
      (start, end) = (whole(from[axis] * 1e9), whole(to[axis] * 1e9))
      start + (end - start) / size * (tick - first)
    })

    (along[0], along[1])
  })
}

// Exposes some rows all at once, by adding up a still picture for each tick.
pub fn expose_at_once(scene: Scene, rows: [Int], start: Int) -> List<List<u8>> {
  (width, samples) = (scene.sensor.width, scene.sensor.samples)
  ticks = scene.sensor.exposure_us.units
  var totals = rows.map(_ => List.filled(width, i128(0)))
  for tick in start..start + ticks {
    level = level_at(scene.lamp, tick)
    shapes =
      scene.parts.map(part => stepped_shape_at(scene.parts, part, tick, start, start + ticks))
    for index, row in rows {
      for down in row * samples..(row + 1) * samples {
        for across in 0..width * samples {
          x = (2 * across + 1) * 500 * billion / samples
          y = (2 * down + 1) * 500 * billion / samples
          shade = shapes.last_where(shape => shape.covers(x, y))?.shade else Int(scene.background)
          totals[index][across / samples] += i128(level) * shade
        }
      }
    }
  }

  full = i128(ticks * 1_000_000 * samples * samples)
  totals.map(row => row.map(total => u8(min((2 * total + full) / (2 * full), 255))))
}

pub fn row_start(scene: Scene, frame: Int, row: Int) -> Int {
  sensor = scene.sensor
  fastest = max(sensor.exposure_us, sensor.row_delay_us * sensor.height)
  (
    sensor.start_us + (sensor.frame_period_us else fastest) * frame + sensor.row_delay_us * row
  ).units
}

pub fn picture(scene: Scene, frame: Int) -> List<List<u8>> {
  List.filled_by(scene.sensor.height, row => {
    expose_at_once(scene, [row], row_start(scene, frame, row))[0]
  })
}

pub fn labels(scene: Scene, frame: Int) -> List<List<u16>> {
  List.filled_by(scene.sensor.height, row => row_labels(scene, frame, row))
}

pub fn row_labels(scene: Scene, frame: Int, row: Int) -> List<u16> {
  labels_at(scene, row, row_start(scene, frame, row) + scene.sensor.exposure_us.units / 2)
}

pub fn labels_at(scene: Scene, row: Int, tick: Int) -> List<u16> {
  shapes = scene.parts.map(part => shape_at(part, place_at(part, tick)))
  List.filled_by(scene.sensor.width, column => {
    (x, y) = ((2 * column + 1) * 500 * billion, (2 * row + 1) * 500 * billion)
    u16(shapes.last_where(shape => shape.covers(x, y))?.number else 0)
  })
}

pub fn row_light(scene: Scene, frame: Int, row: Int) -> Int {
  opens = row_start(scene, frame, row)
  List.filled_by(scene.sensor.exposure_us.units, at => level_at(scene.lamp, opens + at)).sum()
}

// The middle of a firing that every row is open for the whole of, and gets more than half of its
// light from. It tries each firing since time 0.
pub fn flash_time(scene: Scene, frame: Int) -> Int? {
  exposure = scene.sensor.exposure_us.units
  rows = List.filled_by(scene.sensor.height, row => {
    (row_start(scene, frame, row), row_light(scene, frame, row))
  })

  for flash in scene.lamp.flashes {
    (duration, period) = (flash.duration_us.units, flash.every_us?.units else (1 << 60))
    for start in flash.start_us.units..rows[0].0 + exposure by period {
      if rows.all(((opens, light)) => {
        opens <= start
          and start + duration <= opens + exposure
          and 2 * flash.level.units * duration > light
      }) {
        return start + duration / 2
      }
    }
  }

  none
}
