// A slow and obvious camera, which looks at one point in one tick at a time. The tests compare the
// real one with it, so it shares the scene's types and none of the code.
import math { tau }
import ./lamp { Lamp }
import ./part { Part }

const billion = 1_000_000_000

// In millionths.
pub fn level_at(lamp: Lamp, tick: Int) -> Int {
  var level = lamp.steady.units
  if lamp.flicker is some(flicker) {
    period = flicker.period_us.units
    step = (tick - flicker.peak_us.units).floor_mod(period) * 1024 / period
    height = (1.0 + (tau * (F64(step) + 0.5) / 1024.0).cos()) / 2.0
    level += (F64(flicker.level.units) * height).round().to_int() else panic("it's finite")
  }

  for flash in lamp.flashes {
    var since = tick - flash.start_us.units
    if since > 0 and flash.every_us is some(period) { since %= period.units }
    if 0 <= since < flash.duration_us.units { level += flash.level.units }
  }

  level
}

// In 10^-12 pixel and 10^-12 degree.
pub data Place { x: i128, y: i128, angle: i128 }

// Adds up how far the part has gone at each of its rates.
pub fn place_at(part: Part, tick: Int) -> Place {
  var x = i128(part.position[0].units) * billion, y = i128(part.position[1].units) * billion
  angle = i128(part.angle.units) * billion
  var velocity = part.velocity, now = 0
  for change in part.changes.filter(each => each.time_us.units <= tick) {
    x += i128(velocity[0].units) * (change.time_us.units - now)
    y += i128(velocity[1].units) * (change.time_us.units - now)
    velocity = change.velocity else velocity
    now = change.time_us.units
  }

  Place {
    x: x + i128(velocity[0].units) * (tick - now),
    y: y + i128(velocity[1].units) * (tick - now),
    angle: angle.floor_mod(360_000 * billion),
  }
}
