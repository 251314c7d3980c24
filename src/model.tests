// A slow and obvious camera, which looks at one point in one tick at a time. The tests compare the
// real one with it, so it shares the scene's types and none of the code.
import math { tau }
import ./lamp { Lamp }

// In millionths.
pub fn level_at(lamp: Lamp, tick: Int) -> Int {
  var level = lamp.steady.units
  if lamp.flicker is some(flicker) {
    period = flicker.period_us.units
    step = (tick - flicker.peak_us.units).floor_mod(period) * 1024 / period
    height = (1.0 + (tau * (F64(step) + 0.5) / 1024.0).cos()) / 2.0
    level += (F64(flicker.level.units) * height).round().to_int() else panic("it's finite")
  }

  for flash in lamp.flashes {
    var since = tick - flash.start_us.units
    if since > 0 and flash.every_us is some(period) { since %= period.units }
    if 0 <= since < flash.duration_us.units { level += flash.level.units }
  }

  level
}
