// A camera that turns parts smoothly, in floats, and knows nothing of the program's steps. It skips
// ahead for as long as no edge can reach a sample, so it can follow a real camera's exposure.
import math { tau }
import ./lamp { Lamp }
import ./model
import ./part { Part }
import ./scene { Scene }

// README.md lets an edge be 0.004 pixel from its true place. Nearer than this, a sample may be on
// either side.
const doubt = 0.0045

// What a part is to a sample, from one tick until `end`.
data View { may_cover: Bool, must_cover: Bool, end: Int }

fn view(part: Part, sample_x: Int, sample_y: Int, tick: Int) -> View {
  place = model.place_at(part, tick)
  (right, down) = (F64(sample_x - place.x) / 1e12, F64(sample_y - place.y) / 1e12)
  radians = F64(place.angle) / 360e12 * tau
  x = right * radians.cos() + down * radians.sin()
  y = down * radians.cos() - right * radians.sin()

  var is_inside = false, nearest = F64.infinity(), reach = 0.0
  for ring in [part.outline] + part.holes {
    for index, from in ring {
      to = ring[(index + 1) % ring.size]
      (ax, ay) = (F64(from[0].units) / 1e3, F64(from[1].units) / 1e3)
      (run, rise) = (F64(to[0].units) / 1e3 - ax, F64(to[1].units) / 1e3 - ay)
      if (ay > y) != (F64(to[1].units) / 1e3 > y) and x < ax + run * (y - ay) / rise {
        is_inside = not is_inside
      }

      along = (((x - ax) * run + (y - ay) * rise) / (run * run + rise * rise + 1e-18)).clamp(0, 1)
      nearest = min(nearest, (x - ax - along * run).hypot(y - ay - along * rise))
      reach = max(reach, ax.hypot(ay))
    }
  }

  // In pixels a tick. No point of the part is faster, until its motion changes.
  pivot = model.pivot_at(part, tick)
  speed = F64(pivot.velocity[0].units).hypot(F64(pivot.velocity[1].units)) / 1e12
    + reach * F64(pivot.spin.abs()) / 360e12 * tau
  is_sure = nearest > 1.25 * doubt
  room = if is_sure { nearest - doubt } else { doubt / 2.0 }
  var end = tick + (room / speed).to_int_clamped(1, 1_000_000_000)
  for change in part.changes {
    if change.time_us.units > tick { end = min(end, change.time_us.units) }
  }

  View { may_cover: is_inside or not is_sure, must_cover: is_inside and is_sure, end }
}

// The lamp has this level from this tick on, and has given this much light before it.
data Reading { tick: Int, level: Int, before: Int }

fn readings(lamp: Lamp, opens: Int, closes: Int) -> List<Reading> {
  var ticks: List<Int> = [opens]
  if lamp.flicker is some(flicker) {
    (period, peak) = (flicker.period_us.units, flicker.peak_us.units)
    for step in ((opens - peak) * 1024).floor_div(period)..=((closes - peak) * 1024).floor_div(
      period
    ) {
      ticks.push(peak + (step * period).ceil_div(1024))
    }
  }

  for flash in lamp.flashes {
    period = flash.every_us?.units else (1 << 60)
    first = flash.start_us.units + max(opens - flash.start_us.units, 0) / period * period
    for start in first..closes by period { ticks.extend([start, start + flash.duration_us.units]) }
  }

  var found = List<Reading>()
  for tick in ticks.filter(each => opens <= each < closes).sorted() {
    before = if found.is_empty() { 0 } else { light_before(found, tick) }
    found.push(Reading { tick, level: model.level_at(lamp, tick), before })
  }

  found
}

fn light_before(lamp: [Reading], tick: Int) -> Int {
  last = lamp[lamp.partition_point(reading => reading.tick <= tick) - 1]
  last.before + last.level * (tick - last.tick)
}

// The gray levels that a pixel may have, with both ends.
pub data Grays { least: Int, most: Int }

pub fn grays(scene: Scene, frame: Int, row: Int, columns: [Int]) -> List<Grays> {
  opens = model.row_start(scene, frame, row)
  (ticks, samples) = (scene.sensor.exposure_us.units, scene.sensor.samples)
  lamp = readings(scene.lamp, opens, opens + ticks)
  full = i128(ticks * 1_000_000 * samples * samples)
  columns.map(column => {
    var least = i128(0), most = i128(0)
    for down in row * samples..(row + 1) * samples {
      for across in column * samples..(column + 1) * samples {
        x = (2 * across + 1) * 500_000_000_000 / samples
        y = (2 * down + 1) * 500_000_000_000 / samples
        var tick = opens, views = scene.parts.map(part => view(part, x, y, opens))
        while tick < opens + ticks {
          var shades: List<Int> = [scene.background], end = opens + ticks
          for index, part in scene.parts {
            if views[index].end <= tick { views[index] = view(part, x, y, tick) }
            if views[index].must_cover { shades.clear() }
            if views[index].may_cover { shades.push(part.shade) }
            end = min(end, views[index].end)
          }

          shades.sort()
          light = i128(light_before(lamp, end) - light_before(lamp, tick))
          least += light * shades[0]
          most += light * shades[shades.size - 1]
          tick = end
        }
      }
    }

    Grays {
      least: Int(min((2 * least + full) / (2 * full), 255)),
      most: Int(min((2 * most + full) / (2 * full), 255)),
    }
  })
}
