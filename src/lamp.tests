import json
import ./model
import ./ticks { Micros }

fn Meter.given(self, span: Span) -> i128 { @reading(span.end) - @reading(span.start) }

fn light(lamp: Lamp, start: Tick, end: Tick) -> i128 { Meter(lamp).given(Span { start, end }) }

test "a flash gives light for just the ticks that it overlaps" {
  lamp = Lamp { flashes: [Flash { level: 2, start_us: 0.1, duration_us: 0.05 }] }
  expect light(lamp, 0, 100) == 0 and light(lamp, 150, last_tick) == 0
  expect light(lamp, 0, 101) == 2 * full_level and light(lamp, 149, 999) == 2 * full_level
  expect light(lamp, 0, last_tick) == 100 * full_level
}

test "a strobe repeats after its start, and not before it" {
  lamp = Lamp { flashes: [Flash { level: 1, start_us: 5, duration_us: 0.01, every_us: 1 }] }
  expect light(lamp, 0, 5000) == 0 and light(lamp, 5010, 6000) == 0
  expect light(lamp, 5005, 7005) == 20 * full_level
  expect light(lamp, last_tick - 1000, last_tick) == 10 * full_level
}

test "a flicker is brightest at its peak, and averages half its level" {
  lamp = Lamp { flicker: Flicker { level: 1, period_us: 10_240, peak_us: 3000 } }
  expect light(lamp, 3_000_000, 3_000_001) == 999_998
  expect light(lamp, 8_120_000, 8_120_001) == 2
  start = each(0, 1234, last_tick - 10_240_000)
  expect light(lamp, start, start + 10_240_000) == 10_240_000 * full_level / 2
}

test "a flash can't last longer than its period" {
  text = `{"level": 1, "start_us": 0, "duration_us": 2, "every_us": 1}`
  expect json.decode<Lamp>("\{\"flashes\": [{text}]}") fails json.Error { path: "flashes[0]", .. }
}

test "any lamp's light is the sum of its levels, tick by tick" (lamp: Lamp, start: Tick, size: u8) {
  span = Span { start, end: min(start + size, last_tick) }
  var expected = i128(0)
  for tick in span.start..span.end { expected += model.level_at(lamp, tick) }
  expect Meter(lamp).given(span) == expected
  expect Meter(lamp).during(span).total == expected
}

test "so is that of a lamp that changes within the span" (times: [u8; 7], level: Level) {
  micros = times.map(time => Micros.units(time))
  duration_us = micros[0] + 0.001
  lamp = Lamp {
    flicker: Flicker { level, period_us: micros[1] * 9 + 0.001, peak_us: micros[2] },
    flashes: [
      Flash { level: 3, start_us: micros[3], duration_us },
      Flash { level: 5, start_us: micros[4], duration_us, every_us: duration_us + micros[5] },
    ],
  }

  start = Int(times[6])
  whole = Meter(lamp).during(Span { start, end: start + 599 })
  var expected = i128(0)
  for end in start..start + 600 {
    span = Span { start, end }
    if end % 7 == 0 { expect Meter(lamp).during(span).total == expected }
    expect whole.total - whole.left_at(end) == expected
    expected += model.level_at(lamp, end)
  }
}

fn main_firing(lamp: Lamp, start: Tick, end: Tick) -> Span? {
  Meter(lamp).during(Span { start, end }).main_firing()?.span
}

test "a span's main firing is wholly inside it" {
  lamp = Lamp { flashes: [Flash { level: 1, start_us: 5, duration_us: 0.01, every_us: 1 }] }
  start = each(5000, 6000, last_tick - 1000)
  firing = Span { start, end: start + 10 }
  expect main_firing(lamp, start, start + 10) == firing
  expect main_firing(lamp, start - 999, start + 999) == firing
  expect main_firing(lamp, start + 1, start + 999) is none
  expect main_firing(lamp, start - 9, start + 9) is none
  expect main_firing(lamp, 3999, 4999) is none
}

test "a span's main firing gives more than half of its light" {
  flash = Flash { level: 1, start_us: 0, duration_us: 0.01 }
  firing = Span { start: 0, end: 10 }
  expect main_firing(Lamp { steady: 0.1, flashes: [flash] }, 0, 99) == firing
  expect main_firing(Lamp { steady: 0.1, flashes: [flash] }, 0, 100) is none
  expect main_firing(Lamp { flashes: [Flash { ..flash, every_us: 0.05 }] }, 0, 59) == firing
  expect main_firing(Lamp { flashes: [Flash { ..flash, every_us: 0.05 }] }, 0, 60) is none
  expect main_firing(Lamp { flashes: [flash, flash] }, 0, 99) is none
  expect main_firing(Lamp { flashes: [Flash { ..flash, level: 0 }] }, 0, 99) is none
}

test "a span's lit part runs from its first lit tick to its last" (times: [u8; 7]) {
  micros = times.map(time => Micros.units(time))
  duration_us = Micros.units(times[0] % 20 + 1)
  lamp = Lamp {
    flicker: each(none, Flicker { level: 0, period_us: 1 }),
    flashes: [
      Flash { level: 0, start_us: 0, duration_us: 1 },
      Flash { level: 3, start_us: micros[1], duration_us },
      Flash { level: 5, start_us: micros[2], duration_us, every_us: duration_us + micros[3] },
    ],
  }

  span = Span { start: times[4], end: Int(times[4]) + times[5] }
  lit = List
    .filled_by(span.size(), at => span.start + at)
    .filter(tick => model.level_at(lamp, tick) > 0)
  expect Meter(lamp).during(Span { start: 0, end: span.end + times[6] }).lit_part(span)
    == Span { start: lit.first() else span.end, end: (lit.last() else (span.end - 1)) + 1 }
}
