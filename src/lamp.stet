// The lamp is the sum of a steady glow, a flicker and any number of flashes. Light is a level, in
// millionths, added up over ticks. Each source has a closed form for the light that it has given
// before a tick, so a long span costs no more than a short one.
part lamp/flashes, lamp/flicker, lamp/meter
part proofs/flashes, proofs/flicker, proofs/meter

import json { Json }
import math { tau }
import ./ticks { Interval, Span, Tick, Time, last_tick }

// At a level of 1, a surface is pictured in its own shade.
pub type Level = Decimal(6) where 0 <= it <= 1_000_000

pub const full_level = 1_000_000

// A cosine wave that swings between nothing and its level.
pub data Flicker { level: Level, period_us: Interval, peak_us: Time = 0 }

// With every_us it repeats for ever, as a strobe or a dimmed LED does.
pub data Flash { level: Level, start_us: Time, duration_us: Interval, every_us: Interval? = none }
  where lasts_at_most(duration_us, every_us), "duration_us can't be longer than every_us"

pub data Lamp { steady: Level = 0, flicker: Flicker? = none, flashes: List<Flash> = [] }

pub Lamp is Json

fn lasts_at_most(duration: Interval, period: Interval?) -> Bool {
  duration <= (period else duration)
}
