// What the camera has to see, one sample and one tick at a time. Only claims use this.
import ./body { Body }
import ./crossing { Spot }
import ./lamp { Meter, full_level }
import ./motion { fine_per_pixel }
import ./sensor { Samples }
import ./ticks { Span, Tick }
import ./wells { is_rounded }

// The samples are counted from the sensor's top left corner, with `samples` to a pixel each way.
pub spec fn sample_at(across: Int, down: Int, samples: Samples) -> Spot {
  half_pitch = fine_per_pixel / samples / 2
  Spot { x: (2 * across + 1) * half_pitch, y: (2 * down + 1) * half_pitch }
}

// Returns the index of the last body that covers a sample, or -1.
pub spec fn topmost(bodies: [Body], exposure: Span, sample: Spot, tick: Tick) -> Int {
  claim -1 <= result < bodies.size
  claim result < 0 or bodies[result].covers(exposure, sample, tick)
  claim every above in result + 1..bodies.size { not bodies[above].covers(exposure, sample, tick) }

  last = bodies.last() else return -1
  if last.covers(exposure, sample, tick) { return bodies.size - 1 }
  topmost(bodies[..bodies.size - 1], exposure, sample, tick)
}

// The number of the topmost part at a pixel's center, in the middle of its row's exposure.
pub spec fn label(bodies: [Body], exposure: Span, x: Int, y: Int) -> Int {
  tick = exposure.middle()
  if not exposure.has(tick) { return 0 }
  top = topmost(bodies, Span { start: tick, end: tick + 1 }, sample_at(x, y, 1), tick)
  if top < 0 { 0 } else { bodies[top].number }
}

// Whether a layer would have a pixel's label, but for one above it.
pub spec fn is_covered(bodies: [Body], exposure: Span, layer: Int, x: Int, y: Int) -> Bool {
  tick = exposure.middle()
  if not exposure.has(tick) { return false }
  (instant, center) = (Span { start: tick, end: tick + 1 }, sample_at(x, y, 1))
  0 <= layer < topmost(bodies, instant, center, tick)
    and bodies[layer].covers(instant, center, tick)
}

// Of the first `width` pixels of a row.
pub spec fn pixels_covered(bodies: [Body], exposure: Span, layer: Int, width: Int, y: Int) -> Int {
  range_list(0, width).count(x => is_covered(bodies, exposure, layer, x, y))
}

pub spec data World { bodies: List<Body>, meter: Meter, background: u8 }

pub spec fn World.shade(self, exposure: Span, sample: Spot, tick: Int) -> Int {
  if not exposure.has(tick) { return 0 }
  top = topmost(@bodies, exposure, sample, tick)
  if top < 0 { @background } else { @bodies[top].shade }
}

// In each tick of a part of an exposure, a sample gets the lamp's level times the shade on top.
pub spec fn World.sample_light(self, exposure: Span, span: Span, sample: Spot) -> Int {
  range_list(span.start, span.end)
    .sum(tick => @meter.level_at(tick) * @shade(exposure, sample, tick))
}

pub spec fn World.line_light(
  self,
  exposure: Span,
  span: Span,
  x: Int,
  down: Int,
  samples: Samples,
) -> Int {
  range_list(x * samples, (x + 1) * samples)
    .sum(across => @sample_light(exposure, span, sample_at(across, down, samples)))
}

pub spec fn World.pixel_light(
  self,
  exposure: Span,
  span: Span,
  x: Int,
  y: Int,
  samples: Samples,
) -> Int {
  range_list(y * samples, (y + 1) * samples)
    .sum(down => @line_light(exposure, span, x, down, samples))
}

// A pixel's gray is its light, averaged over its samples and the exposure, and then rounded.
pub spec fn World.has_gray(
  self,
  gray: Int,
  exposure: Span,
  x: Int,
  y: Int,
  samples: Samples,
) -> Bool {
  per_gray = exposure.size() * full_level * samples * samples
  is_rounded(gray, @pixel_light(exposure, exposure, x, y, samples), per_gray)
}

// Whether a shade of 255 would come out as 0.
pub spec fn World.is_unlit(self, exposure: Span) -> Bool {
  is_rounded(0, 255 * @meter.light(exposure.start, exposure.end), exposure.size() * full_level)
}
