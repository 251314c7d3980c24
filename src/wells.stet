// The light that a row's pixels have collected.
import ./crossing { Column }
import ./runs { Runs }
import ./sensor { Samples }

// Each entry is how much more a pixel has than the one to its left, so a stretch of equal samples
// costs the same however long it is.
pub type Wells { pub readonly width: Size, pub readonly samples: Samples, rises: List<i128> }
  claim @rises.size == @width + 1

pub spec fn Wells.light(self, pixel: Int) -> Int {
  @rises[..(pixel + 1).clamp(0, @rises.size)].sum()
}

pub fn Wells.new(width: Size, samples: Samples) -> Wells {
  claim result.width == width and result.samples == samples
  claim every pixel in 0..width { result.light(pixel) == 0 }

  Wells { width, samples, rises: List.filled(width + 1, i128(0)) }
}

// How many of a pixel's samples on one line are at a column or right of it.
pub spec fn samples_from(column: Int, pixel: Int, samples: Int) -> Int {
  max(min((pixel + 1) * samples - column, samples), 0)
}

// Adds light to each sample of a line, from a column to the end.
pub fn Wells.add_from(edit self, column: Column, light: i128) {
  claim @width == old @width and @samples == old @samples
  claim every other in 0..@width {
    @light(other) == (old self).light(other) + light * samples_from(column, other, @samples)
  }

  (pixel, skipped) = (column / @samples, column % @samples)
  @rises[pixel] += light * (@samples - skipped)
  @rises[pixel + 1] += light * skipped
}

// `per_gray` is what a pixel has to collect for each gray level.
pub fn Wells.grays(self, per_gray: Int) -> Runs {
  require per_gray > 0
  claim result.width() == @width
  claim every pixel in 0..@width { is_rounded(result.at(pixel), @light(pixel), per_gray) }

  var grays = Runs(), light = i128(0), gray = u8(0)
  for pixel, rise in @rises[..@width] {
    invariant grays.width() <= pixel
      and light == @light(pixel - 1)
      and is_rounded(gray, light, per_gray)
    invariant every other: Size {
      if other < grays.width() {
        is_rounded(grays.at(other), @light(other), per_gray)
      } else {
        grays.at(other) == 0
      }
    }

    invariant every other in grays.width()..pixel { @light(other) == light }

    if rise == 0 { continue }
    grays.grow_to(pixel, gray)
    light += rise
    gray = to_gray(light, per_gray)
  }

  grays.grow_to(@width, gray)
  grays
}

// Whether it's the nearest gray level, up to 255.
pub spec fn is_rounded(gray: Int, light: Int, per_gray: Int) -> Bool {
  0 <= gray <= 255
    and (gray == 0 or (2 * gray - 1) * per_gray <= 2 * light)
    and (gray == 255 or 2 * light < (2 * gray + 1) * per_gray)
}

// This is the only place where light is rounded. A pixel that gets too much is white, as on a
// sensor.
pub fn to_gray(light: i128, per_gray: Int) -> u8 {
  require light >= 0, per_gray > 0
  claim is_rounded(result, light, per_gray)

  u8(min((light + per_gray / 2) / per_gray, 255))
}
