// Why the layers over a stretch of pixels give their label, and the ones that it covers.
part of camera

proof fn the_top_of_the_stack_is_topmost(
  camera: Camera,
  stack: Stack,
  exposure: Span,
  sample: Spot,
  tick: Tick,
) {
  require every layer: Layer {
    stack.has(layer) == camera.is_over(layer, exposure, sample, tick)
  }

  claim (stack.top() else -1) == ideal.topmost(camera.bodies, exposure, sample, tick)
}

proof fn a_stretch_is_covered_alike(
  camera: Camera,
  strip: Strip,
  layer: Layer,
  from: Int,
  to: Int,
  is_covered: Bool,
) {
  require 0 <= from <= to
  require every x in from..to {
    ideal.is_covered(camera.bodies, strip.exposure, layer, x, strip.row) == is_covered
  }

  claim ideal.pixels_covered(camera.bodies, strip.exposure, layer, to, strip.row)
    == ideal.pixels_covered(camera.bodies, strip.exposure, layer, from, strip.row)
      + if is_covered { to - from } else { 0 }
}
