// Why a body's moves put its corners where `Body.corner` says.
part of body

spec fn Body.sides_passed(self, count: Int, exposure: Span, sample: Spot, tick: Tick) -> Int {
  @outline(exposure, tick)[..count.clamp(0, @rings.size)]
    .sum(ring => sides_passed(ring, sample, ring.size))
}

proof fn a_step_is_the_same_throughout(
  body: Body,
  stage: Stage,
  exposure: Span,
  start: Tick,
  tick: Tick,
) {
  require exposure.has(start), start <= tick < body.step_at(stage, exposure, start).end
  claim body.step_at(stage, exposure, tick) == body.step_at(stage, exposure, start)
}

proof fn a_move_is_true(body: Body, exposure: Span, point: Point, tick: Tick) {
  require exposure.has(tick)
  claim body.corner(point, exposure, tick) == body.move_at(exposure, tick).spot(point, tick)

  stage = body.motion.stage_at(tick)
  step = body.step_at(stage, exposure, tick)
  prove stage.ramp(:x) == stage.x
    and stage.ramp(:y) == stage.y
    and stage.ramp(:angle) == stage.angle
  prove stage.span.has(tick) and stage.follows(body.motion.part)
  if stage.angle.rate == 0 or step.size() == 1 {
    prove stage.angle.value(step.start) == body.motion.part.place_at(:angle, tick)
  }
}

proof fn corners_stay_near_the_origin(body: Body, exposure: Span, point: Point, tick: Tick) {
  require exposure.has(tick)

  spec (corner, stage) = (body.corner(point, exposure, tick), body.motion.stage_at(tick))
  spec reach = body.reach * fine_per_milli

  claim -reach <= corner.x - stage.x.value(tick) <= reach
  claim -reach <= corner.y - stage.y.value(tick) <= reach

  a_move_is_true(body, exposure, point, tick)
  corners_stay_in_reach(body.move_at(exposure, tick), point, tick)
}

// A body covers nothing that's outside a box of its corners.
pub proof fn nothing_is_covered_out_of_bounds(
  body: Body,
  bounds: Bounds,
  exposure: Span,
  sample: Spot,
  tick: Tick,
) {
  require body.stays_in(bounds, exposure, tick)
  require not (bounds.x.has(sample.x) and bounds.y.has(sample.y))
  claim not body.covers(exposure, sample, tick)

  nothing_is_inside_that_is_clear(body.outline(exposure, tick), sample)
}

proof fn a_body_out_of_reach_covers_nothing(body: Body, exposure: Span, sample: Spot, tick: Tick) {
  require exposure.has(tick)

  spec depth = sample.y - body.motion.stage_at(tick).y.value(tick)

  require not -body.reach * fine_per_milli <= depth <= body.reach * fine_per_milli

  claim not body.covers(exposure, sample, tick)

  prove every ring in body.rings {
    every point in ring {
      (body.corner(point, exposure, tick).y < sample.y) == (depth > 0)
        and body.corner(point, exposure, tick).y != sample.y
    }
  } by {
    corners_stay_near_the_origin(body, exposure, point, tick)
  }

  nothing_is_inside_that_is_clear(body.outline(exposure, tick), sample)
}

proof fn a_glance_is_true(body: Body, exposure: Span, sample: Spot, tick: Tick) {
  require exposure.has(tick)

  spec move = body.move_at(exposure, tick)

  claim body.covers(exposure, sample, tick) == Glance { move, tick, sample }.is_inside(body.rings)

  prove every point: Point { body.corner(point, exposure, tick) == move.spot(point, tick) } by {
    a_move_is_true(body, exposure, point, tick)
  }

  prove body.outline(exposure, tick)
    == body.rings.map(ring => ring.map(point => move.spot(point, tick)))
}
