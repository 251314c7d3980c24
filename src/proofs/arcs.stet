// Why a turned point stays in the patch that its arc gives.
part of arcs

proof fn a_product_is_in_range(ratios: Ratios, ratio: F64, low: Milli, length: Milli, high: Milli) {
  require ratios.has(ratio), low <= length <= high
  claim ratios.times(low, high).has(F64(length) * ratio)
  claim -4e9 <= ratios.times(low, high).low and ratios.times(low, high).high <= 4e9

  prove F64(low) <= F64(length) <= F64(high)
  prove ratios.scaled(F64(low)).has(F64(low) * ratio)
  prove ratios.scaled(F64(high)).has(F64(high) * ratio)

  if ratio >= 0.0 {
    prove F64(low) * ratio <= F64(length) * ratio <= F64(high) * ratio
  } else {
    prove F64(high) * ratio <= F64(length) * ratio <= F64(low) * ratio
  }
}

proof fn a_sum_is_in_range(firsts: Range, a: F64, seconds: Range, b: F64, length: F64) {
  require -4e9 <= firsts.low <= a <= firsts.high <= 4e9,
    -4e9 <= seconds.low <= b <= seconds.high <= 4e9
  require is_close(length, a + b)
  claim has_room(
    firsts.low + seconds.low - rounding_room,
    length,
    firsts.high + seconds.high + rounding_room,
  )
}

proof fn a_difference_is_in_range(firsts: Range, a: F64, seconds: Range, b: F64, length: F64) {
  require -4e9 <= firsts.low <= a <= firsts.high <= 4e9,
    -4e9 <= seconds.low <= b <= seconds.high <= 4e9
  require is_close(length, a - b)
  claim has_room(
    firsts.low - seconds.high - rounding_room,
    length,
    firsts.high - seconds.low + rounding_room,
  )
}

proof fn a_turned_point_is_in_its_patch(arc: Arc, turn: Turn, patch: Patch, point: Point) {
  require arc.has(turn), patch.has(point)

  spec turned = arc.apply(patch, turn.reach)

  claim turn.rounds_within(turn.x_of(point), turned.low.x, turned.high.x)
  claim turn.rounds_within(turn.y_of(point), turned.low.y, turned.high.y)

  ((cos, sin), low, high) = (turn.whole_ratios(), patch.low, patch.high)
  quarters_can_turn_the_ratios(turn, point)
  a_product_is_in_range(arc.cos, cos, low.x, point.x, high.x)
  a_product_is_in_range(arc.cos, cos, low.y, point.y, high.y)
  a_product_is_in_range(arc.sin, sin, low.x, point.x, high.x)
  a_product_is_in_range(arc.sin, sin, low.y, point.y, high.y)
  (x_cos, y_cos) = (arc.cos.times(low.x, high.x), arc.cos.times(low.y, high.y))
  (x_sin, y_sin) = (arc.sin.times(low.x, high.x), arc.sin.times(low.y, high.y))
  (x, y) = (F64(point.x), F64(point.y))
  a_difference_is_in_range(x_cos, x * cos, y_sin, y * sin, turn.x_of(point))
  a_sum_is_in_range(x_sin, x * sin, y_cos, y * cos, turn.y_of(point))
  there_is_room_for_rounding(
    turn,
    x_cos.low - y_sin.high - rounding_room,
    turn.x_of(point),
    x_cos.high - y_sin.low + rounding_room,
  )
  there_is_room_for_rounding(
    turn,
    x_sin.low + y_cos.low - rounding_room,
    turn.y_of(point),
    x_sin.high + y_cos.high + rounding_room,
  )
}

pub proof fn corners_stay_in_their_patch(
  arc: Arc,
  move: Move,
  patch: Patch,
  point: Point,
  tick: Tick,
) {
  require arc.has(move.first),
    arc.has(move.last else move.first),
    patch.has(point),
    move.step.has(tick)

  spec (turned, spot) = (arc.apply(patch, move.first.reach), move.spot(point, tick))

  claim turned.low.x * fine_per_milli
    <= spot.x - move.x.value(tick)
    <= turned.high.x * fine_per_milli
  claim turned.low.y * fine_per_milli
    <= spot.y - move.y.value(tick)
    <= turned.high.y * fine_per_milli

  a_turned_point_is_in_its_patch(arc, move.first, patch, point)
  a_turned_point_is_in_its_patch(arc, move.last else move.first, patch, point)
}

proof fn a_turn_is_within_its_notches(angle: Angle, reach: Reach, first: Notch, last: Notch) {
  require first <= notch_of(angle) <= last
  claim sines(first, last).has(Turn(angle, reach).sin)
  claim cosines(first, last).has(Turn(angle, reach).cos)
}

spec fn is_on_the_way(first: Int, angle: Int, last: Int) -> Bool {
  opaque
  if first / quarter_turn == last / quarter_turn { return first <= angle <= last }
  first <= angle <= first - first % quarter_turn + quarter_turn - 1
    or last - last % quarter_turn <= angle <= last
}

proof fn an_angle_wraps_at_most_once(least: Int, angle: Int, most: Int) {
  require least <= angle <= most, most - least < quarter_turn
  claim is_on_the_way(
    least.floor_mod(full_turn),
    angle.floor_mod(full_turn),
    most.floor_mod(full_turn),
  )
}
