// Why a corner stays within reach, and on its side of a window.
part of moves

// A point that's above or below a window is so in every tick.
proof fn heights_are_true(move: Move, point: Point, window: Window, span: Span, band: Extent) {
  require move.step.start <= span.start, span.end <= move.step.end
  require move.is_window(window, span, band)

  claim every tick in span.start..span.end {
    match move.height(point, window) {
      :above => move.spot(point, tick).y < band.low
      :near => true
      :below => move.spot(point, tick).y > band.high
    }
  }

  (first, last) = (move.first, move.last else move.first)
  if move.height(point, window) == :above {
    a_short_length_stays_short(first, first.y_of(point), window.top)
    a_short_length_stays_short(last, last.y_of(point), window.top)
  }

  if move.height(point, window) == :below {
    a_long_length_stays_long(first, first.y_of(point), window.bottom)
    a_long_length_stays_long(last, last.y_of(point), window.bottom)
  }
}

spec fn Move.is_window(self, window: Window, span: Span, band: Extent) -> Bool {
  every tick in span.start..span.end {
    (window.top <= -@first.reach or @y.value(tick) + window.top * fine_per_milli <= band.low)
      and (window.bottom >= @first.reach
        or @y.value(tick) + (window.bottom + 1) * fine_per_milli > band.high)
  }
}

pub proof fn corners_stay_in_reach(move: Move, point: Point, tick: Tick) {
  require move.step.has(tick)

  spec reach = move.first.reach * fine_per_milli

  claim -reach <= move.spot(point, tick).x - move.x.value(tick) <= reach
  claim -reach <= move.spot(point, tick).y - move.y.value(tick) <= reach
}
