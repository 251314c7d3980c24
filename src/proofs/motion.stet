// Why the stages add up a part's rates.
part of motion

// From `start` on, the stage has the part's place, and the rates that these changes leave.
spec fn Stage.takes_over(self, part: Part, changes: [Change]) -> Bool {
  every axis: Axis {
    @ramp(axis).value(@span.start) == part.place_at(axis, @span.start)
      and every tick in @span.start..last_tick {
        @ramp(axis).rate == part.rate_after(changes, axis, tick)
      }
  }
}

proof fn later_changes_make_no_difference(
  part: Part,
  count: Int,
  more: Int,
  axis: Axis,
  tick: Int,
) {
  require 0 <= count <= more <= part.changes.size
  require every index in count..more { tick < part.changes[index].time_us.units }
  decreases more

  claim part.rate_after(part.changes[..more], axis, tick)
    == part.rate_after(part.changes[..count], axis, tick)

  if count < more {
    later_changes_make_no_difference(part, count, more - 1, axis, tick)
  }
}

proof fn a_stage_holds_until_the_next_change(stage: Stage, part: Part, count: Int, end: Tick) {
  require 0 <= count <= part.changes.size, stage.takes_over(part, part.changes[..count])
  require stage.span.start <= end
  require every index in count..part.changes.size { end <= part.changes[index].time_us.units }

  claim Stage { ..stage, span: Span { start: stage.span.start, end } }.follows(part)
  claim every axis: Axis { stage.ramp(axis).value(end) == part.place_at(axis, end) }

  prove every axis: Axis {
    every tick in stage.span.start..end { part.rate_at(axis, tick) == stage.ramp(axis).rate }
  } by {
    later_changes_make_no_difference(part, count, part.changes.size, axis, tick)
  }

  prove every axis: Axis {
    every tick in stage.span.start..=end {
      stage.ramp(axis).value(tick) == part.place_at(axis, tick)
    }
  }
}
