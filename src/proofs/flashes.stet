// Why a flash's closed form has the light of its own ticks, and of each of its firings.
part of lamp

pub proof fn a_flash_lights_just_its_own_ticks(flash: Flash, tick: Tick) {
  require tick < last_tick

  claim flash.light_before(tick + 1) - flash.light_before(tick) == flash.level_at(tick)
}

// A flash's total never falls, so one that doesn't grow in a span is dark in each tick of it.
proof fn only_dark_flashes_are_left_out(flashes: [Flash], span: Span, tick: Tick) {
  require span.has(tick)

  claim flashes.filter(flash => flash.light_in(span) > 0).sum(flash => flash.level_at(tick))
    == flashes.sum(flash => flash.level_at(tick))
}

proof fn a_flash_never_takes_light_back(flash: Flash, start: Tick, end: Tick) {
  require start <= end
  claim flash.light_before(start) <= flash.light_before(end)
}

proof fn a_flash_gives_its_firings_light(flash: Flash, firing: Firing, span: Span) {
  require flash.has_firing(firing), firing.is_inside(span)
  claim flash.light_in(span) >= firing.light()

  prove flash.lit_ticks_before(firing.span.end) - flash.lit_ticks_before(firing.span.start)
    == firing.span.size()

  a_flash_never_takes_light_back(flash, span.start, firing.span.start)
  a_flash_never_takes_light_back(flash, firing.span.end, span.end)
}

proof fn no_bright_firing_is_left_out(flashes: [Flash], span: Span) {
  claim every firing: Firing {
    every flash in flashes {
      if flash.has_firing(firing) and firing.is_inside(span) and firing.light() > 0 {
        flash.light_in(span) > 0
      }
    }
  }
}

// What a flash owes to one firing, if that's one of its own.
spec fn Flash.share_of(self, firing: Firing) -> Int {
  if @has_firing(firing) { Int(firing.light()) } else { 0 }
}

proof fn a_flash_gives_both_firings_light(flash: Flash, span: Span, a: Firing, b: Firing) {
  require a != b, a.is_inside(span), b.is_inside(span)
  claim flash.share_of(a) + flash.share_of(b) <= flash.light_in(span)

  if flash.has_firing(a) and flash.has_firing(b) {
    (early, late) = if a.span.start < b.span.start { (a, b) } else { (b, a) }
    a_flash_gives_its_firings_light(flash, early, Span { ..span, end: late.span.start })
    a_flash_gives_its_firings_light(flash, late, Span { ..span, start: late.span.start })
  }
}
