// Time is counted in ticks of one nanosecond, from the start of the scene. Nothing moves, and the
// lamp doesn't change, during a tick.

// A scene's file gives times in microseconds, with three places, so their units are ticks.
pub type Micros = Decimal(3)

// About 28 hours. With the limits on positions and speeds, it keeps the geometry inside an i128.
pub const last_tick = 100_000_000_000_000

pub type Tick = Int where 0 <= it <= last_tick
pub type Time = Micros where 0 <= it <= 100_000_000_000
pub type Interval = Micros where 0 < it <= 100_000_000_000

// The ticks from start up to, but not including, end.
pub data Span { start: Tick, end: Tick } where start <= end

pub fn Span.size(self) -> Tick { @end - @start }

pub fn Span.is_empty(self) -> Bool { @start == @end }

pub fn Span.has(self, tick: Int) -> Bool { @start <= tick < @end }

// Of an even number of ticks, this is the one that begins exactly halfway.
pub fn Span.middle(self) -> Tick {
  // There are as many ticks before it as after it, or one more.
  claim if not @is_empty() {
    @has(result) and 0 <= (result - @start) - (@end - 1 - result) <= 1
  }

  @start + @size() / 2
}

pub fn Span.overlap(self, other: Span) -> Span {
  claim every tick: Int { result.has(tick) == (@has(tick) and other.has(tick)) }

  start = max(@start, other.start)
  Span { start, end: max(start, min(@end, other.end)) }
}

// Returns the first tick that isn't early, or the end. The early ones have to come first.
pub inline fn Span.partition_point(self, is_early: fn(Tick) -> Bool) -> Tick {
  var low = @start, high = @end
  while low < high {
    invariant @start <= low <= high <= @end

    middle = low + (high - low) / 2
    if is_early(middle) { low = middle + 1 } else { high = middle }
  }

  low
}

expect Span { start: 3, end: 9 }.partition_point(tick => tick < 5) == 5
expect Span { start: 3, end: 9 }.partition_point(_ => true) == 9
expect Span { start: 10, end: 14 }.middle() == 12
expect Span { start: 10, end: 11 }.middle() == 10
expect Span { start: 0, end: 5 }.overlap(Span { start: 3, end: 9 }) == Span { start: 3, end: 5 }
expect Span { start: 0, end: 5 }.overlap(Span { start: 7, end: 9 }).is_empty()
