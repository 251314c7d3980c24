// Turns the crossings on a line into the ticks at which parts arrive at, or leave, each sample.
//
// The ticks that a sample spends behind an edge are a span, and each end of that span *toggles* the
// edge's part, from absent to present or back. Two equal toggles cancel. Going from left to right,
// a crossing adds one end of its span at its `first` column and the other at its `full` one.
// Between the two, the tick at which the edge passes stands in for the second. So the work grows
// with the crossings and the blurred samples, and not with the length of the exposure or of the
// line.
part proofs/sweep

import ./crossing { Column, Crossing }
import ./ticks { Span, Tick }

// A part's place in the stack. A higher layer hides a lower one.
pub type Layer = Int where 0 <= it < 1 << layer_bits

// Toggles and marks are packed so that they sort as plain numbers: by column, tick and then layer.
const layer_bits = 16
const tick_bits = 30
const toggle_bits = tick_bits + layer_bits

pub type Toggle = Int where 0 <= it < 1 << toggle_bits

pub fn layer_of(toggle: Toggle) -> Layer { toggle % (1 << layer_bits) }

fn toggle_at(ticks_in: Int, layer: Layer) -> Toggle { (ticks_in << layer_bits) + layer }

// A toggle that applies from some column on.
type Mark = Int where it >= 0

type Blur { crossing: Crossing, layer: Layer }

// A question about a line: is this layer over this sample in this tick?
pub spec data Probe { column: Column, layer: Layer, tick: Tick }

// The crossings of one line.
pub type Sweep {
  pub readonly span: Span,
  pub readonly columns: Column,
  marks: List<Mark> = [],
  blurs: List<Blur> = [],
}
  claim every blur in @blurs { blur.crossing.first < blur.crossing.full }

pub spec fn Sweep.has(self, probe: Probe) -> Bool {
  (marked(@marks, @span.start, probe) + passed(@blurs, probe)) % 2 == 1
}

pub fn Sweep.new(span: Span, columns: Column) -> Sweep {
  require span.size() < 1 << tick_bits
  claim result.span == span and result.columns == columns
  claim every probe: Probe { not result.has(probe) }

  Sweep { span, columns }
}

pub fn Sweep.add(edit self, crossing: Crossing, layer: Layer) {
  require @span.start <= crossing.span.start, crossing.span.end <= @span.end
  claim @span == old @span and @columns == old @columns

  // The layer comes or goes just where and when a sample is behind the edge.
  claim every probe: Probe {
    if probe.column < @columns {
      (@has(probe) != (old self).has(probe))
        == (probe.layer == layer and crossing.has_behind(probe.column, probe.tick))
    }
  }

  start = toggle_at(crossing.span.start - @span.start, layer)
  end = toggle_at(crossing.span.end - @span.start, layer)
  @mark(crossing.first, if crossing.is_moving_right { start } else { end })
  @mark(crossing.full, if crossing.is_moving_right { end } else { start })
  if crossing.first < crossing.full { @blurs.push(Blur { crossing, layer }) }
}

fn Sweep.mark(edit self, column: Column, toggle: Toggle) {
  claim identical(self, Sweep { ..old self, marks: @marks })
  claim every probe: Probe {
    if probe.column < @columns {
      marked(@marks, @span.start, probe)
        == marked(old @marks, @span.start, probe) + Int(
          column <= probe.column and has_toggled(toggle, @span.start, probe.layer, probe.tick)
        )
    }
  }

  if column < @columns { @marks.push((column << toggle_bits) + toggle) }
}

// What happens at one sample. Every part is absent before the first toggle.
pub type History { pub readonly start: Tick, pub readonly toggles: [Toggle] }
  claim is_ascending(@toggles)

pub fn History.tick_of(self, toggle: Toggle) -> Int { @start + (toggle >> layer_bits) }

pub spec fn History.has(self, layer: Layer, tick: Int) -> Bool {
  @toggles.count(toggle => has_toggled(toggle, @start, layer, tick)) % 2 == 1
}

pub spec fn has_toggled(toggle: Int, start: Int, layer: Int, tick: Int) -> Bool {
  toggle % (1 << layer_bits) == layer and start + toggle / (1 << layer_bits) <= tick
}

pub spec fn is_ascending(numbers: [Int]) -> Bool {
  every later in 0..numbers.size {
    every earlier in 0..later { numbers[earlier] <= numbers[later] }
  }
}

// Reads a line from left to right, in stretches of samples that have the same history.
pub type Reader {
  pub readonly sweep: Sweep,
  pub readonly column: Column = 0,  // Where the next stretch begins.
  next_mark: Size = 0,
  next_blur: Size = 0,
  lasting: List<Toggle> = [],
  passing: List<Size> = [],  // The blurs that may reach `column`.
  spare: List<Toggle> = [],
}
  claim @column <= @sweep.columns
  claim are_merged(@lasting, @sweep.marks, @next_mark, @column)
  claim are_listed(@passing, @sweep.blurs, @next_blur, @column)
  claim @passing.is_empty() or is_ascending(@spare)

pub fn Sweep.read(take self) -> Reader {
  claim result.column == 0
    and result.sweep.span == old @span
    and result.sweep.columns == old @columns
  claim every probe: Probe { result.sweep.has(probe) == (old self).has(probe) }

  @marks.sort()
  @blurs.sort_by_int(blur => blur.crossing.first)
  Reader { sweep: self }
}

// Returns the history of the stretch that was read last.
pub fn Reader.history(self) -> History {
  claim result.start == @sweep.span.start
  claim every layer: Layer {
    every tick: Tick { result.has(layer, tick) == @has(layer, tick) }
  }

  History { start: @sweep.span.start, toggles: if @passing.is_empty() { @lasting } else { @spare } }
}

pub spec fn Reader.has(self, layer: Layer, tick: Tick) -> Bool {
  toggled(if @passing.is_empty() { @lasting } else { @spare }, @sweep.span.start, layer, tick) % 2
    == 1
}

// Reads the next stretch.
pub fn Reader.advance(edit self) {
  require @column < @sweep.columns
  claim identical(@sweep, old @sweep) and @column > old @column
  claim every probe: Probe {
    if old @column <= probe.column < @column { @has(probe.layer, probe.tick) == @sweep.has(probe) }
  }

  column = @column
  @next_mark = merge_marks(edit @lasting, edit @spare, @sweep.marks, @next_mark, column)
  @next_blur = list_blurs(edit @passing, @sweep.blurs, @next_blur, column)
  if @passing.is_empty() {
    @column = @sweep.columns
    if @sweep.marks.get(@next_mark) is some(mark) { @column = min(@column, mark >> toggle_bits) }
    if @sweep.blurs.get(@next_blur) is some(blur) { @column = min(@column, blur.crossing.first) }
  } else {
    @spare.clear()
    @spare.extend(@lasting)
    add_passing(edit @spare, @passing, @sweep, column)
    @column = column + 1
  }

  prove every probe: Probe {
    if column <= probe.column < @column {
      marked(@sweep.marks, @sweep.span.start, probe) % 2
          == toggled(@lasting, @sweep.span.start, probe.layer, probe.tick) % 2
        and passed(@sweep.blurs, probe) == passed_by(@passing, @sweep.blurs, probe)
    }
  } by {
    merged_marks_are_all_that_count(
      @lasting, @sweep.marks, @next_mark, @column, @sweep.span.start, probe, column,
    )
    listed_blurs_are_all_that_count(@passing, @sweep.blurs, @next_blur, column, probe)
  }
}

// Merges a column's marks into the lasting toggles, and returns where the next column's marks
// begin.
fn merge_marks(
  edit lasting: List<Toggle>,
  edit spare: List<Toggle>,
  marks: [Mark],
  first: Size,
  column: Column,
) -> Size {
  proved require are_merged(lasting, marks, first, column)
  claim are_merged(lasting, marks, result, column + 1)

  var next = first, kept: Size = 0
  spare.clear()
  while next < marks.size and marks[next] >> toggle_bits == column {
    invariant next > first or (kept == 0 and spare.is_empty())
    invariant is_ascending(spare)
    invariant every merged in spare {
      merged <= marks[next - 1] % (1 << toggle_bits)
        and every index in kept..lasting.size { merged <= lasting[index] }
    }

    // Only equal pairs have been dropped.
    invariant have_same_effect(spare + lasting[kept..], marks[..next])

    toggle = marks[next] % (1 << toggle_bits)
    while kept < lasting.size and lasting[kept] <= toggle {
      spare.push(lasting[kept])
      kept += 1
    }

    proof a_mark_is_added_or_cancels(spare, lasting[kept..], marks[..next], marks[next])
    if spare.last() == toggle { _ = spare.pop() } else { spare.push(toggle) }
    next += 1
  }

  if next > first {
    spare.extend(lasting[kept..])
    swap(edit lasting, edit spare)
  }

  next
}

// Brings the list of blurs up to a column, and returns the first that begins after it.
fn list_blurs(edit passing: List<Size>, blurs: [Blur], first: Size, column: Column) -> Size {
  proved require are_listed(passing, blurs, first, column)
  claim are_listed(passing, blurs, result, column + 1), counts_as(passing, blurs, result, column)

  passing.retain(index => column < blurs[index].crossing.full)
  var next = first
  while next < blurs.size and blurs[next].crossing.first == column {
    invariant first <= next <= blurs.size and counts_as(passing, blurs, next, column)

    passing.push(next)
    next += 1
  }

  next
}

// Adds a toggle for each edge that passes this column.
fn add_passing(edit toggles: List<Toggle>, passing: [Size], sweep: Sweep, column: Column) {
  spec start = sweep.span.start
  claim is_ascending(toggles)
  claim every probe: Probe {
    if probe.column == column {
      toggled(toggles, start, probe.layer, probe.tick)
        == toggled(old toggles, start, probe.layer, probe.tick)
          + passed_by(passing, sweep.blurs, probe)
    }
  }

  for done, index in passing {
    invariant every probe: Probe {
      if probe.column == column {
        toggled(toggles, start, probe.layer, probe.tick)
          == toggled(old toggles, start, probe.layer, probe.tick)
            + passed_by(passing[..done], sweep.blurs, probe)
      }
    }

    blur = sweep.blurs[index]
    toggles.push(toggle_at(blur.crossing.passing_tick(column) - sweep.span.start, blur.layer))
  }

  toggles.sort()
}
