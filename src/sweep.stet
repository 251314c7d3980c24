// Turns the crossings on a line into the ticks at which parts arrive at, or leave, each sample.
//
// The ticks that a sample spends behind an edge are a span, and each end of that span *toggles* the
// edge's part, from absent to present or back. Two equal toggles cancel. Going from left to right,
// a crossing adds one end of its span at its `first` column and the other at its `full` one.
// Between the two, the tick at which the edge passes stands in for the second. So the work grows
// with the crossings and the blurred samples, and not with the length of the exposure or of the
// line.
import ./crossing { Column, Crossing }
import ./ticks { Span, Tick }

// A part's place in the stack. A higher layer hides a lower one.
pub type Layer = Int where 0 <= it < 1 << layer_bits

// Toggles and marks are packed so that they sort as plain numbers: by column, tick and then layer.
const layer_bits = 16
const tick_bits = 30
const toggle_bits = tick_bits + layer_bits

type Toggle = Int where 0 <= it < 1 << toggle_bits

// A toggle that applies from some column on.
type Mark = Int where it >= 0

type Blur { crossing: Crossing, layer: Layer }

// One sweep serves many lines in turn, so that its lists are allocated once.
pub type Sweep {
  span: Span,
  columns: Column,
  marks: List<Mark> = [],
  blurs: List<Blur> = [],
  lasting: List<Toggle> = [],
  spare: List<Toggle> = [],
  passing: List<Size> = [],
}

pub fn Sweep.new(span: Span, columns: Column) -> Sweep {
  require span.size() < 1 << tick_bits

  Sweep { span, columns }
}

pub fn Sweep.add(edit self, crossing: Crossing, layer: Layer) {
  require @span.start <= crossing.span.start, crossing.span.end <= @span.end

  start = toggle_at(crossing.span.start - @span.start, layer)
  end = toggle_at(crossing.span.end - @span.start, layer)
  @mark(crossing.first, if crossing.is_moving_right { start } else { end })
  @mark(crossing.full, if crossing.is_moving_right { end } else { start })
  if crossing.first < crossing.full { @blurs.push(Blur { crossing, layer }) }
}

fn toggle_at(ticks_in: Int, layer: Layer) -> Toggle { (ticks_in << layer_bits) + layer }

fn Sweep.mark(edit self, column: Column, toggle: Toggle) {
  if column < @columns { @marks.push((column << toggle_bits) + toggle) }
}

// What happens at one sample.
pub type History { start: Tick, toggles: [Toggle] }

// Visits the toggles in order of time. Every part is absent before the first and after the last.
pub fn History.each(self, visit: fn(Tick, Layer)) {
  for toggle in @toggles {
    visit(@start + (toggle >> layer_bits), toggle % (1 << layer_bits))
  }
}

// Visits columns from left to right, starting with 0. A column that's skipped has the same history
// as the one before. It leaves the sweep empty, for another line.
pub fn Sweep.run(edit self, visit: fn(Column, History)) {
  @marks.sort()
  @blurs.sort_by_int(blur => blur.crossing.first)
  var column: Column = 0, next_mark: Size = 0, next_blur: Size = 0
  while column < @columns {
    next_mark = @apply_marks(next_mark, column)
    @passing.retain(index => column < @blurs[index].crossing.full)
    while next_blur < @blurs.size and @blurs[next_blur].crossing.first == column {
      @passing.push(next_blur)
      next_blur += 1
    }

    if @passing.is_empty() {
      visit(column, History { start: @span.start, toggles: @lasting })
      column = if @marks.get(next_mark) is some(mark) { mark >> toggle_bits } else { @columns }
    } else {
      @gather_passing(column)
      visit(column, History { start: @span.start, toggles: @spare })
      column += 1
    }
  }

  @marks.clear()
  @blurs.clear()
  @lasting.clear()
  @passing.clear()
}

// Merges a column's marks into the lasting toggles, and returns where the next column's marks
// begin.
fn Sweep.apply_marks(edit self, first: Size, column: Column) -> Size {
  var next = first, kept: Size = 0
  @spare.clear()
  while next < @marks.size and @marks[next] >> toggle_bits == column {
    toggle = @marks[next] % (1 << toggle_bits)
    while kept < @lasting.size and @lasting[kept] <= toggle {
      @spare.push(@lasting[kept])
      kept += 1
    }

    if @spare.last() == toggle { _ = @spare.pop() } else { @spare.push(toggle) }
    next += 1
  }

  if next > first {
    @spare.extend(@lasting[kept..])
    swap(edit @lasting, edit @spare)
  }

  next
}

// Fills `spare` with the lasting toggles, and one for each edge that passes this column.
fn Sweep.gather_passing(edit self, column: Column) {
  @spare.clear()
  @spare.extend(@lasting)
  for index in @passing {
    blur = @blurs[index]
    @spare.push(toggle_at(blur.crossing.passing_tick(column) - @span.start, blur.layer))
  }

  @spare.sort()
}
