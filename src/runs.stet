// A row of pixels as runs of equal values. Most of a frame is flat, so this is far smaller than the
// pixels, and it's the form in which they're rendered, counted and compressed.
part proofs/runs

pub data Run { value: u16, start: Size, end: Size } where start < end

pub fn Run.size(self) -> Size { @end - @start }

pub type Runs { pub readonly list: List<Run> }
  // Each run begins where the one before it ends.
  claim every index, run in @list {
    run.start == if index == 0 { 0 } else { @list[index - 1].end }
  }

// The value of a pixel, or 0 past the end.
pub spec fn Runs.at(self, pixel: Int) -> Int {
  @list.sum(run => if run.start <= pixel < run.end { Int(run.value) } else { 0 })
}

pub fn Runs.new() -> Runs { Runs { list: [] } }

pub fn Runs.width(self) -> Size { @list.last()?.end else 0 }

// Adds pixels of one value until the row is this wide.
pub fn Runs.grow_to(edit self, width: Size, value: u16) {
  require width >= @width()
  claim @width() == width
  claim every pixel: Size {
    @at(pixel)
      == (old self).at(pixel) + if (old self).width() <= pixel < width { Int(value) } else { 0 }
  }

  start = @width()
  if width == start { return }
  if edit @list.last() is some(last) and last.value == value {
    last.end = width
  } else {
    @list.push(Run { value, start, end: width })
  }
}

pub spec fn Runs.count(self, value: Int) -> Int {
  range_list(0, @width()).count(pixel => @at(pixel) == value)
}

// Whether the first or the last pixel has the value, or any does if the whole row is a border.
pub spec fn Runs.has_at_border(self, value: Int, is_outer_row: Bool) -> Bool {
  @at(0) == value or @at(@width() - 1) == value or (is_outer_row and @count(value) > 0)
}

pub spec fn pixels_in(runs: [Run], value: Int) -> Int {
  runs.sum(run => if run.value == value { Int(run.size()) } else { 0 })
}

test "equal neighbors make one run" {
  var runs = Runs()
  for (width, value) in [(0, 9), (2, 5), (2, 9), (3, 5), (4, 0)] { runs.grow_to(width, u16(value)) }
  expect runs.list == [Run { value: 5, start: 0, end: 3 }, Run { value: 0, start: 3, end: 4 }]
}
