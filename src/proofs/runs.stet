// Why counting runs counts pixels.
part of runs

// The runs of a value have just the pixels that have it.
pub proof fn runs_count_pixels(runs: Runs, value: Int) {
  claim pixels_in(runs.list, value) == runs.count(value)

  first_runs_count_pixels(runs, value, runs.list.size)
}

proof fn a_pixel_has_its_own_run(runs: Runs, index: Int, pixel: Int) {
  require 0 <= index < runs.list.size, runs.list[index].start <= pixel < runs.list[index].end
  claim runs.at(pixel) == runs.list[index].value
}

proof fn first_runs_count_pixels(runs: Runs, value: Int, count: Int) {
  require 0 <= count <= runs.list.size

  spec end = if count == 0 { 0 } else { Int(runs.list[count - 1].end) }
  claim pixels_in(runs.list[..count], value)
    == range_list(0, end).count(pixel => runs.at(pixel) == value)

  decreases count

  if count > 0 {
    run = runs.list[count - 1]
    first_runs_count_pixels(runs, value, count - 1)
    range_list_join(0, run.start, run.end)
    prove every pixel in run.start..run.end { runs.at(pixel) == run.value } by {
      a_pixel_has_its_own_run(runs, count - 1, pixel)
    }
  }
}

// Whether one of the first `count` runs has the value, and is at the border.
pub spec fn Runs.has_border_run(self, count: Int, value: Int, is_outer_row: Bool) -> Bool {
  any index, run in @list {
    index < count and run.value == value and (is_outer_row or run.start == 0 or run.end == @width())
  }
}

pub proof fn runs_show_the_border(runs: Runs, value: Int, is_outer_row: Bool) {
  require value > 0
  claim runs.has_border_run(runs.list.size, value, is_outer_row)
    == runs.has_at_border(value, is_outer_row)

  runs_count_pixels(runs, value)
  if runs.list.size > 0 {
    a_pixel_has_its_own_run(runs, 0, 0)
    a_pixel_has_its_own_run(runs, runs.list.size - 1, runs.width() - 1)
  }
}
