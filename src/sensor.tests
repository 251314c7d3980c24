const vga = Sensor { width: 640, height: 480, exposure_us: 500, row_delay_us: 18.904, frames: 3 }

test "each row starts one delay after the row above" {
  expect vga.row_exposure(0, 0) == Span { start: 0, end: 500_000 }
  expect vga.row_exposure(0, 2) == Span { start: 37_808, end: 537_808 }
  expect vga.frame_exposure(0) == Span { start: 0, end: 479 * 18_904 + 500_000 }
}

test "frames are a period apart" {
  timed = Sensor { ..vga, start_us: 7, frame_period_us: 20_000 }
  expect timed.row_exposure(2, 1).start == 7000 + 40_000_000 + 18_904
}

test "with no period, frames come as fast as the readout and the exposure allow" {
  expect vga.row_exposure(1, 0).start == 480 * 18_904
  expect Sensor { ..vga, exposure_us: 10_000 }.row_exposure(1, 0).start == 10_000_000
}

test "a recording may end on the last tick, but not after it" {
  late = Sensor { width: 1, height: 2, exposure_us: 2, row_delay_us: 1, start_us: 99_999_999_997 }
  expect late.ends_in_time() and late.frame_exposure(0).end == last_tick
  expect not Sensor { ..late, exposure_us: 2.001 }.ends_in_time()
  expect not Sensor { ..vga, frames: 1_000_000, row_delay_us: 100_000_000_000 }.ends_in_time()
}
