// The sensor's size, and when each of its rows is exposed.
import json { Json }
import ./ticks { Interval, Micros, Span, Time, last_tick }

pub type Dimension = Int where 1 <= it <= 16_384
pub type Row = Int where 0 <= it < 16_384
pub type Frames = Int where 1 <= it <= 1_000_000
pub type FrameNumber = Int where 0 <= it < 1_000_000
pub type Exposure = Micros where 0 < it <= 1_000_000

// A pixel is sampled at this many points across, and as many down.
pub type Samples = Int where it == 1 or it == 2 or it == 4 or it == 8, "must be 1, 2, 4 or 8"

pub data Sensor {
  width: Dimension,
  height: Dimension,
  exposure_us: Exposure,
  row_delay_us: Time,
  start_us: Time = 0,
  frames: Frames = 1,
  frame_period_us: Interval? = none,
  samples: Samples = 4,
}

pub Sensor is Json

// By default, a frame starts as soon as the top row is free and the last frame has been read out.
fn Sensor.frame_period(self) -> Int {
  if @frame_period_us is some(period) { return period.units }
  max(@exposure_us.units, @height * @row_delay_us.units)
}

// Whether the last row of the last frame is done by the last tick.
pub fn Sensor.ends_in_time(self) -> Bool {
  last_frame_start = i128(@frames - 1) * @frame_period() + @start_us.units
  last_frame_start + (@height - 1) * @row_delay_us.units + @exposure_us.units <= last_tick
}

pub fn Sensor.row_exposure(self, frame: FrameNumber, row: Row) -> Span {
  require @ends_in_time(), frame < @frames, row < @height
  claim never panics
  claim result.size() == @exposure_us.units

  start = @start_us.units + frame * @frame_period() + row * @row_delay_us.units
  Span { start, end: start + @exposure_us.units }
}

// From when the top row opens until the bottom row closes.
pub fn Sensor.frame_exposure(self, frame: FrameNumber) -> Span {
  require @ends_in_time(), frame < @frames
  claim every row in 0..@height {
    result.start <= @row_exposure(frame, row).start and @row_exposure(frame, row).end <= result.end
  }

  Span { start: @row_exposure(frame, 0).start, end: @row_exposure(frame, @height - 1).end }
}

pub proof fn each_row_follows_the_last(sensor: Sensor, frame: FrameNumber, row: Row) {
  require sensor.ends_in_time(), frame < sensor.frames, row + 1 < sensor.height

  claim sensor.row_exposure(frame, row + 1).start
    == sensor.row_exposure(frame, row).start + sensor.row_delay_us.units
}

pub proof fn no_delay_exposes_all_at_once(sensor: Sensor, frame: FrameNumber, row: Row) {
  require sensor.ends_in_time(), frame < sensor.frames, row < sensor.height
  require sensor.row_delay_us == 0

  claim sensor.row_exposure(frame, row) == sensor.frame_exposure(frame)
}
