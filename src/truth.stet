// The answers that vision software is scored against: where each part really was, and where a
// frame's map shows it.
import json { Json }
import ./body { Body }
import ./camera { Camera, Scanline }
import ./motion { fine_per_milli }
import ./part { PartNumber }
import ./runs { Run }
import ./sensor { FrameNumber, Row }
import ./ticks { Micros, Tick }

pub type Thousandths = Decimal(3)

// Row n was labeled at top_row_time_us + n * row_delay_us.
pub data Truth {
  frame: FrameNumber,
  time_us: Micros,
  top_row_time_us: Micros,
  row_delay_us: Micros,
  parts: List<PartTruth>,
}

// The position and the angle are those at time_us, with no skew.
pub data PartTruth {
  number: PartNumber,
  position: [Thousandths; 2],
  angle: Thousandths,
  seen: Seen?,
}

// The pixels that have a part's label. `box` is their left, top, right and bottom edges.
pub data Seen { pixels: Int, box: [Int; 4], center: [Thousandths; 2] }

pub Truth is Json

// An option covers a type's own fields, and not those of the records inside it.
pub PartTruth is Json { writes_null = true }

pub fn Truth.new(camera: Camera, frame: FrameNumber, rows: [Scanline]) -> Truth {
  var tallies = Map<Int, Tally>()
  for row, scanline in rows {
    for run in scanline.labels.list {
      if run.value != 0 {
        tallies.get_or_insert(run.value, Tally(run, row)).add(run, row)
      }
    }
  }

  tick = camera.sensor.frame_exposure(frame).middle()
  Truth {
    frame,
    time_us: Micros.units(tick),
    top_row_time_us: Micros.units(camera.sensor.row_exposure(frame, 0).middle()),
    row_delay_us: camera.sensor.row_delay_us,
    parts: camera.bodies.map(body => {
      part_truth(body, tick, tallies.get(body.number).map(tally => tally.seen()))
    }),
  }
}

fn part_truth(body: Body, tick: Tick, seen: Seen?) -> PartTruth {
  pose = body.motion.pose(tick)
  position = [rounded(pose.x), rounded(pose.y)]
  PartTruth { number: body.number, position, angle: rounded(pose.angle) % 360, seen }
}

fn rounded(fine: i128) -> Thousandths {
  Thousandths.units(Int((fine + fine_per_milli / 2).floor_div(fine_per_milli)))
}

// The sums are of the pixels' centers, doubled so that they're whole.
type Tally { pixels: Int = 0, box: [Int; 4], sum_x: Int = 0, sum_y: Int = 0 }

// The box starts around the first run, which still has to be added.
fn Tally.new(first: Run, row: Row) -> Tally {
  Tally { box: [first.start, row, first.end, row + 1] }
}

// The rows have to come in order.
fn Tally.add(edit self, run: Run, row: Row) {
  @pixels += run.size()
  @box = [min(@box[0], run.start), @box[1], max(@box[2], run.end), row + 1]
  @sum_x += run.size() * (run.start + run.end)
  @sum_y += run.size() * (2 * row + 1)
}

fn Tally.seen(self) -> Seen {
  Seen { pixels: @pixels, box: @box, center: [@mean(@sum_x), @mean(@sum_y)] }
}

fn Tally.mean(self, doubled_sum: Int) -> Thousandths {
  Thousandths(doubled_sum).div(2 * @pixels, :half_up)
}
