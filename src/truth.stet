// The answers that vision software is scored against: where each part really was, and where a
// frame's map shows it.
import json { Json }
import ./body { Body }
import ./camera { Camera, Images, MapRow, PictureRow, covered_in }
import ./lamp { Firing }
import ./motion { fine_per_milli, full_turn }
import ./part { Part, PartNumber, Symmetry }
import ./runs { Run, pixels_in, runs_count_pixels, runs_show_the_border }
import ./sensor { FrameNumber, Row }
import ./thousandths { Thousandths }
import ./ticks { Micros, Tick }

// A truth is read back to be scored, so its types rule out what no run writes. The farthest that a
// part can get is from the farthest start, at the highest speed, by the last tick.
pub type Coordinate = Thousandths where -100_000_001_000_000 <= it <= 100_000_001_000_000
pub type Heading = Thousandths where 0 <= it < 360
pub type BoxEdge = Int where 0 <= it <= 16_384
pub type PixelCount = Int where 0 <= it <= 16_384 * 16_384

// Row n was labeled at top_row_time_us + n * row_delay_us. versions.stet says which fields a saved
// truth may lack.
pub data Truth {
  frame: FrameNumber,
  time_us: Micros,
  top_row_time_us: Micros,
  row_delay_us: Micros,
  parts: List<PartTruth>,
  flash: FlashTruth? = none,  // Only a strobed frame has one.
  scene: Text? = none,        // The scene's fingerprint.
}

// The parts in the middle of the firing that strobes a frame. Each `seen` describes the map that
// labeling every row at that time would give.
pub data FlashTruth { time_us: Micros, parts: List<PartTruth> }

// The position and the angle are those at time_us, with no skew.
pub data PartTruth {
  number: PartNumber,
  position: [Coordinate; 2],
  angle: Heading,
  seen: Seen?,
  symmetry: Symmetry,
}

// The pixels that have a part's label. `box` is their left, top, right and bottom edges.
pub data Seen {
  pixels: PixelCount,
  box: [BoxEdge; 4],
  center: [Thousandths; 2],
  covered: PixelCount,  // How many more it would have with no parts above it.
  unlit: PixelCount,    // How many are in rows so dark that even white would come out as 0.
  at_border: Bool,      // Whether any is in the first or last row or column.
}
  where box[0] < box[2] and box[1] < box[3], "its box is empty or inside out",
    0 < pixels <= (box[2] - box[0]) * (box[3] - box[1]), "its pixels don't fit its box",
    unlit <= pixels, "it has more unlit pixels than pixels"

pub Truth is Json { is_saved = true }

// An option covers a type's own fields, and not those of the records inside it.
pub PartTruth is Json { writes_null = true }

// Reads a frame's truth file.
pub fn Truth.parse(text: [u8], frame: FrameNumber) -> Truth {
  doc = json.parse(text)
  truth = doc.root().decode<Truth>()
  if truth.frame != frame {
    fail doc.at("frame").error("isn't the one in the file's name")
  }

  check_parts(doc.at("parts"))
  if doc.root().get("flash") is some(flash) { check_parts(flash.at("parts")) }
  truth
}

// `decode` takes a missing `seen` for a null, which would excuse the part.
fn check_parts(parts: json.Node) {
  var numbers = Set<Int>()
  for part in parts.items() {
    if part.get("seen") is none { fail part.at("seen").error("is needed") }
    if not numbers.add(part.at("number").int()) { fail part.at("number").error("is listed twice") }
  }
}

// Whether it has the part's true position and angle, each to the nearest thousandth.
pub spec fn PartTruth.is_of(self, part: Part, tick: Int) -> Bool {
  turn = part.place_at(:angle, tick).floor_mod(full_turn)
  is_near(@position[0].units, part.place_at(:x, tick))
    and is_near(@position[1].units, part.place_at(:y, tick))
    and 0 <= @angle < 360
    and (is_near(@angle.units, turn) or is_near(@angle.units + 360_000, turn))
}

pub spec fn is_near(thousandths: Int, fine: Int) -> Bool {
  -fine_per_milli <= 2 * (thousandths * fine_per_milli - fine) <= fine_per_milli
}

pub spec fn pixels_labeled(map: [MapRow], number: Int) -> Int {
  map.sum(row => row.labels.count(number))
}

// Those of them that are in the picture's unlit rows, of the top `count`.
pub spec fn pixels_unlit(picture: [PictureRow], map: [MapRow], count: Int, number: Int) -> Int {
  range_list(0, count).sum(row => {
    if picture.get(row) is some(pictured) and pictured.is_unlit and map.get(row) is some(mapped) {
      mapped.labels.count(number)
    } else {
      0
    }
  })
}

// Whether a pixel in the first or last row or column has the number, in the top `count` rows.
pub spec fn is_at_border(map: [MapRow], count: Int, number: Int) -> Bool {
  any row, mapped in map {
    row < count and mapped.labels.has_at_border(number, row == 0 or row == map.size - 1)
  }
}

pub spec fn pixels_covered(map: [MapRow], layer: Int) -> Int {
  map.sum(row => covered_in(row.covered, layer))
}

// Every part is listed, in order, where it really is in the tick. A part is seen just if the map
// has pixels of it, and they're counted.
pub spec fn are_true(
  parts: [PartTruth],
  bodies: [Body],
  picture: [PictureRow],
  map: [MapRow],
  tick: Int,
) -> Bool {
  parts.size == bodies.size and every layer, told in parts {
    told.number == bodies[layer].number
      and told.symmetry == bodies[layer].symmetry
      and told.is_of(bodies[layer].motion.part, tick)
      and if told.seen is some(seen) {
        seen.pixels == pixels_labeled(map, told.number)
          and seen.pixels > 0
          and seen.unlit == pixels_unlit(picture, map, map.size, told.number)
          and seen.at_border == is_at_border(map, map.size, told.number)
          and seen.covered == pixels_covered(map, layer)
      } else {
        pixels_labeled(map, told.number) == 0
      }
  }
}

pub fn Truth.new(camera: Camera, frame: FrameNumber, images: Images) -> Truth {
  spec sensor = camera.sensor
  require frame < camera.sensor.frames

  // The images are this frame's, and no other's.
  proved require camera.has_shot(images, frame)

  claim result.scene == camera.fingerprint
  claim result.frame == frame and result.time_us.units == sensor.frame_exposure(frame).middle()
  claim every row in 0..sensor.height {
    result.top_row_time_us.units + row * result.row_delay_us.units
      == sensor.row_exposure(frame, row).middle()
  }

  claim are_true(result.parts, camera.bodies, images.picture, images.map, result.time_us.units)

  // Just a strobed frame has a `flash`, which says the same of the middle of the firing.
  claim result.flash is none or any firing: Firing { camera.is_strobed_by(firing, frame) }
  claim every firing: Firing {
    if camera.is_strobed_by(firing, frame) {
      result.flash is some(flash)
        and flash.time_us.units == firing.span.middle()
        and are_true(
          flash.parts,
          camera.bodies,
          images.picture,
          camera.map_at_once(firing.span),
          flash.time_us.units,
        )
    }
  }

  tick = camera.sensor.frame_exposure(frame).middle()
  Truth {
    frame,
    time_us: Micros.units(tick),
    top_row_time_us: Micros.units(camera.sensor.row_exposure(frame, 0).middle()),
    row_delay_us: camera.sensor.row_delay_us,
    parts: part_truths(camera.bodies, images.picture, images.map, tick),
    flash: strobe_of(images.picture).map(firing => FlashTruth {
      time_us: Micros.units(firing.span.middle()),
      parts: part_truths(
        camera.bodies,
        images.picture,
        camera.map_at_once(firing.span),
        firing.span.middle(),
      ),
    }),
    scene: camera.fingerprint,
  }
}

// A frame is strobed if all its rows have the same main firing.
fn strobe_of(picture: [PictureRow]) -> Firing? {
  firing = try picture[0].main_firing
  if picture.all(row => row.main_firing == firing) { firing } else { none }
}

fn part_truths(
  bodies: [Body],
  picture: [PictureRow],
  map: [MapRow],
  tick: Tick,
) -> List<PartTruth> {
  claim are_true(result, bodies, picture, map, tick)

  (tallies, covered) = (tally_labels(picture, map), tally_covered(map, bodies.size))
  List.filled_by(bodies.size, layer => {
    seen = tallies.get(bodies[layer].number).map(tally => tally.seen(covered[layer]))
    part_truth(bodies[layer], tick, seen)
  })
}

fn tally_covered(map: [MapRow], layers: Size) -> List<Int> {
  claim result.size == layers
  claim every layer, pixels in result { pixels == pixels_covered(map, layer) }

  var totals = List.filled(layers, 0)
  for mapped in map {
    for covered in mapped.covered { totals[covered.layer] += covered.pixels }
  }

  totals
}

fn tally_labels(picture: [PictureRow], map: [MapRow]) -> Map<Int, Tally> {
  require picture.size == map.size
  claim every number: PartNumber {
    is_tallied(
      result,
      number,
      pixels_labeled(map, number),
      pixels_unlit(picture, map, map.size, number),
    ) and is_flagged(result, number) == is_at_border(map, map.size, number)
  }

  var tallies = Map<Int, Tally>()
  for row, mapped in map {
    invariant every number: PartNumber {
      is_tallied(
        tallies,
        number,
        pixels_labeled(map[..row], number),
        pixels_unlit(picture, map, row, number),
      )
    }

    (labels, is_outer_row) = (mapped.labels, row == 0 or row == map.size - 1)
    for done, run in labels.list {
      invariant every number: PartNumber {
        in_row = pixels_in(labels.list[..done], number)
        is_tallied(
          tallies,
          number,
          pixels_labeled(map[..row], number) + in_row,
          pixels_unlit(picture, map, row, number) + if picture[row].is_unlit { in_row } else { 0 },
        )
      }

      invariant every number: PartNumber {
        is_flagged(tallies, number)
          == (is_at_border(map, row, number) or labels.has_border_run(done, number, is_outer_row))
      }

      if run.value == 0 { continue }
      edit tally = tallies.get_or_insert(run.value, Tally(run, row))
      tally.add(run, row)
      if picture[row].is_unlit { tally.unlit += run.size() }
      if is_outer_row or run.start == 0 or run.end == labels.width() { tally.at_border = true }
    }

    prove every number: PartNumber {
      pixels_in(labels.list, number) == labels.count(number)
        and labels.has_border_run(labels.list.size, number, is_outer_row)
          == labels.has_at_border(number, is_outer_row)
    } by {
      runs_count_pixels(labels, number)
      runs_show_the_border(labels, number, is_outer_row)
    }
  }

  tallies
}

spec fn is_flagged(tallies: Map<Int, Tally>, number: Int) -> Bool {
  tallies.get(number) is some(tally) and tally.at_border
}

spec fn is_tallied(tallies: Map<Int, Tally>, number: Int, pixels: Int, unlit: Int) -> Bool {
  if tallies.get(number) is some(tally) {
    tally.pixels == pixels and pixels > 0 and tally.unlit == unlit
  } else {
    pixels == 0 and unlit == 0
  }
}

fn part_truth(body: Body, tick: Tick, seen: Seen?) -> PartTruth {
  claim result.number == body.number
    and result.is_of(body.motion.part, tick)
    and result.seen == seen
    and result.symmetry == body.symmetry

  pose = body.motion.pose(tick)
  PartTruth {
    number: body.number,
    position: [rounded(pose.x), rounded(pose.y)],
    angle: rounded(pose.angle) % 360,
    seen,
    symmetry: body.symmetry,
  }
}

fn rounded(fine: i128) -> Thousandths {
  Thousandths.units(Int((fine + fine_per_milli / 2).floor_div(fine_per_milli)))
}

// The sums are of the pixels' centers, doubled so that they're whole.
type Tally {
  pixels: Int = 0,
  unlit: Int = 0,
  at_border: Bool = false,
  box: [BoxEdge; 4],
  sum_x: Int = 0,
  sum_y: Int = 0,
}

// The box starts around the first run, which still has to be added.
fn Tally.new(first: Run, row: Row) -> Tally {
  Tally { box: [first.start, row, first.end, row + 1] }
}

// The rows have to come in order.
fn Tally.add(edit self, run: Run, row: Row) {
  @pixels += run.size()
  @box = [min(@box[0], run.start), @box[1], max(@box[2], run.end), row + 1]
  @sum_x += run.size() * (run.start + run.end)
  @sum_y += run.size() * (2 * row + 1)
}

fn Tally.seen(self, covered: Int) -> Seen {
  Seen {
    pixels: @pixels,
    box: @box,
    center: [@mean(@sum_x), @mean(@sum_y)],
    covered,
    unlit: @unlit,
    at_border: @at_border,
  }
}

fn Tally.mean(self, doubled_sum: Int) -> Thousandths {
  Thousandths(doubled_sum).div(2 * @pixels, :half_up)
}
