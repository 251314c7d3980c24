// Boxes in order of their left edges, so that a box needn't be compared with them all.
import ./boxes { Reading, Rect, Threshold, overlap_enough, shared_area, union_area }

pub data Entry { left: Int, index: Size }

pub type Lineup { entries: List<Entry> }
  claim every later in 0..@entries.size {
    every earlier in 0..later { @entries[earlier].left <= @entries[later].left }
  }

pub spec fn Lineup.has(self, index: Int, box: Rect) -> Bool {
  any entry in @entries { entry.index == index and entry.left == box.left.units }
}

pub fn Lineup.new(boxes: [Rect]) -> Lineup {
  claim every index, box in boxes { result.has(index, box) }

  var entries = List.filled_by(boxes.size, index => Entry { left: boxes[index].left.units, index })
  entries.sort_by_int(entry => entry.left)
  Lineup { entries }
}

// Returns every box that overlaps this one enough, among others. One that begins further to the
// left either misses it, or is too wide.
pub fn Lineup.near(self, box: Rect, least: Threshold) -> [Entry] {
  claim every index: Size {
    every other: Rect {
      if @has(index, other) and overlap_enough(box, other, least) {
        any entry in result { entry.index == index }
      }
    }
  } by {
    an_overlapping_box_begins_nearby(box, other, least)
  }

  leftmost = box.left.units - 1000 * box.width() / least.units
  first = @entries.partition_point(entry => entry.left < leftmost)
  @entries[first..@entries.partition_point(entry => entry.left < box.right.units)]
}

proof fn an_overlapping_box_begins_nearby(box: Rect, other: Rect, least: Threshold) {
  require overlap_enough(box, other, least)
  claim box.left.units - 1000 * box.width() / least.units <= other.left.units < box.right.units

  // They share at most this box's width times the other's height, and their union has all of the
  // other. So the other is at most 1 / least times as wide.
  height = other.bottom.units - other.top.units
  prove shared_area(box, other) <= box.width() * height
  prove union_area(box, other) >= other.width() * height
  prove 1000 * box.width() * height >= least.units * other.width() * height
}

test "only the boxes that begin nearby are looked at" {
  bars = [9, 0, 5, 3, 7, 2].map(left => {
    Rect { left: Reading(left), top: 0, right: Reading(left + 1), bottom: 1 }
  })

  expect Lineup(bars).near(bars[2], 0.5).map(entry => entry.index) == [3, 2]
}
