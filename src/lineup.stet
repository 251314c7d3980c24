// Boxes in order of their left edges, so that a box needn't be compared with them all.
import ./boxes { Reading, Rect, Threshold }

pub data Entry { left: Int, index: Size }

pub type Lineup { entries: List<Entry> }

pub fn Lineup.new(boxes: [Rect]) -> Lineup {
  var entries = List.filled_by(boxes.size, index => Entry { left: boxes[index].left.units, index })
  entries.sort_by_int(entry => entry.left)
  Lineup { entries }
}

// Returns every box that overlaps this one enough, among others. One that begins further to the
// left either misses it, or is too wide.
pub fn Lineup.near(self, box: Rect, least: Threshold) -> [Entry] {
  leftmost = box.left.units - 1000 * box.width() / least.units
  first = @entries.partition_point(entry => entry.left < leftmost)
  @entries[first..@entries.partition_point(entry => entry.left < box.right.units)]
}

test "only the boxes that begin nearby are looked at" {
  bars = [9, 0, 5, 3, 7, 2].map(left => {
    Rect { left: Reading(left), top: 0, right: Reading(left + 1), bottom: 1 }
  })

  expect Lineup(bars).near(bars[2], 0.5).map(entry => entry.index) == [3, 2]
}
