// What the truths that earlier versions saved lack. Those still resume and score, and stay as they
// are. A field that's added to Truth needs a default there, and a row and a column here.
import json
import ./sensor { FrameNumber }
import ./truth { Truth }

pub table EarlierVersion | has_scene: Bool | has_flash: Bool {
  before_strobing        | true            | false
  before_resuming        | false           | false
}

// Returns a fresh truth as this version would have saved it.
pub fn EarlierVersion.saved_form(self, truth: Truth) -> Truth {
  Truth {
    ..truth,
    flash: if @has_flash { truth.flash } else { none },
    scene: if @has_scene { truth.scene } else { none },
  }
}

// Returns none if a saved truth is too old to name its scene, or is damaged.
pub fn scene_named_in(truth: [u8], frame: FrameNumber) -> Text? {
  Truth.parse(truth, frame).scene catch json.Error(_) { none }
}
