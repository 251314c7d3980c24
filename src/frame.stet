// The three files that make up a frame: their names and their contents.
import json
import ./camera { Camera, Images }
import ./png
import ./runs { Runs }
import ./sensor { FrameNumber }
import ./truth { Truth }
import ./versions { EarlierVersion }

// They're saved in this order, so a frame that has its truth is complete.
pub table FrameFile | prefix: Str | suffix: Str {
  picture           | "picture-"  | ".png"
  labels            | "labels-"   | ".png"
  truth             | "truth-"    | ".json"
}

pub fn FrameFile.name_in(self, frame: FrameNumber) -> Text {
  "{@prefix}{frame.zero_pad(6)}{@suffix}"
}

// Returns none unless it's the name of this file in some frame.
pub fn FrameFile.frame_named(self, name: Str) -> FrameNumber? {
  digits = try (try name.strip_prefix(@prefix)).strip_suffix(@suffix)
  frame = try FrameNumber.of(try digits.to_int())
  if @name_in(frame) == name { frame } else { none }
}

expect FrameFile.labels.name_in(42) == "labels-000042.png"
expect FrameFile.labels.frame_named("labels-000042.png") == 42
expect FrameFile.labels.frame_named(each("picture-000042.png", "labels-42.png", "labels-")) is none

// A frame that has been rendered, but not yet encoded.
pub type Shot { images: Images, truth: Truth }

pub fn Shot.new(camera: Camera, frame: FrameNumber) -> Shot {
  require frame < camera.sensor.frames

  images = camera.shoot(frame)
  truth = Truth(camera, frame, images)
  Shot { images, truth }
}

pub fn Shot.contents(self, file: FrameFile) -> List<u8> {
  match file {
    :picture => encode(@images.picture, :eight_bit, row => row.grays)
    :labels => encode(@images.map, :sixteen_bit, row => row.labels)
    :truth => line_of(@truth)
  }
}

// Whether a run saves just these bytes for the file, or an earlier version's did.
pub fn Shot.matches(self, file: FrameFile, saved: [u8]) -> Bool {
  if saved == @contents(file) { return true }
  file is :truth and EarlierVersion.all.any(version => saved == line_of(version.saved_form(@truth)))
}

fn line_of(truth: Truth) -> List<u8> { (json.encode(truth) + "\n").into_bytes() }

fn encode<R>(rows: [R], depth: png.Depth, plane: fn(R) -> read Runs) -> List<u8> {
  var encoder = png.Encoder(plane(rows[0]).width(), depth)
  for row in rows { encoder.add_row(plane(row)) }
  encoder.finish()
}
