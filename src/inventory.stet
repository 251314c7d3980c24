// Which frames' files a folder has.
import ./frame { FrameFile }
import ./sensor { FrameNumber }

const files_per_frame = FrameFile.all.size

type Flags = [Bool; files_per_frame]

// A frame has a flag for each of its files, and no entry if it has none of them.
pub type Inventory { files: Map<FrameNumber, Flags> }

// Names that aren't those of a frame's files are ignored.
pub fn Inventory.new(names: [Text]) -> Inventory {
  var files = Map<FrameNumber, Flags>()
  for name in names {
    for file in FrameFile.all {
      frame = file.frame_named(name) else continue
      files.get_or_insert(frame, [false; files_per_frame])[Int(file)] = true
    }
  }

  Inventory { files }
}

// The frames that have any file, in order.
pub fn Inventory.frames(self) -> List<FrameNumber> { @files.keys().sorted() }

pub fn Inventory.has(self, frame: FrameNumber, file: FrameFile) -> Bool {
  @files.get(frame) is some(flags) and flags[Int(file)]
}

pub fn Inventory.is_finished(self, frame: FrameNumber) -> Bool {
  FrameFile.all.all(file => @has(frame, file))
}

test "only a frame with all three of its own files is finished" {
  found = Inventory([
    ".truth-000002.json.saving~", "labels-000002.png", "labels-999999.png", "notes.txt",
    "picture-000000.png", "picture-000002.png", "picture-999999.png", "truth-000002.json.bak",
    "truth-1000000.json", "truth-2.json", "truth-999999.json",
  ])

  expect found.frames() == [0, 2, 999_999]
  expect found.frames().filter(frame => found.is_finished(frame)) == [999_999]
  expect found.has(0, :picture) and not found.has(0, :labels) and not found.has(1, :picture)
}
