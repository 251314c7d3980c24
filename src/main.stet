// skewcam SCENE FOLDER
import cli
import io
import json
import system
import ./camera { Camera, Scanline }
import ./png
import ./runs { Runs }
import ./scene { Scene }
import ./sensor { FrameNumber }
import ./truth { Truth }

// Renders moving parts as a rolling-shutter camera sees them, with labels and true positions.
data Options {
  scene: cli.File,   // a JSON file with the sensor, the lamp and the parts
  folder: cli.File,  // where the frames go, which must be new or empty
}

Options is cli.Cli { scene as "SCENE", folder as "FOLDER" }

// Each holds the message for the user.
type Failure = bad_scene(Text) | cant_start(Text) | cant_write(Text)

fn read_scene(path: Path) -> Scene {
  text = io.read(path) catch e { fail Failure.cant_start("{e}") }
  json.decode_strict<Scene>(text) catch e { fail Failure.bad_scene("{e}") }
}

// Frames that were left by another run could be taken for this one's, so there mustn't be any.
// Other runs wait until the lock that's returned is dropped.
fn claim_folder(folder: io.Folder) -> io.Lock {
  claim before io.Folder.list_names(_) { io.Folder.lock(folder, shared: false) returned _ }
  claim if succeeds {
    last io.Folder.list_names(folder, "") returned names and names.is_empty()
  }

  lock = folder.lock()
  if folder.list_names().first() is some(name) {
    fail Failure.cant_start("the folder isn't empty: it has {name}")
  }

  lock
}

fn encode(rows: [Scanline], depth: png.Depth, plane: fn(Scanline) -> read Runs) -> List<u8> {
  var encoder = png.Encoder(plane(rows[0]).width(), depth)
  for row in rows { encoder.add_row(plane(row)) }
  encoder.finish()
}

// The truth is saved last, so a frame that has it is complete.
fn write_frame(camera: Camera, frame: FrameNumber, folder: io.Folder) {
  rows = camera.shoot(frame)
  number = frame.zero_pad(6)
  folder.save_new("picture-{number}.png", encode(rows, :eight_bit, row => row.grays))
  folder.save_new("labels-{number}.png", encode(rows, :sixteen_bit, row => row.labels))
  folder.save_new("truth-{number}.json", json.encode(Truth(camera, frame, rows)) + "\n")
}

fn run(options: Options) {
  // No file is replaced or removed, and none is saved by a path, which may come to name another
  // run's folder.
  claim never uses files except [
    files.read,
    io.Folder.open_or_create,
    io.Folder.lock,
    io.Folder.save_new,
  ]

  // Files are only saved in the folder that was asked for, once it's locked and found empty.
  claim before io.Folder.save_new(into) {
    io.Folder.open_or_create(options.folder.path()) returned into and claim_folder(into) returned _
  }

  camera = Camera(read_scene(options.scene.path()))
  folder = io.Folder.open_or_create(options.folder.path()) catch e {
    fail Failure.cant_start("{e}")
  }

  _lock = claim_folder(folder) catch io.Error(e) { fail Failure.cant_start("{e}") }
  for frame in 0..camera.sensor.frames {
    write_frame(camera, frame, folder) catch e { fail Failure.cant_write("{e}") }
  }
}

fn report(exit_code: u8, message: Str) -> u8 {
  io.report(exit_code, "skewcam: {system.unquoted_line(message)}")
}

fn main() -> u8 {
  options = cli.read<Options>("skewcam") catch e { return cli.report(e) }
  run(options) catch failure {
    return match failure {
      :bad_scene(message) => report(1, "bad scene: {message}")
      :cant_start(message) => report(2, message)
      :cant_write(message) => report(3, "the frames are incomplete: {message}")
    }
  }

  0
}
