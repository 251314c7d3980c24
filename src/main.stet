// skewcam SCENE FOLDER [--resume]
// skewcam score FOLDER DETECTIONS
import cli
import io
import json { Json }
import system
import ./boxes { Threshold }
import ./camera { Camera }
import ./frame { FrameFile, Shot }
import ./inventory { Inventory }
import ./scene { Scene }
import ./sensor { FrameNumber }
import ./sheet { BadLine, Sheet }
import ./truth { Truth }

// Renders moving parts as a rolling-shutter camera sees them, with labels and true positions.
// `skewcam score FOLDER DETECTIONS` scores vision software against those frames.
data Options {
  scene: cli.File,  // a JSON file with the sensor, the lamp and the parts, or the word `score`
  // where the frames go, which is new or empty unless you resume, or those to score
  folder: cli.File,
  resume: Bool,           // keep the folder's finished frames of this scene, and render the rest
  detections: cli.File?,  // to score: a file with a JSON object on each line
  overlap: Threshold?,    // to score: how much two boxes must overlap, by default 0.5
}
  where detections is none or scene.text() == "score", "only `score` takes DETECTIONS",
    overlap is none or detections is not none, "--overlap is for `score FOLDER DETECTIONS`",
    not resume or detections is none, "--resume isn't for `score FOLDER DETECTIONS`"

// `score` isn't a subcommand, since a scene's file may be named that, or `help`.
Options is cli.Cli {
  scene as "SCENE", folder as "FOLDER", detections as "DETECTIONS", overlap as "--overlap N"
}

// What a resumed run prints.
data Progress { kept: Int = 0, rendered: Int = 0 }

Progress is Json

// Each holds the message for the user.
type Failure =
  | bad_scene(Text)
  | bad_detection(Text)
  | cant_start(Text)
  | cant_write(Text)
  | cant_print(Text)

fn read_scene(path: Path) -> Scene {
  text = io.read(path) catch e { fail Failure.cant_start("{e}") }
  json.decode_strict<Scene>(text) catch e { fail Failure.bad_scene("{e}") }
}

// Frames that were left by another run could be taken for this one's, so there mustn't be any,
// unless it's resuming and they're of the same scene.
// Other runs wait until the lock that's returned is dropped.
fn claim_folder(folder: io.Folder, scene: Scene, resume: Bool) -> (io.Lock, Inventory) {
  claim before io.Folder.list_names(_) { io.Folder.lock(folder, shared: false) returned _ }
  claim if succeeds and not resume {
    last io.Folder.list_names(folder, "") returned names and names.is_empty()
  }

  // What's returned is what the folder has, and it has all been checked.
  claim if succeeds {
    last io.Folder.list_names(folder, "") returned names
      and identical(result.1, Inventory(names))
      and check_frames(folder, result.1, scene) returned _
  }

  lock = folder.lock()
  names = folder.list_names()
  if not resume and names.first() is some(name) {
    fail Failure.cant_start("the folder isn't empty: it has {name}")
  }

  found = Inventory(names)
  check_frames(folder, found, scene)
  (lock, found)
}

// Fails unless all the frames are this scene's, even those beyond its last, which get scored too.
fn check_frames(folder: io.Folder, found: Inventory, scene: Scene) {
  claim before check_frame(_, _, camera, _) { camera.fingerprint == scene.fingerprint() }
  claim if succeeds {
    every frame in found.frames() { check_frame(folder, found, _, frame) returned _ }
  }

  frames = found.frames()
  last = frames.last() else return
  camera = Camera(scene.ending_with(last) else fail another_runs("frame {last}"))
  for frame in frames { check_frame(folder, found, camera, frame) }
}

// A finished frame's truth names its scene, unless it's from an earlier version. Any other frame
// has to be rendered to tell.
fn check_frame(folder: io.Folder, found: Inventory, camera: Camera, frame: FrameNumber) {
  require frame < camera.sensor.frames
  claim if succeeds {
    (found.is_finished(frame)
        and last scene_named_in returned named
        and named == camera.fingerprint)
      or every file: FrameFile {
        not found.has(frame, file) or Shot.matches(_, file, _) returned true
      }
  }

  for file in FrameFile.all {
    name = file.name_in(frame)
    if found.has(frame, file) and folder.stat(name)?.kind != :file {
      fail folder.error(name, :not_file)
    }
  }

  if found.is_finished(frame) {
    truth = folder.read(FrameFile.truth.name_in(frame))
    if scene_named_in(truth, frame) == camera.fingerprint { return }
  }

  shot = Shot(camera, frame)
  for file in FrameFile.all {
    name = file.name_in(frame)
    if found.has(frame, file) and not shot.matches(file, folder.read(name)) {
      fail another_runs(name)
    }
  }
}

// Returns none if the truth is damaged, or has no `scene`.
fn scene_named_in(truth: [u8], frame: FrameNumber) -> Text? {
  Truth.parse(truth, frame).scene catch json.Error(_) { none }
}

fn another_runs(what: Str) -> Failure {
  :cant_start("can't resume: {what} is from another scene, or has been changed")
}

fn write_frame(camera: Camera, frame: FrameNumber, folder: io.Folder, found: Inventory) {
  shot = Shot(camera, frame)
  for file in FrameFile.all {
    if not found.has(frame, file) { folder.save_new(file.name_in(frame), shot.contents(file)) }
  }
}

fn write_frames(camera: Camera, folder: io.Folder, found: Inventory) -> Progress {
  // Only the scene's unfinished frames are written, in order, and none of them is left out.
  claim before write_frame(_, frame, _, _) {
    frame < camera.sensor.frames
      and not found.is_finished(frame)
      and every write_frame(_, earlier, _, _) returned _ { earlier < frame }
  }

  claim if succeeds {
    every frame in 0..camera.sensor.frames {
      found.is_finished(frame) or write_frame(camera, frame, folder, found) returned _
    }
  }

  claim if succeeds {
    result.rendered == write_frame.calls.size
      and result.kept + result.rendered == camera.sensor.frames
  }

  var progress = Progress {}
  for frame in 0..camera.sensor.frames {
    if found.is_finished(frame) {
      progress.kept += 1
    } else {
      write_frame(camera, frame, folder, found)
      progress.rendered += 1
    }
  }

  progress
}

fn run(options: Options) -> Progress {
  // No file is replaced or removed, and none is saved by a path, which may come to name another
  // run's folder.
  claim never uses files except [
    files.read,
    io.Folder.open_or_create,
    io.Folder.lock,
    io.Folder.save_new,
    io.Folder.sync,
  ]

  // Files are only saved in the folder that was asked for, once it's locked and found empty, or
  // checked for resuming.
  claim before io.Folder.save_new(into) {
    io.Folder.open_or_create(options.folder.path()) returned into
      and claim_folder(into, resume: options.resume) returned _
  }

  // The frames that are added are of the scene that the folder was checked against.
  claim before write_frames(camera, into, found) {
    any claim_folder(checked, scene, _) returned claimed {
      checked == into and identical(claimed.1, found) and camera.fingerprint == scene.fingerprint()
    }
  }

  // The counts add up to the scene's frames.
  claim if succeeds {
    last read_scene(options.scene.path()) returned asked
      and result.kept + result.rendered == asked.sensor.frames
  }

  scene = read_scene(options.scene.path())
  camera = Camera(scene)
  folder = io.Folder.open_or_create(options.folder.path()) catch e {
    fail Failure.cant_start("{e}")
  }

  (_lock, found) = claim_folder(folder, scene, options.resume) catch io.Error(e) {
    fail Failure.cant_start("{e}")
  }

  // The last run may have stopped before its last file's name was safe from a power cut.
  if options.resume {
    folder.sync() catch e { fail Failure.cant_write("{e}") }
  }

  write_frames(camera, folder, found) catch e { fail Failure.cant_write("{e}") }
}

fn print_progress(progress: Progress) {
  io.write_stdout(json.encode(progress) + "\n") catch e {
    fail Failure.cant_print("the frames are complete, but their counts are lost: {e}")
  }
}

// Waits for any run that's writing to the folder, but not for other scores.
fn read_truths(path: Path) -> Sheet {
  claim before io.Folder.list_names(listed) { io.Folder.lock(listed) returned _ }

  folder = io.Folder.open_to_read(path)
  _lock = folder.lock(shared: true)
  frames = folder.list_names().filter_map(name => FrameFile.truth.frame_named(name))
  if frames.is_empty() { fail Failure.cant_start("the folder has no truth files") }

  var sheet = Sheet()
  for frame in frames {
    name = FrameFile.truth.name_in(frame)
    sheet.add_truth(Truth.parse(folder.read(name), frame) catch json.Error(e) {
      fail Failure.cant_start("{name} is damaged, or is from an older version: {e}")
    })
  }

  sheet
}

fn score(folder: Path, detections: Path, least: Threshold) {
  // Nothing is made or changed. A folder that's open to read can only take a shared lock.
  claim never uses files except [files.read, io.Folder.lock]
  claim before io.Folder.lock(_, _, is_shared) { is_shared }

  var sheet = read_truths(folder) catch io.Error(e) { fail Failure.cant_start("{e}") }

  io.reader(detections).each_line(f: line => sheet.add_line(line)) catch e {
    match e {
      BadLine(bad) => fail Failure.bad_detection("line {bad.line}: {bad.problem}")
      io.Error(reason) => fail Failure.cant_start("{reason}")
    }
  }

  io.with_stdout(add => sheet.write(least, add)) catch e {
    fail Failure.cant_print("the score is incomplete: {e}")
  }
}

fn obey(options: Options) {
  claim if options.detections is not none { run never called }

  // Counts are only printed for a resumed run that has succeeded.
  claim before print_progress(progress) { options.resume and run returned progress }
  claim never uses files except [files.read, run, score]

  if options.detections is some(detections) {
    return score(options.folder.path(), detections.path(), options.overlap else 0.5)
  }

  if options.scene.text() == "score" {
    is_scene = io.exists(options.scene.path()) catch e { fail Failure.cant_start("{e}") }
    if not is_scene {
      fail Failure.cant_start("`score` needs FOLDER and DETECTIONS")
    }
  }

  progress = run(options)
  if options.resume { print_progress(progress) }
}

fn report(exit_code: u8, message: Str) -> u8 {
  io.report(exit_code, "skewcam: {system.unquoted_line(message)}")
}

fn main() -> u8 {
  options = cli.read<Options>("skewcam") catch e { return cli.report(e) }
  obey(options) catch failure {
    return match failure {
      :bad_scene(message) => report(1, "bad scene: {message}")
      :bad_detection(message) => report(1, "bad detection: {message}")
      :cant_start(message) => report(2, message)
      :cant_write(message) => report(3, "the frames are incomplete: {message}")
      :cant_print(message) => report(3, message)
    }
  }

  0
}
