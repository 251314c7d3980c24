// skewcam SCENE FOLDER [--resume]
// skewcam score FOLDER DETECTIONS
//
// This file reads the command line and chooses the exit code. Its parts do the work, and no other
// module uses files.
part commands/rendering, commands/resuming, commands/scoring

import cli
import io
import json { Json }
import system
import ./boxes { Threshold }
import ./camera { Camera }
import ./frame { FrameFile, Shot }
import ./inventory { Inventory }
import ./scene { Scene }
import ./sensor { FrameNumber }
import ./sheet { BadLine, Sheet }
import ./truth { Truth }
import ./versions { scene_named_in }

// Renders moving parts as a rolling-shutter camera sees them, with labels and true positions.
// `skewcam score FOLDER DETECTIONS` scores vision software against those frames.
data Options {
  scene: cli.File,  // a JSON file with the sensor, the lamp and the parts, or the word `score`
  // where the frames go, which is new or empty unless you resume, or those to score
  folder: cli.File,
  resume: Bool,           // keep the folder's finished frames of this scene, and render the rest
  detections: cli.File?,  // to score: a file with a JSON object on each line
  overlap: Threshold?,    // to score: how much two boxes must overlap, by default 0.5
}
  where detections is none or scene.text() == "score", "only `score` takes DETECTIONS",
    overlap is none or detections is not none, "--overlap is for `score FOLDER DETECTIONS`",
    not resume or detections is none, "--resume isn't for `score FOLDER DETECTIONS`"

// `score` isn't a subcommand, since a scene's file may be named that, or `help`.
Options is cli.Cli {
  scene as "SCENE", folder as "FOLDER", detections as "DETECTIONS", overlap as "--overlap N"
}

// Each holds the message for the user.
type Failure =
  | bad_scene(Text)
  | bad_detection(Text)
  | cant_start(Text)
  | cant_write(Text)
  | cant_print(Text)

fn obey(options: Options) {
  claim if options.detections is not none { run never called }

  // Counts are only printed for a resumed run that has succeeded.
  claim before print_progress(progress) { options.resume and run returned progress }
  claim never uses files except [files.read, run, score]

  if options.detections is some(detections) {
    return score(options.folder.path(), detections.path(), options.overlap else 0.5)
  }

  if options.scene.text() == "score" and not io.exists(options.scene.path()) {
    fail Failure.cant_start("`score` needs FOLDER and DETECTIONS")
  }

  progress = run(options)
  if options.resume { print_progress(progress) }
}

fn report(exit_code: u8, message: Str) -> u8 {
  io.report(exit_code, "skewcam: {system.unquoted_line(message)}")
}

fn Failure.report(self) -> u8 {
  match self {
    :bad_scene(message) => report(1, "bad scene: {message}")
    :bad_detection(message) => report(1, "bad detection: {message}")
    :cant_start(message) => report(2, message)
    :cant_write(message) => report(3, "the frames are incomplete: {message}")
    :cant_print(message) => report(3, message)
  }
}

fn main() -> u8 {
  options = cli.read<Options>("skewcam") catch e { return cli.report(e) }
  obey(options) catch e {
    return match e {
      Failure(failure) => failure.report()
      // Whatever saves or prints catches its own errors. Any other comes before there's any output.
      io.Error(error) => Failure.cant_start("{error}").report()
    }
  }

  0
}
