// `--resume` renders as any run does, but into a folder that may have frames already. This checks
// that they're the scene's, and prints how many were kept.
part of main

// What a resumed run prints.
data Progress { kept: Int = 0, rendered: Int = 0 }

Progress is Json

// Fails unless all the frames are this scene's, even those beyond its last, which get scored too.
fn check_frames(folder: io.Folder, found: Inventory, scene: Scene) {
  claim before check_frame(_, _, camera, _) { camera.fingerprint == scene.fingerprint() }
  claim if succeeds {
    every frame in found.frames() { check_frame(folder, found, _, frame) returned _ }
  }

  frames = found.frames()
  last = frames.last() else return
  camera = Camera(scene.ending_with(last) else fail another_runs("frame {last}"))
  for frame in frames { check_frame(folder, found, camera, frame) }
}

// A finished frame's truth names its scene, unless it's from an earlier version. Any other frame
// has to be rendered to tell.
fn check_frame(folder: io.Folder, found: Inventory, camera: Camera, frame: FrameNumber) {
  require frame < camera.sensor.frames
  claim if succeeds {
    (found.is_finished(frame)
        and last scene_named_in returned named
        and named == camera.fingerprint)
      or every file: FrameFile {
        not found.has(frame, file) or Shot.matches(_, file, _) returned true
      }
  }

  for file in FrameFile.all {
    name = file.name_in(frame)
    if found.has(frame, file) and folder.stat(name)?.kind != :file {
      fail folder.error(name, :not_file)
    }
  }

  if found.is_finished(frame) {
    truth = folder.read(FrameFile.truth.name_in(frame))
    if scene_named_in(truth, frame) == camera.fingerprint { return }
  }

  shot = Shot(camera, frame)
  for file in FrameFile.all {
    name = file.name_in(frame)
    if found.has(frame, file) and not shot.matches(file, folder.read(name)) {
      fail another_runs(name)
    }
  }
}

fn another_runs(what: Str) -> Failure {
  :cant_start("can't resume: {what} is from another scene, or has been changed")
}

fn print_progress(progress: Progress) {
  io.write_stdout(json.encode(progress) + "\n") catch e {
    fail Failure.cant_print("the frames are complete, but their counts are lost: {e}")
  }
}
