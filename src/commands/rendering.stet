// `skewcam SCENE FOLDER` saves each frame that the folder lacks. Unless it's resuming, the folder
// has to be empty, so that's all of them.
part of main

fn run(options: Options) -> Progress {
  // No file is replaced or removed, and none is saved by a path, which may come to name another
  // run's folder.
  claim never uses files except [
    files.read,
    io.Folder.open_or_create,
    io.Folder.lock,
    io.Folder.save_new,
    io.Folder.sync,
  ]

  // Files are only saved in the folder that was asked for, once it's locked and found empty, or
  // checked for resuming.
  claim before io.Folder.save_new(into) {
    io.Folder.open_or_create(options.folder.path()) returned into
      and claim_folder(into, resume: options.resume) returned _
  }

  // The frames that are added are of the scene that the folder was checked against.
  claim before write_frames(camera, into, found) {
    any claim_folder(checked, scene, _) returned claimed {
      checked == into and identical(claimed.1, found) and camera.fingerprint == scene.fingerprint()
    }
  }

  // The counts add up to the scene's frames.
  claim if succeeds {
    last read_scene(options.scene.path()) returned asked
      and result.kept + result.rendered == asked.sensor.frames
  }

  scene = read_scene(options.scene.path())
  camera = Camera(scene)
  folder = io.Folder.open_or_create(options.folder.path())
  (_lock, found) = claim_folder(folder, scene, options.resume)

  // The last run may have stopped before its last file's name was safe from a power cut.
  if options.resume {
    folder.sync() catch e { fail Failure.cant_write("{e}") }
  }

  write_frames(camera, folder, found) catch e { fail Failure.cant_write("{e}") }
}

fn read_scene(path: Path) -> Scene {
  text = io.read(path)
  json.decode_strict<Scene>(text) catch e { fail Failure.bad_scene("{e}") }
}

// Frames that were left by another run could be taken for this one's, so there mustn't be any,
// unless it's resuming and they're of the same scene.
// Other runs wait until the lock that's returned is dropped.
fn claim_folder(folder: io.Folder, scene: Scene, resume: Bool) -> (io.Lock, Inventory) {
  claim before io.Folder.list_names(_) { io.Folder.lock(folder, shared: false) returned _ }
  claim if succeeds and not resume {
    last io.Folder.list_names(folder, "") returned names and names.is_empty()
  }

  // What's returned is what the folder has, and it has all been checked.
  claim if succeeds {
    last io.Folder.list_names(folder, "") returned names
      and identical(result.1, Inventory(names))
      and check_frames(folder, result.1, scene) returned _
  }

  lock = folder.lock()
  names = folder.list_names()
  if not resume and names.first() is some(name) {
    fail Failure.cant_start("the folder isn't empty: it has {name}")
  }

  found = Inventory(names)
  check_frames(folder, found, scene)
  (lock, found)
}

fn write_frames(camera: Camera, folder: io.Folder, found: Inventory) -> Progress {
  // Only the scene's unfinished frames are written, in order, and none of them is left out.
  claim before write_frame(_, frame, _, _) {
    frame < camera.sensor.frames
      and not found.is_finished(frame)
      and every write_frame(_, earlier, _, _) returned _ { earlier < frame }
  }

  claim if succeeds {
    every frame in 0..camera.sensor.frames {
      found.is_finished(frame) or write_frame(camera, frame, folder, found) returned _
    }
  }

  claim if succeeds {
    result.rendered == write_frame.calls.size
      and result.kept + result.rendered == camera.sensor.frames
  }

  var progress = Progress {}
  for frame in 0..camera.sensor.frames {
    if found.is_finished(frame) {
      progress.kept += 1
    } else {
      write_frame(camera, frame, folder, found)
      progress.rendered += 1
    }
  }

  progress
}

fn write_frame(camera: Camera, frame: FrameNumber, folder: io.Folder, found: Inventory) {
  shot = Shot(camera, frame)
  for file in FrameFile.all {
    if not found.has(frame, file) { folder.save_new(file.name_in(frame), shot.contents(file)) }
  }
}
