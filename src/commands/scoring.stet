// `skewcam score FOLDER DETECTIONS` reads the truths and the detections, and prints their score.
part of main

fn score(folder: Path, detections: Path, least: Threshold) {
  // Nothing is made or changed. A folder that's open to read can only take a shared lock.
  claim never uses files except [files.read, io.Folder.lock]
  claim before io.Folder.lock(_, _, is_shared) { is_shared }

  var sheet = read_truths(folder)
  io.reader(detections).each_line(f: line => sheet.add_line(line)) catch BadLine(bad) {
    fail Failure.bad_detection("line {bad.line}: {bad.problem}")
  }

  io.with_stdout(add => sheet.write(least, add)) catch e {
    fail Failure.cant_print("the score is incomplete: {e}")
  }
}

// Waits for any run that's writing to the folder, but not for other scores.
fn read_truths(path: Path) -> Sheet {
  claim before io.Folder.list_names(listed) { io.Folder.lock(listed) returned _ }

  folder = io.Folder.open_to_read(path)
  _lock = folder.lock(shared: true)
  frames = folder.list_names().filter_map(name => FrameFile.truth.frame_named(name))
  if frames.is_empty() { fail Failure.cant_start("the folder has no truth files") }

  var sheet = Sheet()
  for frame in frames {
    name = FrameFile.truth.name_in(frame)
    sheet.add_truth(Truth.parse(folder.read(name), frame) catch json.Error(e) {
      fail Failure.cant_start("{name} is damaged, or is from an older version: {e}")
    })
  }

  sheet
}
