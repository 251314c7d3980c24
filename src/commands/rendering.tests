// The files that the real main saves. The helpers that every command's tests share are in
// main.tests.
import server/scenarios {
  CommandResult, check_concurrent, main_host, read_file, read_file_bytes, run_command, write_file,
}
import ../model
import ../png_reader
import ../scenes { small_scene }

fn pixels(path: Str) -> List<List<u16>> {
  png_reader.pixels(read_file_bytes(path) else panic("there's no {path}"))
}

fn field_names(object: json.Node) -> List<Text> { object.entries().map(field => copy field.name) }

// Runs the tool with a sensor of 4 by 2 pixels, and returns the `parts` of each truth file.
fn saved_parts(parts: Str, frames: Int = 1) -> List<Text> {
  scene = """
    \{
      "sensor": \{"width": 4, "height": 2, "exposure_us": 1000, "row_delay_us": 0,
                 "frames": {frames}, "frame_period_us": 10000},
      "parts": {parts}
    }
    """
  write_file("scene.json", scene)
  expect run_command("scene.json out") == CommandResult {}
  List.filled_by(frames, frame => saved_truth("out", frame).at("parts").json())
}

test "a frame's truth" with scenarios {
  with_tool(() => {
    expect run_command("bar.json out") == CommandResult {}
    expect read_file("out/truth-000000.json")
      == `{"frame":0,"time_us":1500.000,"top_row_time_us":500.000,"row_delay_us":1000.000,`
        + `"parts":[{"number":300,"position":[1.500,0.000],"angle":0.000,`
        + `"seen":{"pixels":6,"box":[0,0,4,3],"center":[2.000,1.500],"covered":0,"unlit":0,"at_border":true},"symmetry":1}],`
        + `"scene":"48a11e9e4e26744b967eaeb39398fff49447b74d81e19b23ca4f48a859e9e422"}`
        + "\n"
  })
}

test "a part that's out of view has a null `seen`" with scenarios {
  with_tool(() => {
    parts = `[{"number": 7, "shade": 200, "outline": [[0, 0], [2, 0], [2, 2], [0, 2]], "position": [-50, 0]}]`
    expect saved_parts(parts)
      == [`[{"number":7,"position":[-50.000,0.000],"angle":0.000,"seen":null,"symmetry":1}]`]
  })
}

test "a part that's wholly covered has a null `seen`" with scenarios {
  with_tool(() => {
    parts = `[{"number": 1, "shade": 200, "outline": [[1, 0], [2, 0], [2, 1], [1, 1]]},`
      + `{"number": 2, "shade": 200, "outline": [[0, 0], [3, 0], [3, 2], [0, 2]]}]`
    expect saved_parts(parts) == [
      `[{"number":1,"position":[0.000,0.000],"angle":0.000,"seen":null,"symmetry":1},`
        + `{"number":2,"position":[0.000,0.000],"angle":0.000,`
        + `"seen":{"pixels":6,"box":[0,0,3,2],"center":[1.500,1.000],"covered":0,"unlit":0,"at_border":true},"symmetry":1}]`,
    ]
  })
}

test "a part that passes by has a null `seen` before and after" with scenarios {
  with_tool(() => {
    parts = `[{"number": 3, "shade": 200, "outline": [[0, 0], [2, 0], [2, 2], [0, 2]],`
      + `"position": [-9.5, 0], "velocity": [1000, 0]}]`
    expect saved_parts(parts, frames: 3) == [
      `[{"number":3,"position":[-9.000,0.000],"angle":0.000,"seen":null,"symmetry":1}]`,
      `[{"number":3,"position":[1.000,0.000],"angle":0.000,`
        + `"seen":{"pixels":4,"box":[1,0,3,2],"center":[2.000,1.000],"covered":0,"unlit":0,"at_border":true},"symmetry":1}]`,
      `[{"number":3,"position":[11.000,0.000],"angle":0.000,"seen":null,"symmetry":1}]`,
    ]
  })
}

test "a part that's in the picture, but on no pixel's center, has a null `seen`" with scenarios {
  with_tool(() => {
    parts = `[{"number": 4, "shade": 200, "outline": [[1, 0], [1.25, 0], [1.25, 2], [1, 2]]}]`
    expect saved_parts(parts)
      == [`[{"number":4,"position":[0.000,0.000],"angle":0.000,"seen":null,"symmetry":1}]`]
    expect pixels("out/picture-000000.png") == [[0, 50, 0, 0], [0, 50, 0, 0]]
  })
}

test "a scene with no parts has an empty list of them" with scenarios {
  with_tool(() => { expect saved_parts("[]") == ["[]"] })
}

test "every frame's files hold what the model sees" (seed: u32) with scenarios {
  scene = small_scene(seed)
  with_tool(() => {
    write_file("scene.json", json.encode(scene))
    expect run_command("scene.json a/b") == CommandResult {}
    for frame in 0..2 {
      grays = pixels("a/b/picture-00000{frame}.png").map(row => row.map(gray => u8(gray)))
      expect grays == model.picture(scene, frame)
      expect pixels("a/b/labels-00000{frame}.png") == model.labels(scene, frame)
    }

    expect read_file_bytes("a/b/picture-000002.png") is none
  })
}

test "a saved truth has every field, and agrees with the saved map" (seed: u32) with scenarios {
  scene = small_scene(seed)
  with_tool(() => {
    write_file("scene.json", json.encode(scene))
    expect run_command("scene.json out") == CommandResult {}
    for frame in 0..scene.sensor.frames {
      truth = saved_truth("out", frame)
      expect field_names(truth.root())
        == if model.flash_time(scene, frame) is none {
          ["frame", "time_us", "top_row_time_us", "row_delay_us", "parts", "scene"]
        } else {
          ["frame", "time_us", "top_row_time_us", "row_delay_us", "parts", "flash", "scene"]
        }

      expect truth.at("scene").json() == json.encode(scene.fingerprint())
      expect truth.at("parts").list(part => part.at("number").int())
        == scene.parts.map(part => part.number)

      labels = pixels("out/labels-{frame.zero_pad(6)}.png")
      for part in truth.at("parts").items() {
        expect field_names(part) == ["number", "position", "angle", "seen", "symmetry"]
        (number, seen) = (part.at("number").int(), part.at("seen"))
        count = labels.sum(row => row.count(label => label == number))
        if count == 0 {
          expect seen.value() is :null
        } else {
          expect field_names(seen) == ["pixels", "box", "center", "covered", "unlit", "at_border"]
          expect seen.at("pixels").int() == count
        }
      }
    }
  })
}

test "a real camera, 27 hours in, with a flash that reaches a few rows" with scenarios {
  // Row n is open from 40n to 40n + 1000 us, and the bar's left edge is then at 102.5 + n / 5.
  scene = `{"sensor": {"width": 640, "height": 480, "exposure_us": 1000, "row_delay_us": 40,`
    + `"start_us": 97200000000}, "background": 10,`
    + `"lamp": {"flashes": [{"level": 2, "start_us": 97200010000, "duration_us": 400}]},`
    + `"parts": [{"number": 9, "shade": 200, "outline": [[0, 0], [40, 0], [40, 480], [0, 480]],`
    + `"position": [100, 0], "changes": [{"time_us": 97200000000, "velocity": [5000, 0]}]}]}`
  with_tool(() => {
    write_file("scene.json", scene)
    expect run_command("scene.json out") == CommandResult {}
    expect read_file("out/truth-000000.json")
      == `{"frame":0,"time_us":97200010080.000,"top_row_time_us":97200000500.000,`
        + `"row_delay_us":40.000,"parts":[{"number":9,"position":[150.400,0.000],"angle":0.000,`
        + `"seen":{"pixels":19200,"box":[102,0,238,480],"center":[170.300,240.000],"covered":0,"unlit":17840,"at_border":true},"symmetry":1}],`
        + `"scene":"730ccb4bd90e45e1e3e757b518ca2fb4e34e904e329a8757b9cccda328327ec8"}`
        + "\n"

    (grays, labels) = (pixels("out/picture-000000.png"), pixels("out/labels-000000.png"))
    for row in 0..480 {
      left = 102 + row.ceil_div(5)
      expect labels[row] == List.filled_by(640, x => u16(if left <= x < left + 40 { 9 } else { 0 }))

      lit_us = max(min(40 * row + 1000, 10_400) - max(40 * row, 10_000), 0)
      expect grays[row][170] == 200 * 2 * lit_us / 1000
      expect grays[row].any(gray => gray > 0) == (lit_us > 0)
    }
  })
}

table Mistake       | right: Str            | wrong: Str                             | message: Str {
  not_json          | `"parts":`            | `"parts"`                              | `must be JSON, but has a syntax error at line 3, column 11`
  misspelled        | `"velocity"`          | `"velocty"`                            | `"parts[0]": line 4: velocty isn't allowed here. Did you mean velocity?`
  no_exposure       | `"exposure_us": 1000` | `"exposure_us": 0`                     | `"sensor.exposure_us": must be more than 0 and at most 1000000`
  too_fine          | `[2, 3]`              | `[2, 3.0001]`                          | `"parts[0].outline[2][1]": must have at most 3 digits after the point`
  too_few_points    | `, [2, 3], [0, 3]`    | ""                                     | `"parts[0].outline": needs at least three points`
  three_samples     | `"width": 6`          | `"width": 6, "samples": 3`             | `"sensor.samples": must be 1, 2, 4 or 8`
  background_number | `300`                 | `0`                                    | `"parts[0].number": must be 1 to 65535`
  no_symmetry       | `"shade"`             | `"symmetry": 0, "shade"`               | `"parts[0].symmetry": must be 1 to 360`
  too_symmetric     | `"shade"`             | `"symmetry": 361, "shade"`             | `"parts[0].symmetry": must be 1 to 360`
  same_number       | `"parts": [`          | `"parts": [{"number": 300, "shade": 0, "outline": [[0, 0], [1, 0], [0, 1]]},` | `"parts": two parts have the same number`
  too_late          | `"width": 6`          | `"width": 6, "start_us": 100000000000` | `"sensor": the last frame must end by 100000000000 us`
}

test "a mistake in the scene is named, and nothing is written" with scenarios {
  mistake = each(Mistake.all)
  with_tool(() => {
    write_file("bad.json", bar.replace(mistake.right, mistake.wrong))
    before = all_paths()
    expect run_command("bad.json out")
      == CommandResult { exit_code: 1, stderr: "skewcam: bad scene: {mistake.message}\n" }
    expect all_paths() == before
  })
}

test "a folder that has anything in it is left alone" with scenarios {
  with_tool(() => {
    write_file("out/picture-000007.png", "old")
    expect run_command("bar.json out") == CommandResult {
      exit_code: 2,
      stderr: "skewcam: the folder isn't empty: it has picture-000007.png\n",
    }

    expect read_file("out/picture-000007.png") == "old"
      and read_file("out/picture-000000.png") is none
  })
}

test "a full disk is reported, and leaves no part of a picture" with scenarios {
  with_tool(() => {
    main_host().edit_disk(disk => disk.free_bytes = 20)
    outcome = run_command("bar.json out")
    expect outcome.exit_code == 3
      and outcome.stderr.starts_with("skewcam: the frames are incomplete: ")
    expect read_file_bytes("out/picture-000000.png") is none
  })
}

test "wherever the disk fails, a frame that has its truth is complete" with scenarios {
  changes = each(0..40)
  with_tool(() => {
    write_file("two.json", bar.replace(`"width": 6`, `"width": 6, "frames": 2`))
    expect run_command("two.json whole") == CommandResult {}
    main_host().edit_disk(disk => disk.failing_changes = [changes])
    exit_code = run_command("two.json out").exit_code

    // The files that were saved are the first of these, and are whole.
    var is_cut = false
    for number in ["000000", "000001"] {
      for name in ["picture-{number}.png", "labels-{number}.png", "truth-{number}.json"] {
        if read_file_bytes("out/{name}") is some(saved) {
          expect not is_cut and read_file_bytes("whole/{name}") == saved
        } else {
          is_cut = true
        }
      }
    }

    if is_cut { expect exit_code != 0 }
  })
}

test "a folder's name that's taken by a file is refused" with scenarios {
  with_tool(() => {
    write_file("out", "mine")
    expect run_command("bar.json out").exit_code == 2 and read_file("out") == "mine"
  })
}

test "two runs into one folder don't mix their frames" with scenarios {
  with_tool(() => {
    write_file("other.json", bar.replace("300", "301").replace("200", "90"))
    check_concurrent("bar.json out", "other.json out")
  })
}

test "a run whose folder is moved or removed stays out of the next one of that name"
    with scenarios {
  (operation, is_kept) = (each_operation(), each(true, false))
  with_tool(() => {
    write_file("two.json", bar.replace(`"width": 6`, `"width": 6, "frames": 2`))
    write_file("other.json", bar.replace("300", "301").replace("200", "90"))
    expect run_command("two.json whole") == CommandResult {}
    expect run_command("other.json other") == CommandResult {}
    (outcome, was_replaced) = pause_at(
      operation,
      1m,
      () => run_command("two.json out"),
      _ => main_host().run_function(() => {
        if not io.exists("out/picture-000000.png") { return false }
        if is_kept { io.rename("out", "aside") } else { io.remove_tree("out") }
        io.rename("other", "out")
        true
      }),
    )

    if was_replaced != true { return }
    expect run_command("other.json again") == CommandResult {}
    expect files_in("out") == files_in("again")
    if is_kept {
      expect outcome == CommandResult {} and files_in("aside") == files_in("whole")
    }
  })
}
