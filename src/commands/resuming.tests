// The real main's resumed runs. The helpers that every command's tests share are in main.tests.
import server/scenarios {
  CommandResult, check_concurrent, main_host, read_file, read_file_bytes, remove_file, run_command,
  write_file,
}
import file_details
import sim
import ../scenes { small_scene }

fn square(frames: Int) -> Text {
  """
    \{"sensor": \{"width": 16, "height": 8, "exposure_us": 1000, "row_delay_us": 0, "frames": {frames}, "frame_period_us": 10000},
     "parts": [\{"number": 9, "shade": 200, "outline": [[0, 0], [4, 0], [4, 4], [0, 4]], "position": [2, 2], "velocity": [100, 0]}]}
    """
}

// The square has two frames in short.json, and four in long.json. The one that's named is rendered
// into `whole`.
fn with_square(whole: Str, scene: fn()) {
  with_tool(() => {
    write_file("short.json", square(2))
    write_file("long.json", square(4))
    expect run_command("{whole} whole") == CommandResult {}
    scene()
  })
}

// A long strip slides by, under three squares on a large table whose spin turns back at a time.
fn rotary_table(turns_back_us: Int) -> Text {
  squares = [(2, "0"), (3, "-0.7"), (4, "180")].map(((number, angle)) => """
    \{"number": {number}, "shade": 220, "outline": [[-3, -2003], [3, -2003], [3, -1997], [-3, -1997]],
     "position": [20.1, 2012.1], "angle": {angle}, "spin": 12, "changes": [\{"time_us": {turns_back_us}, "spin": -6}]}
    """)
  holes = [-2000, 8, 30, 2000].map(x => "[[{x}, 3], [{x + 4}, 3], [{x + 4}, 6], [{x}, 6]]")
  """
    \{"sensor": \{"width": 40, "height": 24, "exposure_us": 500, "row_delay_us": 100, "frames": 3, "frame_period_us": 20000},
     "parts": [
      \{"number": 1, "shade": 90, "outline": [[-3000, 2], [3000, 2], [3000, 22], [-3000, 22]],
       "holes": [{holes.join(", ")}], "velocity": [-100, 0]},
      {squares.join(", ")}]}
    """
}

// Expects that resuming into `out` is refused on account of this file or frame, and saves nothing.
fn expect_refusal(scene: Str, what: Str) {
  before = files_in("out")
  expect run_command("{scene} out --resume") == CommandResult {
    exit_code: 2,
    stderr: "skewcam: can't resume: {what} is from another scene, or has been changed\n",
  }

  expect files_in("out") == before
}

// Resumes into `out`, and expects it to keep just the finished frames, and to end up as `whole` is.
fn expect_completion() {
  kept = [0, 1].count(frame => {
    ["picture-00000{frame}.png", "labels-00000{frame}.png", "truth-00000{frame}.json"].all(
      name => read_file_bytes("out/{name}") is not none
    )
  })

  expect run_command("short.json out --resume") == resumed(kept, 2 - kept)
  expect files_in("out").filter(file => not file.0.ends_with(".saving~")) == files_in("whole")
}

test "a run grows when it's resumed, and doesn't shrink" with scenarios {
  detections = [
    `{"frame": 1, "box": [3, 2, 7, 6], "position": [3.05, 2]}`,
    `{"frame": 2, "box": [4, 2, 8, 6], "position": [4.05, 2]}`,
    `{"frame": 3, "box": [5, 2, 9, 6], "position": [5.35, 2.4]}`,
  ]

  with_square("long.json", () => {
    write_file("found.jsonl", detections.join("\n") + "\n")
    expect run_command("short.json out") == CommandResult {}
    expect run_command("long.json out --resume") == resumed(2, 2)
    expect files_in("out") == files_in("whole")
    expect run_command("short.json out --resume") == resumed(2, 0)
    expect score_lines("out found.jsonl") == [
      `{"frame":0,"result":"missed","part":9,"line":null,"offset":null,"turn":null}`,
      `{"frame":1,"result":"found","part":9,"line":1,"offset":[0.000,0.000],"turn":null}`,
      `{"frame":2,"result":"found","part":9,"line":2,"offset":[0.000,0.000],"turn":null}`,
      `{"frame":3,"result":"found","part":9,"line":3,"offset":[0.300,0.400],"turn":null}`,
      `{"frames":4,"found":3,"missed":1,"excused":0,"false":0,"recall":0.750,"precision":1.000,"distance":{"mean":0.167,"worst":0.500},"turn":null}`,
    ]

    expect run_command("long.json out") == CommandResult {
      exit_code: 2,
      stderr: "skewcam: the folder isn't empty: it has labels-000000.png\n",
    }

    expect run_command("long.json fresh --resume") == resumed(0, 4)
    expect files_in("out") == files_in("whole") and files_in("fresh") == files_in("whole")
  })
}

test "raising `frames` changes no earlier frame" (seed: u32) with scenarios {
  scene = small_scene(seed)
  with_tool(() => {
    write_file("one.json", json.encode(scene.ending_with(0)))
    write_file("two.json", json.encode(scene))
    expect run_command("two.json whole") == CommandResult {}
    expect run_command("one.json out") == CommandResult {}
    expect run_command("two.json out --resume") == resumed(1, 1)
    expect files_in("out") == files_in("whole")
  })
}

test "other files don't stop a resumed run, and are left alone" with scenarios {
  with_square("long.json", () => {
    write_file("out/notes.txt", "belt at 100 pixels a second\n")
    expect run_command("short.json out --resume") == resumed(0, 2)
    expect read_file("out/notes.txt") == "belt at 100 pixels a second\n"
    expect run_command("short.json short") == CommandResult {}
    expect files_in("out").filter(file => file.0 != "notes.txt") == files_in("short")
  })
}

test "whichever files are missing, resuming puts them back" (seed: u32, gaps: [Bool; 6])
    with scenarios {
  with_tool(() => {
    write_file("scene.json", json.encode(small_scene(seed)))
    expect run_command("scene.json out") == CommandResult {}
    whole = files_in("out")

    // The names are sorted, so they alternate between the two frames.
    for at, (name, _) in whole {
      if gaps[at] { remove_file("out/{name}") }
    }

    cut = [0, 1].count(frame => gaps[frame] or gaps[frame + 2] or gaps[frame + 4])
    expect run_command("scene.json out --resume") == resumed(2 - cut, cut)
    expect files_in("out") == whole
  })
}

test "another scene's frames aren't resumed, even if they look the same so far" with scenarios {
  (before, after, name) = each(
    (`"shade": 200`, `"shade": 90`, "picture-000000.png"),
    (`"number": 9`, `"number": 8`, "labels-000000.png"),
    (`"shade"`, `"changes": [{"time_us": 25000, "spin": 900}], "shade"`, "truth-000000.json"),
  )
  frames = each(1, 2, 4)
  with_square("long.json", () => {
    expect run_command("short.json out") == CommandResult {}
    write_file("other.json", square(frames).replace(before, after))
    expect_refusal("other.json", name)
  })
}

test "a table that turns back later is refused, and the first run still scores" with scenarios {
  detections = [
    `{"frame": 0, "box": [0, 2, 40, 22]}`,
    `{"frame": 0, "box": [18, 9, 24, 15], "position": [20, 2012], "angle": 0}`,
    `{"frame": 1, "box": [26, 9, 32, 15], "position": [20, 2012], "angle": 0}`,
    `{"frame": 1, "box": [1, 9, 7, 15]}`,
    `{"frame": 2, "box": [22, 9, 28, 15], "position": [20, 2012], "angle": 0}`,
    `{"frame": 2, "box": [0, 9, 3, 15]}`,
  ]

  with_tool(() => {
    write_file("table.json", rotary_table(21_000))
    write_file("later.json", rotary_table(50_000))
    write_file("found.jsonl", detections.join("\n") + "\n")
    expect run_command("table.json out") == CommandResult {}
    for frame in 0..3 {
      expect saved_truth("out", frame).at("parts").list(part => part.at("seen").has_value())
        == [true, true, frame > 0, false]
    }

    expect_refusal("later.json", "truth-000000.json")
    expect score_lines("out found.jsonl --overlap 1") == [
      `{"frame":0,"result":"excused","part":1,"line":1,"offset":null,"turn":null}`,
      `{"frame":0,"result":"found","part":2,"line":2,"offset":[-0.100,-0.100],"turn":0.017}`,
      `{"frame":1,"result":"found","part":2,"line":3,"offset":[-0.100,-0.100],"turn":0.250}`,
      `{"frame":1,"result":"found","part":3,"line":4,"offset":null,"turn":null}`,
      `{"frame":2,"result":"found","part":2,"line":5,"offset":[-0.100,-0.100],"turn":0.130}`,
      `{"frame":2,"result":"excused","part":3,"line":6,"offset":null,"turn":null}`,
      `{"frames":3,"found":4,"missed":0,"excused":2,"false":0,"recall":1.000,"precision":1.000,"distance":{"mean":0.141,"worst":0.141},"turn":{"mean":0.132,"worst":0.250}}`,
    ]
  })
}

test "an earlier version's run is scored and resumed, and its files stay as they are"
    with scenarios {
  with_square("long.json", () => {
    render_without("short.json", ["scene"])
    before = files_in("out")
    write_file("none.jsonl", "")
    expect score_lines("out none.jsonl").size == 3
    expect run_command("long.json out --resume") == resumed(2, 2)
    expect run_command("long.json out --resume") == resumed(4, 0)
    added = files_in("whole").filter(file => before.all(kept => kept.0 != file.0))
    expect files_in("out") == (before + added).sorted()
  })
}

test "an earlier version's run of another scene is refused, whichever frame differs"
    with scenarios {
  (frame, frames) = (each(0, 1), each(1, 4))
  lamp = `"lamp": {"steady": 1, "flashes": [{"level": 1, "duration_us": 100, "start_us": `
    + "{10_000 * frame}}]}, "
  with_square("long.json", () => {
    render_without("short.json", ["scene"])
    write_file("flash.json", square(frames).replace(`"parts"`, lamp + `"parts"`))
    expect_refusal("flash.json", "picture-00000{frame}.png")
  })
}

test "one file of another scene stops a resumed run before it saves anything" with scenarios {
  // The first is in a gap that would be filled, and the other is beyond the scene's last frame.
  (file, frame) = (each(FrameFile.all), each(1, 3))
  name = file.name_in(frame)
  with_square("long.json", () => {
    write_file("other.json", square(4).replace("[2, 2]", "[5, 3]"))
    expect run_command("other.json other") == CommandResult {}
    write_file("out/{name}", read_file_bytes("other/{name}") else panic("it was rendered"))
    expect_refusal("short.json", name)

    // The scene's own is fine there.
    write_file("out/{name}", read_file_bytes("whole/{name}") else panic("it was rendered"))
    expect run_command("short.json out --resume") == resumed(0, 2)
    expect files_in("out").size == if frame == 1 { 6 } else { 7 }
  })
}

test "a file of mine with a frame's name is neither replaced nor completed" with scenarios {
  (name, text) = (each("picture-000001.png", "labels-000001.png"), each("mine", ""))
  with_square("long.json", () => {
    expect run_command("short.json out") == CommandResult {}
    for file in ["picture-000001.png", "labels-000001.png"] { remove_file("out/{file}") }
    write_file("out/{name}", text)
    expect_refusal("long.json", name)
  })
}

test "a finished frame whose truth is damaged, or is another frame's, is refused" with scenarios {
  source = each("short.json", "whole/truth-000000.json")
  with_square("long.json", () => {
    expect run_command("short.json out") == CommandResult {}
    write_file("out/truth-000001.json", read_file(source) else panic("it was written"))
    expect_refusal("long.json", "truth-000001.json")
  })
}

test "a frame that's too late for the scene to have is refused" with scenarios {
  with_square("long.json", () => {
    write_file("slow.json", square(2).replace("10000", "10000000"))
    write_file("out/picture-999999.png", "mine")
    expect_refusal("slow.json", "frame 999999")
  })
}

test "a folder or a link doesn't finish a frame" with scenarios {
  (name, is_link) = (each(FrameFile.all).name_in(1), each(true, false))
  with_square("long.json", () => {
    expect run_command("short.json out") == CommandResult {}
    remove_file("out/{name}")
    main_host().run_function(() => {
      if is_link {
        file_details.make_symlink("nowhere", "out/{name}")
      } else {
        io.make_folders("out/{name}")
      }
    })

    outcome = run_command("long.json out --resume")
    expect outcome.exit_code == 2 and outcome.stdout == "" and outcome.stderr.contains(name)
    expect read_file_bytes("out/picture-000002.png") is none
  })
}

test "runs that resume one folder at once take turns, and don't mix scenes" with scenarios {
  second = each("short.json out --resume", "other.json out --resume", "other.json out")
  with_tool(() => {
    write_file("short.json", square(2))
    write_file("other.json", square(3).replace("200", "90"))
    check_concurrent("short.json out --resume", second)
  })
}

test "however a run is stopped, and stopped again, it ends as if it never had been" with scenarios {
  with_square("short.json", () => {
    outcomes = simulate(() => {
      _ = run_command("short.json out")
      [run_command("short.json out --resume"), run_command("short.json out --resume")]
    })

    for outcome in outcomes {
      if outcome.exit_code == 0 {
        expect [0, 1, 2].any(kept => outcome == resumed(kept, 2 - kept))
      } else if outcome.exit_code <= 3 {
        expect outcome.stdout == "" and outcome.exit_code != 1
      }
    }

    expect_completion()
  })
}

test "a run that's killed at any point, again and again, still gets there" with scenarios {
  operation = each_operation()
  with_square("short.json", () => {
    for _ in 0..3 {
      _ = pause_at(
        operation,
        1m,
        () => run_command("short.json out --resume"),
        caller => sim.kill(caller),
      )
    }

    expect_completion()
  })
}

test "a resumed run that fills the disk prints no counts, and can be resumed" with scenarios {
  with_square("short.json", () => {
    size = files_in("whole").sum(file => file.1.size)
    main_host().edit_disk(disk => disk.free_bytes = size * each(0..8) / 8)
    outcome = run_command("short.json out --resume")
    expect outcome.exit_code == 3 and outcome.stdout == ""
    main_host().edit_disk(disk => disk.free_bytes = size)
    expect_completion()
  })
}
