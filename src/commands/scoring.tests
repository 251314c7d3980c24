// The real main's scores. The helpers that every command's tests share are in main.tests.
import random
import server/scenarios { CommandResult, read_file, read_file_bytes, run_command, write_file }
import ../model
import ../scenes { small_scene }
import ../sensor { Sensor }
import ../summary { Summary }
import ../verdict { Verdict }

const belt = """
  \{"sensor": \{"width": 40, "height": 10, "exposure_us": 1000, "row_delay_us": 0, "frames": 2, "frame_period_us": 10000},
   "parts": [
    \{"number": 9, "shade": 200, "outline": [[0, 0], [4, 0], [4, 4], [0, 4]], "position": [2, 2], "velocity": [100, 0]},
    \{"number": 2, "shade": 200, "outline": [[0, 0], [4, 0], [4, 4], [0, 4]], "position": [10, 2]},
    \{"number": 3, "shade": 200, "outline": [[0, 0], [4, 0], [4, 6], [0, 6]], "position": [12, 1]},
    \{"number": 4, "shade": 200, "outline": [[0, 0], [4, 0], [4, 4], [0, 4]], "position": [20, 2]},
    \{"number": 5, "shade": 200, "outline": [[0, 0], [4, 0], [4, 6], [0, 6]], "position": [21, 1]},
    \{"number": 6, "shade": 200, "outline": [[0, 0], [4, 0], [4, 4], [0, 4]], "position": [38, 2]},
    \{"number": 7, "shade": 200, "outline": [[0, 0], [4, 0], [4, 4], [0, 4]], "position": [-50, 2]}]}
  """

const belt_detections: List<Text> = [
  `{"frame": 1, "box": [3, 2, 7, 6], "position": [3.35, 1.6], "angle": 359}`,
  `{"frame": 0, "box": [2, 2, 6, 5]}`,
  `{"frame": 0, "box": [2.0004, 2, 6, 6e0], "position": [2.04999995, 3.001], "confidence": 0.93}`,
  "",
  `{"frame": 0, "box": [10, 2, 14, 6], "angle": 182}`,
  `{"frame": 0, "box": [38, 2, 40, 6], "position": [38, 2]}`,
  `{"frame": 0, "box": [21, 1, 25, 7]}`,
  `{"frame": 0, "box": [21, 1, 25, 7]}`,
  `{"frame": 1, "box": [20, 2, 22, 6]}`,
  `{"frame": 1, "box": [10, 2, 14.001, 6]}`,
  `{"frame": 1, "box": [30, 5, 30, 5]}`,
]

// Renders the belt into `out`, with its detections in found.jsonl.
fn with_belt(scene: fn()) {
  with_tool(() => {
    write_file("belt.json", belt)
    write_file("found.jsonl", belt_detections.join("\n") + "\n")
    expect run_command("belt.json out") == CommandResult {}
    scene()
  })
}

// Returns each part's number, `covered`, `unlit`, `at_border` and `symmetry`.
fn difficulties(frame: Int) -> List<Text> {
  saved_truth("out", frame).at("parts").list(part => {
    seen = ["covered", "unlit", "at_border"].filter_map(name => part.at("seen").get(name)?.json())
    ([part.at("number").json()] + seen + [part.at("symmetry").json()]).join(" ")
  })
}

test "the belt's truth says which parts were hard to see" with scenarios {
  frame = each(0, 1)
  with_belt(() => {
    expect difficulties(frame) == [
      "9 0 0 false 1", "2 8 0 false 1", "3 0 0 false 1", "4 12 0 false 1", "5 0 0 false 1",
      "6 0 0 true 1", "7 1",
    ]
  })
}

test "the belt's score" with scenarios {
  with_belt(() => {
    expect score_lines("out found.jsonl") == [
      `{"frame":0,"result":"found","part":2,"line":5,"offset":null,"turn":178.000}`,
      `{"frame":0,"result":"missed","part":3,"line":null,"offset":null,"turn":null}`,
      `{"frame":0,"result":"found","part":5,"line":7,"offset":null,"turn":null}`,
      `{"frame":0,"result":"excused","part":6,"line":6,"offset":null,"turn":null}`,
      `{"frame":0,"result":"found","part":9,"line":3,"offset":[0.000,1.001],"turn":null}`,
      `{"frame":0,"result":"false","part":null,"line":2,"offset":null,"turn":null}`,
      `{"frame":0,"result":"false","part":null,"line":8,"offset":null,"turn":null}`,
      `{"frame":1,"result":"missed","part":2,"line":null,"offset":null,"turn":null}`,
      `{"frame":1,"result":"missed","part":3,"line":null,"offset":null,"turn":null}`,
      `{"frame":1,"result":"excused","part":4,"line":9,"offset":null,"turn":null}`,
      `{"frame":1,"result":"missed","part":5,"line":null,"offset":null,"turn":null}`,
      `{"frame":1,"result":"found","part":9,"line":1,"offset":[0.300,-0.400],"turn":1.000}`,
      `{"frame":1,"result":"false","part":null,"line":10,"offset":null,"turn":null}`,
      `{"frame":1,"result":"false","part":null,"line":11,"offset":null,"turn":null}`,
      `{"frames":2,"found":4,"missed":4,"excused":2,"false":4,"recall":0.500,"precision":0.500,"distance":{"mean":0.751,"worst":1.001},"turn":{"mean":89.500,"worst":178.000}}`,
    ]
  })
}

test "the belt's score with a lower overlap" with scenarios {
  with_belt(() => {
    expect score_lines("out found.jsonl --overlap 0.125") == [
      `{"frame":0,"result":"found","part":2,"line":5,"offset":null,"turn":178.000}`,
      `{"frame":0,"result":"missed","part":3,"line":null,"offset":null,"turn":null}`,
      `{"frame":0,"result":"found","part":5,"line":7,"offset":null,"turn":null}`,
      `{"frame":0,"result":"excused","part":6,"line":6,"offset":null,"turn":null}`,
      `{"frame":0,"result":"found","part":9,"line":3,"offset":[0.000,1.001],"turn":null}`,
      `{"frame":0,"result":"false","part":null,"line":2,"offset":null,"turn":null}`,
      `{"frame":0,"result":"false","part":null,"line":8,"offset":null,"turn":null}`,
      `{"frame":1,"result":"found","part":2,"line":10,"offset":null,"turn":null}`,
      `{"frame":1,"result":"missed","part":3,"line":null,"offset":null,"turn":null}`,
      `{"frame":1,"result":"found","part":5,"line":9,"offset":null,"turn":null}`,
      `{"frame":1,"result":"found","part":9,"line":1,"offset":[0.300,-0.400],"turn":1.000}`,
      `{"frame":1,"result":"false","part":null,"line":11,"offset":null,"turn":null}`,
      `{"frames":2,"found":6,"missed":2,"excused":1,"false":3,"recall":0.750,"precision":0.667,"distance":{"mean":0.751,"worst":1.001},"turn":{"mean":89.500,"worst":178.000}}`,
    ]
  })
}

test "with no detections, every due part is missed" with scenarios {
  text = each("\n", "", " \t\r\n")
  with_belt(() => {
    write_file("none.jsonl", text)
    expect score_lines("out none.jsonl") == [
      `{"frame":0,"result":"missed","part":2,"line":null,"offset":null,"turn":null}`,
      `{"frame":0,"result":"missed","part":3,"line":null,"offset":null,"turn":null}`,
      `{"frame":0,"result":"missed","part":5,"line":null,"offset":null,"turn":null}`,
      `{"frame":0,"result":"missed","part":9,"line":null,"offset":null,"turn":null}`,
      `{"frame":1,"result":"missed","part":2,"line":null,"offset":null,"turn":null}`,
      `{"frame":1,"result":"missed","part":3,"line":null,"offset":null,"turn":null}`,
      `{"frame":1,"result":"missed","part":5,"line":null,"offset":null,"turn":null}`,
      `{"frame":1,"result":"missed","part":9,"line":null,"offset":null,"turn":null}`,
      `{"frames":2,"found":0,"missed":8,"excused":0,"false":0,"recall":0.000,"precision":null,"distance":null,"turn":null}`,
    ]
  })
}

test "a part that a flash half misses is still due, and symmetry shortens a turn" with scenarios {
  scene = """
    \{"sensor": \{"width": 16, "height": 12, "exposure_us": 1000, "row_delay_us": 1000},
     "lamp": \{"flashes": [\{"level": 1, "start_us": 0, "duration_us": 5500}]},
     "parts": [
      \{"number": 1, "shade": 200, "outline": [[0, 0], [2, 0], [2, 6], [0, 6]], "position": [1, 3], "velocity": [1000, 0]},
      \{"number": 2, "shade": 200, "outline": [[-1, -1], [1, -1], [1, 1], [-1, 1]], "position": [14, 2], "angle": 90, "symmetry": 4},
      \{"number": 3, "shade": 200, "outline": [[0, 0], [2, 0], [2, 4], [0, 4]], "position": [1, 5]}]}
    """
  detections = [
    `{"frame": 0, "box": [4, 3, 11, 9], "position": [4, 3], "angle": -45}`,
    `{"frame": 0, "box": [13, 1, 15, 3], "position": [15, 3], "angle": -92.5}`,
  ]

  with_tool(() => {
    write_file("scene.json", scene)
    write_file("found.jsonl", detections.join("\n") + "\n")
    expect run_command("scene.json out") == CommandResult {}
    expect difficulties(0) == ["1 0 6 false 1", "2 0 0 false 4", "3 0 6 false 1"]
    expect score_lines("out found.jsonl") == [
      `{"frame":0,"result":"found","part":1,"line":1,"offset":[-3.000,0.000],"turn":45.000}`,
      `{"frame":0,"result":"found","part":2,"line":2,"offset":[1.000,1.000],"turn":2.500}`,
      `{"frames":1,"found":2,"missed":0,"excused":0,"false":0,"recall":1.000,"precision":1.000,"distance":{"mean":2.207,"worst":3.000},"turn":{"mean":23.750,"worst":45.000}}`,
    ]
  })
}

test "the first bad line is named, whatever is wrong with it, and there's no score" with scenarios {
  mistakes = [
    (`{"frame": 2, "box": [4, 2, 8, 6]}`, "frame 2 has no truth file"),
    (`{"frame": -1, "box": [4, 2, 8, 6]}`, "frame -1 has no truth file"),
    (`{"frame": 0, "box": [8, 2, 4, 6]}`, `"box": is inside out`),
    (`{"frame": 0`, "must be JSON, but ends too soon"),
  ]

  ((first, message), (second, _)) = (mistakes[each(0..4)], mistakes[each(0..4)])
  with_belt(() => {
    write_file("late.jsonl", [`{"frame": 0, "box": [2, 2, 6, 6]}`, "", first, second].join("\n"))
    expect run_command("score out late.jsonl")
      == CommandResult { exit_code: 1, stderr: "skewcam: bad detection: line 3: {message}\n" }
  })
}

table Refusal | arguments: Str                           | message: Str {
  no_truths   | "score notes found.jsonl"                | "the folder has no truth files"
  no_folder   | "score x found.jsonl"                    | `"x": no such file or folder`
  no_file     | "score out x"                            | `"x": no such file or folder`
  too_few     | "score out"                              | "`score` needs FOLDER and DETECTIONS"
  misspelled  | "scor out found.jsonl"                   | "only `score` takes DETECTIONS (see --help)"
  no_overlap  | "score out found.jsonl --overlap 0"      | "--overlap must be 0.001 to 1 (see --help)"
  over_one    | "score out found.jsonl --overlap 1.001"  | "--overlap must be 0.001 to 1 (see --help)"
  too_fine    | "score out found.jsonl --overlap 0.1255" | "--overlap has to be a number with at most 3 decimal places (see --help)"
  resuming    | "score out found.jsonl --resume"         | "--resume isn't for `score FOLDER DETECTIONS` (see --help)"
  rendering   | "belt.json x --overlap 0.5"              | "--overlap is for `score FOLDER DETECTIONS` (see --help)"
}

test "a score that can't start says why" with scenarios {
  refusal = each(Refusal.all)
  with_belt(() => {
    write_file("notes/notes.txt", "no frames here\n")
    expect run_command(refusal.arguments)
      == CommandResult { exit_code: 2, stderr: "skewcam: {refusal.message}\n" }
  })
}

test "an old truth in the last frame leaves no score, and is named before a bad line"
    with scenarios {
  detections = each("", "oops")
  with_belt(() => {
    write_file("found.jsonl", detections)
    truth = read_file("out/truth-000001.json") else panic("it was rendered")
    write_file("out/truth-000001.json", truth.replace(`,"symmetry":1`, ""))
    outcome = run_command("score out found.jsonl")
    expect outcome.exit_code == 2 and outcome.stdout == ""
    expect outcome.stderr.contains("truth-000001.json") and outcome.stderr.contains("symmetry")
  })
}

test "only truth files are scored, and frames may be missing" with scenarios {
  with_belt(() => {
    write_file("some/truth-000001.json", read_file("out/truth-000001.json") else panic("rendered"))
    for name in ["truth-0.json", "truth-+00000.json", "truth-000000.json.bak", "000000.json"] {
      write_file("some/{name}", "junk")
    }

    write_file("one.jsonl", belt_detections[0])
    lines = score_lines("some one.jsonl")
    expect lines.size == 5 and lines[4].starts_with(`{"frames":1,"found":1,"missed":3,`)
    expect run_command("score some found.jsonl").stderr.contains("line 2: frame 0 has no truth")
  })
}

// The pauses are short, since a file operation that's held for a minute fails.
test "a score waits for a run that's writing, and two scores don't wait for each other"
    with scenarios {
  operation = each_operation()
  with_belt(() => {
    expected = run_command("score out found.jsonl")
    (rendered, early) = pause_at(
      operation,
      4s,
      () => run_command("belt.json new"),
      _ => {
        (
          read_file_bytes("new/picture-000000.png") is not none,
          run_command("score new found.jsonl"),
        )
      },
    )

    expect rendered.exit_code == 0
    if early is some((had_begun, outcome)) {
      // Before the run has locked its folder, there's nothing to score or to wait for.
      if had_begun or outcome.exit_code != 2 {
        expect outcome.exit_code == 0 and outcome.stdout == expected.stdout
        expect outcome.stderr.lines().all(line => line.starts_with("waiting for the lock on new"))
      }
    }

    (first, second) = pause_at(
      operation,
      4s,
      () => run_command("score out found.jsonl"),
      _ => {
        start = Clock.monotonic()
        expect run_command("score out found.jsonl") == expected
        Clock.monotonic() - start
      },
    )

    expect first == expected
    if second is some(took) { expect took < 2s }
  })
}

test "scoring makes and changes nothing, however it ends" with scenarios {
  arguments = each(
    "out found.jsonl",
    "out belt.json",
    "out x",
    "x found.jsonl",
    "x/y x",
    "x",
    ". found.jsonl",
  )
  with_belt(() => {
    before = (all_paths(), files_in("out"), read_file("found.jsonl"))
    _ = run_command("score {arguments}")
    expect (all_paths(), files_in("out"), read_file("found.jsonl")) == before
  })
}

test "every detection and every due part is in the printed score once" (seed: u32) with scenarios {
  var scene = small_scene(seed), rng = random.new(seed)
  scene.sensor = Sensor { ..scene.sensor, width: 16, height: 14 }
  for edit part in scene.parts { part.position = [part.position[0] + 4, part.position[1] + 4] }
  with_tool(() => {
    write_file("scene.json", json.encode(scene))
    expect run_command("scene.json out") == CommandResult {}

    // Each seen part has up to two detections, which may be in the wrong frame.
    var due = List<(Int, Int)>(), lines = List<Text>()
    for frame in 0..2 {
      truth = saved_truth("out", frame)
      scored = if model.flash_time(scene, frame) is none { truth.root() } else { truth.at("flash") }
      for part in scored.at("parts").items() {
        seen = part.at("seen")
        if not seen.has_value() { continue }
        [pixels, covered, unlit] =
          ["pixels", "covered", "unlit"].map(name => seen.at(name).int()) else panic("three")
        if not seen.at("at_border").bool() and F64(pixels - unlit) >= F64(pixels + covered) / 2.0 {
          due.push((frame, part.at("number").int()))
        }

        for _ in 0..rng.below(3) {
          lines.push("\{\"frame\": {rng.below(2)}, \"box\": {seen.at("box").json()}}")
        }
      }
    }

    rng.shuffle(edit lines)
    write_file("found.jsonl", lines.join("\n\n"))
    printed = score_lines("out found.jsonl --overlap 0.2")
    verdicts = printed[..printed.size - 1].map(line => json.decode<Verdict>(line))
    expect verdicts
        .filter(each => each.result is not :missed)
        .map(each => each.line else 0)
        .sorted()
      == List.filled_by(lines.size, at => 2 * at + 1)
    expect verdicts
        .filter(each => each.result is :found | :missed)
        .map(each => (Int(each.frame), Int(each.part else 0)))
      == due.sorted()

    summary = json.decode<Summary>(printed[printed.size - 1])
    expect summary.found + summary.excused + summary.false_alarms == lines.size
    expect summary.found + summary.missed == due.size
  })
}
