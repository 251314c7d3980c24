// Strobed frames, which the real main renders, resumes and scores by rules of their own.
import json
import server/scenarios { CommandResult, read_file, remove_file, run_command, write_file }
import ../main { files_in, render_without, resumed, saved_truth, score_lines, with_tool }
import ../model
import ../scene { Scene }
import ../scenes { strobed_scene }
import ../ticks { Micros }

const strobed_square = """
  \{"sensor": \{"width": 320, "height": 240, "exposure_us": 20000, "row_delay_us": 30},
   "lamp": \{"flashes": [\{"level": 1000, "start_us": 8000, "duration_us": 20}]},
   "parts": [\{"number": 1, "shade": 200, "outline": [[0, 0], [40, 0], [40, 40], [0, 40]], "position": [50, 100], "velocity": [8000, 0]}]}
  """

const pictured_square =
  `{"frame": 0, "box": [114, 100, 155, 140], "position": [114, 100], "angle": 0}`

// A strobed frame's truth, as a version with neither `flash` nor `scene` saved it.
const earliest_truth =
  `{"frame":0,"time_us":5000.000,"top_row_time_us":5000.000,"row_delay_us":0.000,`
    + `"parts":[{"number":1,"position":[7.000,2.000],"angle":0.000,`
    + `"seen":{"pixels":16,"box":[7,2,11,6],"center":[9.000,4.000],"covered":0,"unlit":0,"at_border":false},"symmetry":1}]}`
    + "\n"

// A square that goes ten pixels one way and then back, in each of six frames.
fn shuttle(number: Int, left: Int, speed: Int) -> Text {
  changes = List.filled_by(11, at => {
    `{"time_us": `
      + "{10_000 * (at + 1)}, \"velocity\": [{if at % 2 == 0 { -speed } else { speed }}, 0]}"
  })

  """
    \{"number": {number}, "shade": 200, "outline": [[0, 0], [4, 0], [4, 4], [0, 4]],
     "position": [{left}, 2], "velocity": [{speed}, 0], "changes": [{changes.join(", ")}]}
    """
}

// Returns the detections of a program that finds just the parts that it's fair to ask for, by
// number. It sees a strobed frame in the middle of the flash, and any other as the map does.
fn perfect_detections(scene: Scene, frame: Int) -> List<Text> {
  (width, height) = (scene.sensor.width, scene.sensor.height)
  exposure = scene.sensor.exposure_us.units
  middles = List.filled_by(height, y => {
    model.flash_time(scene, frame) else (model.row_start(scene, frame, y) + exposure / 2)
  })

  time = model.flash_time(scene, frame)
    else (
      (model.row_start(scene, frame, 0) + model.row_start(scene, frame, height - 1) + exposure) / 2
    )
  var lines = List<Text>()
  for layer, part in reverse scene.parts {
    var xs = List<Int>(), ys = List<Int>(), lit = 0, bare = 0
    for y, tick in middles {
      is_lit = 2 * 255 * model.row_light(scene, frame, y) >= exposure * 1_000_000
      bare += model.labels_at(Scene { ..scene, parts: scene.parts[layer..layer + 1] }, y, tick)
        .count(label => label > 0)
      for x, label in model.labels_at(scene, y, tick) {
        if label != part.number { continue }
        xs.push(x)
        ys.push(y)
        lit += Int(is_lit)
      }
    }

    if xs.is_empty() or 2 * lit < bare { continue }
    xs.sort()
    box = [xs[0], ys[0], xs[xs.size - 1] + 1, ys[ys.size - 1] + 1]
    if box[0] == 0 or box[1] == 0 or box[2] == width or box[3] == height { continue }
    place = model.place_at(part, time)
    lines.push("""
      \{"frame": {frame}, "box": {json.encode(box)}, "position": [{place.x}e-12, {place.y}e-12], "angle": {place.angle}e-12}
      """)
  }

  lines
}

test "a strobed part is scored where the flash shows it" with scenarios {
  with_tool(() => {
    write_file("scene.json", strobed_square)
    write_file("found.jsonl", pictured_square)
    expect run_command("scene.json out") == CommandResult {}
    expect score_lines("out found.jsonl") == [
      `{"frame":0,"result":"found","part":1,"line":1,"offset":[-0.080,0.000],"turn":0.000}`,
      `{"frames":1,"found":1,"missed":0,"excused":0,"false":0,"recall":1.000,"precision":1.000,"distance":{"mean":0.080,"worst":0.080},"turn":{"mean":0.000,"worst":0.000}}`,
    ]

    truth = saved_truth("out", 0)
    expect truth.at("parts").list(part => part.at("position").json()) == ["[158.680,100.000]"]
    expect truth.at("flash").json()
      == `{"time_us":8010.000,"parts":[{"number":1,"position":[114.080,100.000],"angle":0.000,`
        + `"seen":{"pixels":1600,"box":[114,100,154,140],"center":[134.000,120.000],"covered":0,"unlit":0,"at_border":false},"symmetry":1}]}`
  })
}

test "a frame is strobed only if every row has all of one firing, and most of its light from it"
    with scenarios {
  // Frame 1's flash begins a nanosecond before the last row opens, frame 3's gives exactly half of
  // the light, and frame 5 has two alike.
  scene = """
    \{"sensor": \{"width": 40, "height": 8, "exposure_us": 10000, "row_delay_us": 100, "frames": 6, "frame_period_us": 20000},
     "lamp": \{"steady": 0.1, "flashes": [
       \{"level": 100, "start_us": 700, "duration_us": 20},
       \{"level": 100, "start_us": 20699.999, "duration_us": 20},
       \{"level": 100, "start_us": 49980, "duration_us": 20},
       \{"level": 50, "start_us": 62000, "duration_us": 20},
       \{"level": 100, "start_us": 82000, "duration_us": 20},
       \{"level": 40, "start_us": 88000, "duration_us": 20},
       \{"level": 100, "start_us": 102000, "duration_us": 20},
       \{"level": 100, "start_us": 108000, "duration_us": 20}]},
     "parts": [{shuttle(1, 4, 1000)}, {shuttle(2, 41, -1000)}]}
    """
  detections = [
    `{"frame": 0, "box": [5, 2, 9, 6], "position": [5, 2]}`,
    `{"frame": 1, "box": [9, 2, 13, 6], "position": [9, 2]}`,
    `{"frame": 2, "box": [14, 2, 18, 6], "position": [14, 2]}`,
    `{"frame": 2, "box": [31, 2, 35, 6]}`,
    `{"frame": 3, "box": [9, 2, 13, 6], "position": [9, 2]}`,
    `{"frame": 4, "box": [6, 2, 10, 6], "position": [6, 2]}`,
    `{"frame": 4, "box": [39, 2, 40, 6]}`,
    `{"frame": 5, "box": [6, 2, 10, 6], "position": [6, 2]}`,
  ]

  with_tool(() => {
    write_file("scene.json", scene)
    write_file("found.jsonl", detections.join("\n") + "\n")
    expect run_command("scene.json out") == CommandResult {}
    expect run_command("scene.json out --resume") == resumed(6, 0)
    expect score_lines("out found.jsonl") == [
      `{"frame":0,"result":"found","part":1,"line":1,"offset":[0.290,0.000],"turn":null}`,
      `{"frame":1,"result":"found","part":1,"line":2,"offset":[-0.350,0.000],"turn":null}`,
      `{"frame":2,"result":"found","part":1,"line":3,"offset":[0.010,0.000],"turn":null}`,
      `{"frame":2,"result":"found","part":2,"line":4,"offset":null,"turn":null}`,
      `{"frame":3,"result":"found","part":1,"line":5,"offset":[-0.350,0.000],"turn":null}`,
      `{"frame":4,"result":"found","part":1,"line":6,"offset":[-0.010,0.000],"turn":null}`,
      `{"frame":4,"result":"excused","part":2,"line":7,"offset":null,"turn":null}`,
      `{"frame":5,"result":"missed","part":1,"line":null,"offset":null,"turn":null}`,
      `{"frame":5,"result":"false","part":null,"line":8,"offset":null,"turn":null}`,
      `{"frames":6,"found":6,"missed":1,"excused":1,"false":1,"recall":0.857,"precision":0.857,"distance":{"mean":0.202,"worst":0.350},"turn":null}`,
    ]

    expect List.filled_by(6, frame => saved_truth("out", frame).at("flash").get("time_us")?.json())
      == ["710.000", none, "49990.000", none, "82010.000", none]

    // Part 2 comes into view after the first flash.
    truth = saved_truth("out", 0)
    expect truth.at("parts").list(part => part.at("seen").has_value()) == [true, true]
    expect truth.at("flash").at("parts").list(part => part.at("seen").has_value()) == [true, false]
  })
}

test "software that finds just what's pictured has a perfect score, under any flashes" (seed: u32)
    with scenarios {
  scene = strobed_scene(seed)
  detections = perfect_detections(scene, 0) + perfect_detections(scene, 1)
  with_tool(() => {
    write_file("scene.json", json.encode(scene))
    write_file("found.jsonl", detections.join("\n"))
    expect run_command("scene.json out") == CommandResult {}
    printed = score_lines("out found.jsonl --overlap 1")
    expect printed.size == detections.size + 1
    for line in printed[..detections.size] {
      expect line.contains(`"found"`) and line.ends_with(`"offset":[0.000,0.000],"turn":0.000}`)
    }

    for frame in 0..2 {
      flash = saved_truth("out", frame).at("flash").get("time_us")?.json()
      expect flash == model.flash_time(scene, frame).map(tick => "{Micros.units(tick)}")
    }
  })
}

test "an earlier version's strobed frame is resumed, and is still scored by its map"
    with scenarios {
  (has_scene, is_finished) = (each(true, false), each(true, false))
  with_tool(() => {
    write_file("scene.json", strobed_square)
    render_without("scene.json", if has_scene { ["flash"] } else { ["flash", "scene"] })
    before = files_in("out")
    if not is_finished { remove_file("out/labels-000000.png") }
    expect run_command("scene.json out --resume") == resumed(Int(is_finished), Int(not is_finished))
    expect files_in("out") == before

    write_file("found.jsonl", pictured_square + "\n" + `{"frame": 0, "box": [154, 100, 203, 140]}`)
    expect score_lines("out found.jsonl")[..2] == [
      `{"frame":0,"result":"found","part":1,"line":2,"offset":null,"turn":null}`,
      `{"frame":0,"result":"false","part":null,"line":1,"offset":null,"turn":null}`,
    ]
  })
}

test "a run may have an earlier truth, a strobed frame and two flashes alike" with scenarios {
  scene = """
    \{"sensor": \{"width": 40, "height": 8, "exposure_us": 10000, "row_delay_us": 0, "frames": 3, "frame_period_us": 10000},
     "lamp": \{"flashes": [
       \{"level": 100, "start_us": 1000, "duration_us": 20},
       \{"level": 100, "start_us": 11000, "duration_us": 20},
       \{"level": 100, "start_us": 21000, "duration_us": 20},
       \{"level": 100, "start_us": 21000, "duration_us": 20}]},
     "parts": [\{"number": 1, "shade": 200, "outline": [[0, 0], [4, 0], [4, 4], [0, 4]], "position": [2, 2], "velocity": [1000, 0]}]}
    """
  detections = [
    `{"frame": 0, "box": [3, 2, 7, 6], "position": [3, 2]}`,
    `{"frame": 1, "box": [13, 2, 17, 6], "position": [13, 2]}`,
    `{"frame": 2, "box": [23, 2, 27, 6], "position": [23, 2]}`,
  ]

  with_tool(() => {
    write_file("scene.json", scene)
    write_file("found.jsonl", detections.join("\n") + "\n")
    write_file("out/truth-000000.json", earliest_truth)
    expect run_command("scene.json out --resume") == resumed(0, 3)
    expect read_file("out/truth-000000.json") == earliest_truth
    expect [1, 2].map(frame => saved_truth("out", frame).at("flash").get("time_us")?.json())
      == ["11010.000", none]
    expect score_lines("out found.jsonl") == [
      `{"frame":0,"result":"missed","part":1,"line":null,"offset":null,"turn":null}`,
      `{"frame":0,"result":"false","part":null,"line":1,"offset":null,"turn":null}`,
      `{"frame":1,"result":"found","part":1,"line":2,"offset":[-0.010,0.000],"turn":null}`,
      `{"frame":2,"result":"missed","part":1,"line":null,"offset":null,"turn":null}`,
      `{"frame":2,"result":"false","part":null,"line":3,"offset":null,"turn":null}`,
      `{"frames":3,"found":1,"missed":2,"excused":0,"false":2,"recall":0.333,"precision":0.333,"distance":{"mean":0.010,"worst":0.010},"turn":null}`,
    ]
  })
}

test "a truth whose `flash` is null isn't scored" with scenarios {
  with_tool(() => {
    write_file("out/truth-000000.json", earliest_truth.replace("]}\n", "],\"flash\":null}\n"))
    write_file("found.jsonl", `{"frame": 0, "box": [7, 2, 11, 6]}`)
    outcome = run_command("score out found.jsonl")
    expect outcome.exit_code == 2 and outcome.stdout == "" and outcome.stderr.contains("damaged")
  })
}
