// Runs the real main on a simulated machine. This file has the tests of the command line, and the
// helpers that it shares with those in commands/.
import sim
import server/scenarios { CommandResult, main_host, read_file, run_command, write_file }

const bar = """
  \{
    "sensor": \{"width": 6, "height": 3, "exposure_us": 1000, "row_delay_us": 1000},
    "parts": [
      \{"number": 300, "shade": 200, "outline": [[0, 0], [2, 0], [2, 3], [0, 3]], "velocity": [1000, 0]}
    ]
  }
  """

pub fn with_tool(scene: fn()) {
  scenarios.run(main, autostart: false, files: [("bar.json", bar)], scene)
}

// It isn't decoded as a Truth, which would take a missing field for a null.
pub fn saved_truth(folder: Str, frame: Int) -> json.Doc {
  path = "{folder}/truth-{frame.zero_pad(6)}.json"
  json.parse(read_file(path) else panic("there's no {path}"))
}

// Returns each file's name and contents.
pub fn files_in(folder: Path) -> List<(Text, List<u8>)> {
  main_host().run_function(() => {
    io.list_names(folder).map(name => (copy name, io.read("{folder}/{name}")))
  })
}

fn all_paths() -> List<Text> {
  main_host().run_function(() => io.walk(".", _ => true).map(entry => copy entry.name))
}

// No command in these tests makes this many file operations.
const operation_limit = 90

// Tries a test once for each file operation that a command may make.
fn each_operation() -> Int { each(1..=operation_limit) }

// Runs `second` while `first` is paused at a file operation. Its result is none if `first` ended
// before that.
fn pause_at<A, B>(
  operation: Int,
  timeout: Duration,
  first: concurrent fn() -> A,
  second: concurrent fn(Int) -> B,
) -> (A, B?) {
  results = sim.pause_at_file_operation(operation, timeout, first, second)
  if operation == operation_limit { expect results.1 is none }  // So no operation was left out.
  results
}

// Renders a scene into `out` as an earlier version did, whose truths lacked these fields.
pub fn render_without(scene: Str, fields: [Str]) {
  expect run_command("{scene} out") == CommandResult {}
  for (name, contents) in files_in("out") {
    if not name.starts_with("truth-") { continue }
    truth = json.parse(contents)
    expect fields.all(field => truth.root().get(field) is not none)
    kept = truth.root().entries().filter(field => not fields.has(field.name))
    members = kept.map(field => "\"{field.name}\":{truth.at(field.name).json()}")
    write_file("out/{name}", "\{{members.join(",")}}\n")
  }
}

pub fn resumed(kept: Int, rendered: Int) -> CommandResult {
  CommandResult { stdout: "\{\"kept\":{kept},\"rendered\":{rendered}}\n" }
}

pub fn score_lines(arguments: Str) -> List<Text> {
  outcome = run_command("score {arguments}")
  expect outcome.exit_code == 0 and outcome.stderr == "" and outcome.stdout.ends_with("\n")
  outcome.stdout.lines().map(line => copy line)
}

test "a missing scene or operand" with scenarios {
  with_tool(() => {
    expect run_command("x out")
      == CommandResult { exit_code: 2, stderr: "skewcam: \"x\": no such file or folder\n" }
    expect run_command("bar.json").exit_code == 2
    expect run_command("--help").stdout.contains("SCENE FOLDER")
  })
}

test "a scene's file may be named `score` or `help`" with scenarios {
  name = each("score", "help")
  with_tool(() => {
    write_file(name, bar)
    expect run_command("{name} out") == CommandResult {}
    expect read_file("out/truth-000000.json") is not none
    expect run_command("{name} new --resume") == resumed(0, 1)
  })
}
