test "a line with every field, and others" {
  text = `{"frame": 3, "box": [-1, 2.5, 7, 6e0], "position": [3.35, 1.6], "angle": -359,`
    + ` "note": 1e999, "note": {"box": 1, "box": 2}, "deep": `
    + "[".repeat(500)
    + "]".repeat(500)
    + "}"
  expect Detection.parse(text, 8) == Detection {
    line: 8,
    frame: 3,
    box: Rect { left: -1, top: 2.5, right: 7, bottom: 6 },
    position: [3.35, 1.6],
    angle: -359,
  }
}

test "null means absent, and a box may be empty once it's rounded" {
  rest = each("", `, "position": null, "angle": null`)
  expect Detection.parse(`{"frame": 0, "box": [2.0004, 5, 2.0001, 5]` + rest + "}", 1)
    == Detection { line: 1, frame: 0, box: Rect { left: 2, top: 5, right: 2, bottom: 5 } }
}

table Malformed  | text: Str                                       | message: Str {
  cut_short      | `{"frame": 0, "box": [0, 0`                     | `must be JSON, but ends too soon`
  two_objects    | `{"frame": 0, "box": [0, 0, 1, 1]} {}`          | `must be JSON, but has a syntax error at byte 34`
  list           | `[0, 0, 1, 1]`                                  | `must be an object`
  no_frame       | `{"box": [0, 0, 1, 1]}`                         | `"frame": is needed`
  half_frame     | `{"frame": 0.5, "box": [0, 0, 1, 1]}`           | `"frame": must be a whole number`
  null_box       | `{"frame": 0, "box": null}`                     | `"box": is needed`
  three_edges    | `{"frame": 0, "box": [0, 0, 1]}`                | `"box": must have 4 numbers`
  five_edges     | `{"frame": 0, "box": [0, 0, 1, 1, 1]}`          | `"box": must have 4 numbers`
  quoted         | `{"frame": 0, "box": [0, 0, "1", 1]}`           | `"box[2]": must be a number`
  too_far        | `{"frame": 0, "box": [0, 0, 10000000.001, 1]}`  | `"box[2]": must be -10000000 to 10000000`
  backward       | `{"frame": 0, "box": [1.001, 0, 1, 1]}`         | `"box": is inside out`
  upside_down    | `{"frame": 0, "box": [0, 1.001, 1, 1]}`         | `"box": is inside out`
  short_position | `{"frame": 0, "box": [0, 0, 1, 1], "position": [1]}` | `"position": must have 2 numbers`
  null_x         | `{"frame": 0, "box": [0, 0, 1, 1], "position": [null, 1]}` | `"position[0]": must be a number`
  false_angle    | `{"frame": 0, "box": [0, 0, 1, 1], "angle": false}` | `"angle": must be a number`
  two_frames     | `{"frame": 0, "box": [0, 0, 1, 1], "frame": 1}` | `"frame": is given twice`
}

test "a malformed line says what's wrong" {
  malformed = each(Malformed.all)
  _ = Detection.parse(malformed.text, 1) catch e {
    expect "{e}" == malformed.message
    return
  }

  panic("it was accepted")
}

fn read(text: Str) -> Reading? { nearest(decimal.split(text) else panic("it's a number")) }

expect read("2.04999995") == 2.05 and read("0.9995") == 1 and read("0.00005") == 0
expect read("0.0005") == 0.001 and read("-0.0005") == 0 and read("-0.00150") == -0.001
expect read("0.000499999999999999999999999999999999999999999") == 0
expect read("-0.000500000000000000000000000000000000000000001") == -0.001
expect read("1E+7") == 10_000_000 and read("-10000000.0005") == -10_000_000
expect read("10000000.0005") is none and read("-1e8") is none
expect read("1e99999999999999999999") is none and read("1e-99999999999999999999") == 0
expect read("0e99999999999999999999") == 0 and read("0." + "0".repeat(500) + "25e501") == 2.5

test "a number is rounded as its exact value is" (digits: i32, places: u8) {
  exponent = Int(places % 14)
  scale = 10.pow(exponent)
  expected = (2000 * Int(digits) + scale).floor_div(2 * scale)
  expect read("{digits}e-{exponent}") == Reading.of(Thousandths.units(expected))
}
