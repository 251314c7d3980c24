fn found(offset: [Thousandths; 2]?, turn: Thousandths?) -> Verdict {
  Verdict { frame: 0, result: :found, offset, turn }
}

fn summary_of(verdicts: [Verdict]) -> Summary {
  var totals = Totals()
  totals.add_frame(verdicts)
  totals.summary()
}

test "each is null with nothing to divide by" {
  expect json.encode(summary_of([Verdict { frame: 0, result: :excused }]))
    == `{"frames":1,"found":0,"missed":0,"excused":1,"false":0,"recall":null,"precision":null,`
      + `"distance":null,"turn":null}`
}

test "ratios are rounded with halves up" {
  missed = List.filled(15, Verdict { frame: 0, result: :missed })
  wrong = List.filled(2, Verdict { frame: 0, result: :false_alarm })
  summary = summary_of(missed + wrong + [found(none, none)])
  expect summary.recall == 0.063 and summary.precision == 0.333
}

test "a mean is of the rounded lengths, and of only those that were given" {
  // The lengths are 1.414 and 1.414 thousandths, and then 2.236. Unrounded, their mean is over 1.5.
  verdicts = [
    found([0.001, 0.001], 0.002),
    found([-0.001, 0.001], none),
    found([0.002, -0.001], 0.001),
  ]
  summary = summary_of(verdicts + [found(none, none)])
  expect summary.distance == Spread { mean: 0.001, worst: 0.002 }
  expect summary.turn == Spread { mean: 0.002, worst: 0.002 }
}

test "the longest offsets are exact, and add up without overflow" {
  far = found([-75_000_000_000_000.003, 100_000_000_000_000.004], none)
  expect summary_of(List.filled(1000, far)).distance
    == Spread { mean: 125_000_000_000_000.005, worst: 125_000_000_000_000.005 }
}

test "a length is the nearest thousandth" (x: i16, y: i16) {
  offset = [Thousandths.units(x), Thousandths.units(y)]
  expect F64(length(offset).units) == (F64(x) * F64(x) + F64(y) * F64(y)).sqrt().round()
}
