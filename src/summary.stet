// The last line of a score.
import json { Json }
import ./thousandths { Thousandths }
import ./verdict { Verdict }

pub data Summary {
  frames: Int,
  found: Int,
  missed: Int,
  excused: Int,
  false_alarms: Int,
  recall: Thousandths?,
  precision: Thousandths?,
  distance: Spread?,
  turn: Spread?,
}

pub data Spread { mean: Thousandths, worst: Thousandths }

pub Summary is Json {
  writes_null = true
  false_alarms as "false"
}

pub type Totals {
  frames: Int = 0,
  found: Int = 0,
  missed: Int = 0,
  excused: Int = 0,
  false_alarms: Int = 0,
  distances: Errors = Errors {},
  turns: Errors = Errors {},
}

pub fn Totals.new() -> Totals { Totals {} }

pub fn Totals.add_frame(edit self, verdicts: [Verdict]) {
  claim @found == old @found + verdicts.count(each => each.result is :found)
  claim @missed == old @missed + verdicts.count(each => each.result is :missed)
  claim @excused == old @excused + verdicts.count(each => each.result is :excused)
  claim @false_alarms == old @false_alarms + verdicts.count(each => each.result is :false_alarm)

  @frames += 1
  for verdict in verdicts {
    match verdict.result {
      :found => @found += 1
      :missed => @missed += 1
      :excused => @excused += 1
      :false_alarm => @false_alarms += 1
    }

    if verdict.offset is some(offset) { @distances.add(length(offset)) }
    if verdict.turn is some(turn) { @turns.add(turn) }
  }
}

pub fn Totals.summary(self) -> Summary {
  Summary {
    frames: @frames,
    found: @found,
    missed: @missed,
    excused: @excused,
    false_alarms: @false_alarms,
    recall: Thousandths.from_ratio(@found, @found + @missed, :half_up),
    precision: Thousandths.from_ratio(@found, @found + @false_alarms, :half_up),
    distance: @distances.spread(),
    turn: @turns.spread(),
  }
}

// The sum is in thousandths.
type Errors { count: Int = 0, sum: i128 = 0, worst: Thousandths = 0 }

fn Errors.add(edit self, error: Thousandths) {
  @count += 1
  @sum += error.units
  @worst = max(@worst, error)
}

fn Errors.spread(self) -> Spread? {
  Spread { mean: Thousandths.units(Int(try @sum.div_round(@count, :half_up))), worst: @worst }
}

// To the nearest thousandth. An offset can have more digits than a float, so this searches for the
// least n for which n + 1/2 is too long.
fn length(offset: [Thousandths; 2]) -> Thousandths {
  (x, y) = (offset[0].units.abs(), offset[1].units.abs())
  square = i128(x) * x + i128(y) * y
  var low = max(x, y), high = x + y
  while low < high {
    middle = low + (high - low) / 2
    if i128(middle) * (middle + 1) < square { low = middle + 1 } else { high = middle }
  }

  Thousandths.units(low)
}
