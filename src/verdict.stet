// What became of each part and detection in a frame. Each verdict is a line of the score.
import json { Json }
import ./boxes { Reading }
import ./detection { Detection }
import ./pairing { Contest, Pairing }
import ./part { PartNumber }
import ./sensor { FrameNumber }
import ./target { Target }
import ./thousandths { Thousandths }

pub type Outcome = found | missed | excused | false_alarm

pub Outcome is Json { false_alarm as "false" }

// Only a found part has an offset or a turn.
pub data Verdict {
  frame: FrameNumber,
  result: Outcome,
  part: PartNumber? = none,
  line: Int? = none,
  offset: [Thousandths; 2]? = none,
  turn: Thousandths? = none,
}

pub Verdict is Json { writes_null = true }

pub spec fn times_detected(verdicts: [Verdict], line: Int) -> Int {
  verdicts.count(each => each.line == line and each.result is :found | :excused | :false_alarm)
}

pub spec fn times_due(verdicts: [Verdict], number: PartNumber) -> Int {
  verdicts.count(each => each.part == number and each.result is :found | :missed)
}

pub spec fn Verdict.is_from(self, contest: Contest, pairing: Pairing) -> Bool {
  if @result is :false_alarm {
    return @part is none and any index, detection in contest.detections {
      @line == detection.line and pairing.target_of.get(index) is some(none)
    }
  }

  any index, target in contest.targets {
    @part == target.number
      and target.is_due == (@result is not :excused)
      and if @result is :missed {
        @line is none and pairing.detection_of.get(index) is some(none)
      } else {
        pairing.detection_of.get(index) is some(some(partner))
          and contest.detections.get(partner) is some(detection)
          and @line == detection.line
      }
  }
}

// Returns the parts' verdicts by number, and then the false detections by line.
pub fn judge(frame: FrameNumber, contest: Contest) -> List<Verdict> {
  require contest.is_in_order()

  // Every detection is counted once, as found, excused or false.
  claim every detection in contest.detections { times_detected(result, detection.line) == 1 }

  // Every due part is counted once, as found or missed, and no other part is.
  claim every target in contest.targets { times_due(result, target.number) == Int(target.is_due) }

  // Nothing else is counted, and each verdict goes by the pairing.
  claim every verdict in result {
    verdict.frame == frame and verdict.is_from(contest, Pairing(contest))
  }

  pairing = Pairing(contest)
  var verdicts = List<Verdict>()
  for index, target in contest.targets {
    invariant every other, detection in contest.detections {
      times_detected(verdicts, detection.line)
        == Int(pairing.target_of[other] is some(partner) and partner < index)
    }

    invariant every other, each in contest.targets {
      times_due(verdicts, each.number) == Int(each.is_due and other < index)
    }

    if pairing.detection_of[index] is some(partner) {
      verdicts.push(paired(frame, target, contest.detections[partner]))
    } else if target.is_due {
      verdicts.push(Verdict { frame, result: :missed, part: target.number })
    }
  }

  for index, detection in contest.detections {
    invariant every other, each in contest.detections {
      times_detected(verdicts, each.line)
        == Int(pairing.target_of[other] is not none or other < index)
    }

    if pairing.target_of[index] is none {
      verdicts.push(Verdict { frame, result: :false_alarm, line: detection.line })
    }
  }

  verdicts
}

fn paired(frame: FrameNumber, target: Target, detection: Detection) -> Verdict {
  excused = Verdict { frame, result: :excused, part: target.number, line: detection.line }
  if not target.is_due { return excused }
  Verdict {
    ..excused,
    result: :found,
    offset: detection.position.map(at => [at[0] - target.position[0], at[1] - target.position[1]]),
    turn: detection.angle.map(angle => least_turn(angle, target)),
  }
}

// 360 / symmetry needn't be a whole number of thousandths. So the angle is multiplied by the
// symmetry, which makes the part look the same every 360 degrees, and only the answer is rounded.
fn least_turn(angle: Reading, target: Target) -> Thousandths {
  scaled = ((angle - target.angle).units * target.symmetry).floor_mod(360_000)
  Thousandths.units(min(scaled, 360_000 - scaled)).div(target.symmetry, :half_up)
}
