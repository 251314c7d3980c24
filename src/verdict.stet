// What became of each part and detection in a frame. Each verdict is a line of the score.
import json { Json }
import ./boxes { Reading }
import ./detection { Detection }
import ./pairing { Contest, Pairing }
import ./part { PartNumber }
import ./sensor { FrameNumber }
import ./target { Target }
import ./truth { Thousandths }

pub type Outcome = found | missed | excused | false_alarm

pub Outcome is Json { false_alarm as "false" }

// Only a found part has an offset or a turn.
pub data Verdict {
  frame: FrameNumber,
  result: Outcome,
  part: PartNumber? = none,
  line: Int? = none,
  offset: [Thousandths; 2]? = none,
  turn: Thousandths? = none,
}

pub Verdict is Json { writes_null = true }

// Returns the parts' verdicts by number, and then the false detections by line.
pub fn judge(frame: FrameNumber, contest: Contest) -> List<Verdict> {
  pairing = Pairing(contest)
  var verdicts = List<Verdict>()
  for index, target in contest.targets {
    if pairing.detection_of[index] is some(partner) {
      verdicts.push(paired(frame, target, contest.detections[partner]))
    } else if target.is_due {
      verdicts.push(Verdict { frame, result: :missed, part: target.number })
    }
  }

  for index, detection in contest.detections {
    if pairing.target_of[index] is none {
      verdicts.push(Verdict { frame, result: :false_alarm, line: detection.line })
    }
  }

  verdicts
}

fn paired(frame: FrameNumber, target: Target, detection: Detection) -> Verdict {
  excused = Verdict { frame, result: :excused, part: target.number, line: detection.line }
  if not target.is_due { return excused }
  Verdict {
    ..excused,
    result: :found,
    offset: detection.position.map(at => [at[0] - target.position[0], at[1] - target.position[1]]),
    turn: detection.angle.map(angle => least_turn(angle, target)),
  }
}

// 360 / symmetry needn't be a whole number of thousandths. So the angle is multiplied by the
// symmetry, which makes the part look the same every 360 degrees, and only the answer is rounded.
fn least_turn(angle: Reading, target: Target) -> Thousandths {
  scaled = ((angle - target.angle).units * target.symmetry).floor_mod(360_000)
  Thousandths.units(min(scaled, 360_000 - scaled)).div(target.symmetry, :half_up)
}
