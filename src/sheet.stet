// A run's truths and the detections in its frames. They're all gathered before any is scored, so a
// mistake in the last one leaves no score half printed.
import json
import ./boxes { Threshold }
import ./detection { Detection }
import ./pairing { Contest }
import ./sensor { FrameNumber }
import ./summary { Totals }
import ./target { Target }
import ./truth { Truth }
import ./verdict { judge }

type Frame { number: FrameNumber, targets: List<Target>, detections: List<Detection> = [] }

pub type Sheet { frames: Map<Int, Frame>, lines_read: Int = 0 }

pub data BadLine { line: Int, problem: Text }

pub fn Sheet.new() -> Sheet { Sheet { frames: Map() } }

// The truths have to come in order of frame.
pub fn Sheet.add_truth(edit self, truth: Truth) {
  // A strobed frame's picture shows the parts where they were in the flash.
  parts = if truth.flash is some(flash) { flash.parts[..] } else { truth.parts[..] }
  var targets = parts.filter_map(part => Target.of(part))
  targets.sort_by_int(target => target.number)
  @frames[truth.frame] = Frame { number: truth.frame, targets }
}

// Takes the next line of the detections, once all the truths are in.
pub fn Sheet.add_line(edit self, text: [u8]) {
  @lines_read += 1
  if text.trim().is_empty() { return }
  line = @lines_read
  detection = Detection.parse(text, line) catch e { fail BadLine { line, problem: "{e}" } }
  edit frame = @frames.get(detection.frame)
    else fail BadLine { line, problem: "frame {detection.frame} has no truth file" }
  frame.detections.push(detection)
}

// Passes the score to `add`, a line at a time.
pub fn Sheet.write<E>(self, least: Threshold, add: fn([u8]) fails E) {
  var totals = Totals()
  for _, frame in @frames {
    contest = Contest { targets: frame.targets, detections: frame.detections, least }
    verdicts = judge(frame.number, contest)
    totals.add_frame(verdicts)
    for verdict in verdicts { add(json.encode(verdict) + "\n") }
  }

  add(json.encode(totals.summary()) + "\n")
}
