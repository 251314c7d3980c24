// Pairs one frame's parts with its detections.
//
// The rule is to go through every pair that overlaps enough, best first, and to keep each whose
// members are both still free. Where boxes are piled up, there are too many pairs to list. But a
// pair that's the best one left for both of its members is sure to be kept, so those are looked
// for.
import ./boxes { Overlap, Threshold }
import ./detection { Detection }
import ./lineup { Lineup }
import ./target { Target }

// The targets are in order of number, and the detections in order of line.
pub data Contest { targets: [Target], detections: [Detection], least: Threshold }

// The two are given by their indexes.
type Pair { target: Size, detection: Size, is_due: Bool, overlap: Overlap }

fn Contest.pair(self, target: Size, detection: Size) -> Pair? {
  overlap = try @targets[target].box.overlap(@detections[detection].box, @least)
  Pair { target, detection, is_due: @targets[target].is_due, overlap }
}

fn Pair.is_before(self, other: Pair) -> Bool {
  if @is_due != other.is_due { return @is_due }
  if @overlap.exceeds(other.overlap) { return true }
  if other.overlap.exceeds(@overlap) { return false }
  (@target, @detection) < (other.target, other.detection)
}

fn better(best: Pair?, other: Pair?) -> Pair? {
  (some(first), some(second)) = (best, other) else return best else other
  if second.is_before(first) { second } else { first }
}

// Each list gives the index of a member's partner.
pub type Pairing { pub readonly detection_of: List<Size?>, pub readonly target_of: List<Size?> }

pub fn Pairing.new(contest: Contest) -> Pairing {
  var pairing = Pairing {
    detection_of: List.filled(contest.targets.size, none),
    target_of: List.filled(contest.detections.size, none),
  }

  targets = Lineup(contest.targets.map(target => target.box))
  detections = Lineup(contest.detections.map(detection => detection.box))

  // Each target here waits for the next, which has a better claim to its best detection. That one
  // is paired before it's removed, so the number of steps is at most three for each target.
  var waiting = List<Size>()
  for first in 0..contest.targets.size {
    if pairing.detection_of[first] is none { waiting.push(first) }
    while waiting.pop() is some(target) {
      wanted = pairing.best_for_target(contest, target, detections) else continue
      best =
        pairing.best_for_detection(contest, wanted.detection, targets) else panic("`wanted` is one")
      if best.target == target {
        pairing.keep(best)
      } else {
        waiting.push(target)
        waiting.push(best.target)
      }
    }
  }

  pairing
}

fn Pairing.keep(edit self, pair: Pair) {
  @detection_of[pair.target] = pair.detection
  @target_of[pair.detection] = pair.target
}

// Of the pairs with a detection that's still free.
fn Pairing.best_for_target(self, contest: Contest, target: Size, detections: Lineup) -> Pair? {
  var best: Pair? = none
  for near in detections.near(contest.targets[target].box, contest.least) {
    if @target_of[near.index] is none { best = better(best, contest.pair(target, near.index)) }
  }

  best
}

// Of the pairs with a target that's still free.
fn Pairing.best_for_detection(self, contest: Contest, detection: Size, targets: Lineup) -> Pair? {
  var best: Pair? = none
  for near in targets.near(contest.detections[detection].box, contest.least) {
    if @detection_of[near.index] is none {
      best = better(best, contest.pair(near.index, detection))
    }
  }

  best
}
