// Pairs one frame's parts with its detections.
//
// The rule is to go through every pair that overlaps enough, best first, and to keep each whose
// members are both still free. Where boxes are piled up, there are too many pairs to list. But a
// pair that's the best one left for both of its members is sure to be kept, so those are looked
// for.
part proofs/pairing

import ./boxes { Overlap, Threshold, overlap_enough, shared_area, union_area }
import ./detection { Detection }
import ./lineup { Lineup }
import ./target { Target }

pub data Contest { targets: [Target], detections: [Detection], least: Threshold }

// The targets are in order of number, and the detections in order of line, with no repeats.
pub fn Contest.is_in_order(self) -> Bool {
  claim result == @is_ordered()

  for i in 1..@targets.size {
    if @targets[i - 1].number >= @targets[i].number { return false }
  }

  for i in 1..@detections.size {
    if @detections[i - 1].line >= @detections[i].line { return false }
  }

  true
}

pub spec fn Contest.is_ordered(self) -> Bool {
  (every later in 0..@targets.size {
    every earlier in 0..later { @targets[earlier].number < @targets[later].number }
  })
    and every later in 0..@detections.size {
      every earlier in 0..later { @detections[earlier].line < @detections[later].line }
    }
}

pub spec fn Contest.can_pair(self, target: Int, detection: Int) -> Bool {
  @targets.get(target) is some(part)
    and @detections.get(detection) is some(told)
    and overlap_enough(part.box, told.box, @least)
}

// Whether the first pair comes no later than the second: due parts first, then greater overlap,
// lower part number and earlier line.
pub spec fn Contest.prefers(
  self,
  target: Int,
  detection: Int,
  other_target: Int,
  other_detection: Int,
) -> Bool {
  (some(a), some(b)) = (@targets.get(target), @detections.get(detection)) else return false
  (some(c), some(d)) =
    (@targets.get(other_target), @detections.get(other_detection)) else return false
  lead = shared_area(a.box, b.box) * union_area(c.box, d.box)
    - shared_area(c.box, d.box) * union_area(a.box, b.box)
  if a.is_due != c.is_due { return a.is_due }
  if lead != 0 { return lead > 0 }
  if a.number != c.number { a.number < c.number } else { b.line <= d.line }
}

// The two are given by their indexes.
type Pair { target: Size, detection: Size, is_due: Bool, overlap: Overlap }

fn Contest.pair(self, target: Size, detection: Size) -> Pair? {
  claim (result is not none) == @can_pair(target, detection)
  claim if result is some(pair) {
    pair.target == target and pair.detection == detection and @has(pair)
  }

  overlap = try @targets[target].box.overlap(@detections[detection].box, @least)
  Pair { target, detection, is_due: @targets[target].is_due, overlap }
}

fn Pair.is_before(self, other: Pair) -> Bool {
  if @is_due != other.is_due { return @is_due }
  if @overlap.exceeds(other.overlap) { return true }
  if other.overlap.exceeds(@overlap) { return false }
  (@target, @detection) < (other.target, other.detection)
}

// Returns the better of the best pair so far and the one of these two, if they make one.
fn Contest.better(self, best: Pair?, target: Size, detection: Size) -> Pair? {
  proved require @is_ordered(), if best is some(pair) { @has(pair) }
  claim result == best
    or (result is some(pair)
      and @has(pair)
      and pair.target == target
      and pair.detection == detection)
  claim @is_as_good(result, target, detection)
  claim every other_target: Size {
    every other_detection: Size {
      if @is_as_good(best, other_target, other_detection) {
        @is_as_good(result, other_target, other_detection)
      }
    }
  } by {
    if best is some(pair) {
      preference_is_transitive(
        self, target, detection, pair.target, pair.detection, other_target, other_detection,
      )
    }
  }

  pair = @pair(target, detection) else return best
  if best is some(leader) and not pair.is_before(leader) { best } else { pair }
}

// Each list gives the index of a member's partner.
pub type Pairing { pub readonly detection_of: List<Size?>, pub readonly target_of: List<Size?> }
  claim every target, partner in @detection_of {
    if partner is some(detection) {
      detection < @target_of.size and @target_of[detection] == target
    }
  }
  claim every detection, partner in @target_of {
    if partner is some(target) {
      target < @detection_of.size and @detection_of[target] == detection
    }
  }

// Every pair that's kept overlaps enough, and every other that does has lost a member to a pair
// that comes before it. Only the rule's own pairing is like that.
pub spec fn Pairing.follows_the_rule(self, contest: Contest) -> Bool {
  @fits(contest) and every target in 0..contest.targets.size {
    every detection in 0..contest.detections.size {
      if contest.can_pair(target, detection) { @has_settled(contest, target, detection) }
    }
  }
}

pub spec fn Pairing.fits(self, contest: Contest) -> Bool {
  @detection_of.size == contest.targets.size
    and @target_of.size == contest.detections.size
    and every target, partner in @detection_of {
      if partner is some(detection) { contest.can_pair(target, detection) }
    }
}

pub spec fn Pairing.has_settled(self, contest: Contest, target: Int, detection: Int) -> Bool {
  (@detection_of.get(target) is some(some(kept))
      and contest.prefers(target, kept, target, detection))
    or (@target_of.get(detection) is some(some(kept))
      and contest.prefers(kept, detection, target, detection))
}

pub fn Pairing.new(contest: Contest) -> Pairing {
  require contest.is_in_order()
  claim result.follows_the_rule(contest)

  var pairing = Pairing {
    detection_of: List.filled(contest.targets.size, none),
    target_of: List.filled(contest.detections.size, none),
  }

  targets = Lineup(contest.targets.map(target => target.box))
  detections = Lineup(contest.detections.map(detection => detection.box))

  // Each target here waits for the next, which has a better claim to its best detection. That one
  // is paired before it's removed, so the number of steps is at most three for each target.
  var waiting = List<Size>()
  for first in 0..contest.targets.size {
    invariant pairing.is_sound(contest) and waiting.is_empty()

    waiting.push(first)
    while waiting.pop() is some(target) {
      invariant pairing.is_sound(contest)
      invariant every done in 0..first + 1 {
        waiting.has(done) or pairing.is_done_with(contest, done)
      }

      if pairing.detection_of[target] is not none { continue }
      wanted = pairing.best_for_target(contest, target, detections) else continue
      best =
        pairing.best_for_detection(contest, wanted.detection, targets) else panic("`wanted` is one")
      if best.target == target {
        pairing.keep(best)
      } else {
        waiting.push(target)
        waiting.push(best.target)
      }
    }
  }

  pairing
}

fn Pairing.keep(edit self, pair: Pair) {
  require @detection_of[pair.target] is none, @target_of[pair.detection] is none

  @detection_of[pair.target] = pair.detection
  @target_of[pair.detection] = pair.target
}

// Of the pairs with a detection that's still free.
fn Pairing.best_for_target(self, contest: Contest, target: Size, detections: Lineup) -> Pair? {
  proved require contest.is_ordered(), @fits(contest), target < contest.targets.size
  proved require every index, each in contest.detections { detections.has(index, each.box) }
  claim if result is some(best) {
    best.target == target and contest.has(best) and @target_of[best.detection] is none
  }

  claim every other, partner in @target_of {
    if partner is none { contest.is_as_good(result, target, other) }
  }

  var best: Pair? = none
  nearby = detections.near(contest.targets[target].box, contest.least)
  for done, near in nearby {
    invariant every earlier in nearby[..done] {
      if @target_of.get(earlier.index) is some(none) {
        contest.is_as_good(best, target, earlier.index)
      }
    }

    if @target_of[near.index] is none { best = contest.better(best, target, near.index) }
  }

  best
}

// Of the pairs with a target that's still free.
fn Pairing.best_for_detection(self, contest: Contest, detection: Size, targets: Lineup) -> Pair? {
  proved require contest.is_ordered(), @fits(contest), detection < contest.detections.size
  proved require every index, each in contest.targets { targets.has(index, each.box) }
  claim if result is some(best) { best.detection == detection and contest.has(best) }
  claim every other, partner in @detection_of {
    if partner is none { contest.is_as_good(result, other, detection) }
  }

  var best: Pair? = none
  nearby = targets.near(contest.detections[detection].box, contest.least)
  for done, near in nearby {
    invariant every earlier in nearby[..done] {
      if @detection_of.get(earlier.index) is some(none) {
        contest.is_as_good(best, earlier.index, detection)
      }
    }

    if @detection_of[near.index] is none { best = contest.better(best, near.index, detection) }
  }

  best
}
