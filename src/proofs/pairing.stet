// Why keeping pairs that are the best for both members follows the rule.
part of pairing

spec fn Contest.has(self, pair: Pair) -> Bool {
  if not @can_pair(pair.target, pair.detection) { return false }
  (target, detection) = (@targets[pair.target], @detections[pair.detection])
  pair.is_due == target.is_due
    and pair.overlap.shared == shared_area(target.box, detection.box)
    and pair.overlap.union == union_area(target.box, detection.box)
}

// Whether these two make no pair that comes before `best`.
spec fn Contest.is_as_good(self, best: Pair?, target: Int, detection: Int) -> Bool {
  not @can_pair(target, detection)
    or (best is some(pair) and @prefers(pair.target, pair.detection, target, detection))
}

// The rule holds of every pair that has lost a member so far.
spec fn Pairing.is_sound(self, contest: Contest) -> Bool {
  @fits(contest) and every target in 0..contest.targets.size {
    every detection in 0..contest.detections.size {
      if contest.can_pair(target, detection) {
        (@detection_of[target] is none and @target_of[detection] is none)
          or @has_settled(contest, target, detection)
      }
    }
  }
}

// The target is paired, or has no free detection to pair with.
spec fn Pairing.is_done_with(self, contest: Contest, target: Int) -> Bool {
  @detection_of.get(target) is some(some(_)) or every detection, partner in @target_of {
    partner is not none or not contest.can_pair(target, detection)
  }
}

proof fn preference_is_transitive(
  contest: Contest,
  t1: Int,
  d1: Int,
  t2: Int,
  d2: Int,
  t3: Int,
  d3: Int,
) {
  claim if contest.can_pair(t1, d1)
      and contest.can_pair(t2, d2)
      and contest.can_pair(t3, d3)
      and contest.prefers(t1, d1, t2, d2)
      and contest.prefers(t2, d2, t3, d3) {
    contest.prefers(t1, d1, t3, d3)
  }

  // Overlaps are compared by multiplying across, which is only an order if no union is empty.
  if contest.can_pair(t1, d1) and contest.can_pair(t2, d2) and contest.can_pair(t3, d3) {
    (a1, a2, a3) = (contest.targets[t1].box, contest.targets[t2].box, contest.targets[t3].box)
    (b1, b2, b3) =
      (contest.detections[d1].box, contest.detections[d2].box, contest.detections[d3].box)
    fractions_are_ordered(
      shared_area(a1, b1),
      union_area(a1, b1),
      shared_area(a2, b2),
      union_area(a2, b2),
      shared_area(a3, b3),
      union_area(a3, b3),
    )
  }
}

// If a/b >= c/d >= e/f, then a/b >= e/f, and they're only equal if all three are.
proof fn fractions_are_ordered(a: Int, b: Int, c: Int, d: Int, e: Int, f: Int) {
  require b > 0, d > 0, f > 0
  claim if a * d >= c * b and c * f >= e * d {
    a * f >= e * b and (a * f == e * b) == (a * d == c * b and c * f == e * d)
  }

  // The gap from the first to the last is made of the two gaps between.
  prove (a * f - e * b) * d == (a * d - c * b) * f + (c * f - e * d) * b
}
