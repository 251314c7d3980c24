// Why a reader's lists always hold just the toggles of the column that it has come to.
part of sweep

spec fn toggled(toggles: [Int], start: Int, layer: Int, tick: Int) -> Int {
  toggles.count(toggle => has_toggled(toggle, start, layer, tick))
}

spec fn marked(marks: [Int], start: Int, probe: Probe) -> Int {
  marks.count(mark => {
    mark / (1 << toggle_bits) <= probe.column
      and has_toggled(mark % (1 << toggle_bits), start, probe.layer, probe.tick)
  })
}

spec fn Blur.has_passed(self, probe: Probe) -> Bool {
  @layer == probe.layer
    and @crossing.first <= probe.column < @crossing.full
    and @crossing.has_passed(probe.column, probe.tick)
}

spec fn passed(blurs: [Blur], probe: Probe) -> Int { blurs.count(blur => blur.has_passed(probe)) }

spec fn passed_by(indexes: [Size], blurs: [Blur], probe: Probe) -> Int {
  indexes.count(index => blurs.get(index) is some(blur) and blur.has_passed(probe))
}

spec fn marks_toggled(marks: [Int], start: Int, layer: Int, tick: Int) -> Int {
  marks.count(mark => has_toggled(mark % (1 << toggle_bits), start, layer, tick))
}

// The toggles are the marks', apart from pairs that cancel.
spec fn have_same_effect(toggles: [Int], marks: [Int]) -> Bool {
  every start: Tick {
    every layer: Layer {
      every tick: Tick {
        toggled(toggles, start, layer, tick) % 2 == marks_toggled(marks, start, layer, tick) % 2
      }
    }
  }
}

// The marks before `next` are those that are left of the column, and `lasting` stands for them.
spec fn are_merged(lasting: [Int], marks: [Int], next: Int, column: Int) -> Bool {
  0 <= next <= marks.size
    and is_ascending(marks)
    and is_ascending(lasting)
    and have_same_effect(lasting, marks[..next])
    and every index, mark in marks { (index < next) == (mark / (1 << toggle_bits) < column) }
}

// From the column on, the listed blurs stand for all those before `next`.
spec fn counts_as(passing: [Size], blurs: [Blur], next: Int, column: Int) -> Bool {
  0 <= next <= blurs.size and every probe: Probe {
    if probe.column >= column {
      passed_by(passing, blurs, probe) == passed(blurs[..next], probe)
    }
  }
}

// The blurs before `next` are those that begin left of the column, and `passing` stands for them.
spec fn are_listed(passing: [Size], blurs: [Blur], next: Int, column: Int) -> Bool {
  counts_as(passing, blurs, next, column)
    and (every index, blur in blurs { (index < next) == (blur.crossing.first < column) })
    and every later in 0..blurs.size {
      every earlier in 0..later { blurs[earlier].crossing.first <= blurs[later].crossing.first }
    }
}

proof fn a_mark_is_added_or_cancels(done: [Int], rest: [Int], marks: [Int], mark: Int) {
  require have_same_effect(done + rest, marks)

  spec toggle = mark % (1 << toggle_bits)

  claim have_same_effect(done + [toggle] + rest, marks + [mark])
  claim if done.last() == toggle {
    have_same_effect(done[..done.size - 1] + rest, marks + [mark])
  }

  if done.last() == toggle { prove done == done[..done.size - 1] + [toggle] }
}

proof fn merged_marks_are_all_that_count(
  lasting: [Int],
  marks: [Int],
  next: Int,
  end: Int,
  start: Tick,
  probe: Probe,
  column: Int,
) {
  require are_merged(lasting, marks, next, column + 1), are_merged(lasting, marks, next, end)
  require column <= probe.column < end

  claim marked(marks, start, probe) % 2 == toggled(lasting, start, probe.layer, probe.tick) % 2
}

proof fn listed_blurs_are_all_that_count(
  passing: [Size],
  blurs: [Blur],
  next: Int,
  column: Int,
  probe: Probe,
) {
  require counts_as(passing, blurs, next, column), column <= probe.column
  require every index in next..blurs.size { probe.column < blurs[index].crossing.first }

  claim passed(blurs, probe) == passed_by(passing, blurs, probe)
}
