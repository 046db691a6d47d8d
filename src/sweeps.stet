// Sweeps the push strength over a range.
import parallel
import ./motions { Motion, Observation }
import ./pendulum { Pendulum }
import ./runs
import ./swing { Push, Strength }

pub type Step = Strength where it > 0, "must be above 0"

pub data Range { from: Push, to: Push, step: Step } where from <= to

// Every student's road to chaos lies inside this range.
pub const class_range = Range { from: 1.04, to: 1.11, step: 0.0005 }

// Returns the smallest round step that crosses the range in about a screenful or two.
pub fn round_step(from: Push, to: Push) -> Step {
  steps: [Step] = [
    0.00001, 0.00002, 0.00005, 0.0001, 0.0002, 0.0005, 0.001, 0.002, 0.005, 0.01, 0.02,
  ]
  steps.first_where(step => to - from <= step * 80) else 0.05
}

pub fn Range.pushes(self) -> List<Push> {
  // The sweep begins at `from`, skips no step, and stops at the last one that isn't past `to`.
  claim every i, push in result { push.units == @from.units + i * @step.units and push <= @to }
  claim @from.units + result.size * @step.units > @to.units

  count = (@to - @from).units / @step.units + 1
  var pushes = List<Push>()
  for i in 0..count { pushes.push(@from + @step * i) }
  pushes
}

// What a diagram needs to know about one push.
pub data Row { push: Push, motion: Motion, rate: F64, angles: List<F64> }

// Every push begins from the same start, so a row doesn't depend on the others.
pub fn sweep(pendulum: Pendulum, range: Range) -> List<Row> {
  claim result.size == range.pushes().size
  claim every i, row in result {
    row.push == range.pushes()[i] and row.motion == motions.observe(pendulum, row.push).motion
  }

  claim every row in result { identical(row, row_at(pendulum, row.push)) }

  parallel.map(range.pushes(), push => row_at(pendulum, push))
}

fn row_at(pendulum: Pendulum, push: Push) -> Row {
  // A row's rate and points come from the fine run: one cycle, or else the whole last stretch.
  spec fine = motions.observe(pendulum, push).fine
  claim identical(result.rate, fine.rate())
  claim if result.motion is :repeating(period) { result.rate == runs.cycle_rate(fine, period) }
  claim result.angles.size == if result.motion is :repeating(period) { period } else { 256 }
  claim every i, angle in result.angles { identical(angle, fine.samples[i].angle) }

  observation = motions.observe(pendulum, push)
  run = observation.fine
  count = if observation.motion is :repeating(period) { period } else { run.samples.size }
  Row {
    push,
    motion: observation.motion,
    rate: run.rate(),
    angles: run.samples[..count].map(sample => sample.angle),
  }
}

// Whether a sweep of the class's range visits this push: from 1.04 to 1.11, by steps of 0.0005.
pub spec fn is_searched(push: Push) -> Bool { 1.04 <= push <= 1.11 and push.units % 50 == 0 }

// Returns the weakest push in the class's range whose motion is chaotic.
pub fn first_chaos(pendulum: Pendulum) -> Push? {
  claim if result is some(push) {
    is_searched(push) and motions.observe(pendulum, push).motion is :chaotic
  }

  // No chaotic push is passed over, so the result is none only if there isn't one.
  claim every push: Push {
    if is_searched(push) and motions.observe(pendulum, push).motion is :chaotic {
      result is some(first) and first <= push
    }
  }

  observe_first_chaos(pendulum)?.push
}

// Returns that same push with its evidence.
pub fn observe_first_chaos(pendulum: Pendulum) -> Observation? {
  claim if result is some(first) {
    is_searched(first.push)
      and first.motion is :chaotic
      and identical(first, motions.observe(pendulum, first.push))
  }

  claim every push: Push {
    if is_searched(push) and motions.observe(pendulum, push).motion is :chaotic {
      result is some(first) and first.push <= push
    }
  }

  for done, push in class_range.pushes() {
    invariant every earlier: Push {
      if is_searched(earlier) and earlier.units < 104_000 + 50 * done {
        motions.observe(pendulum, earlier).motion is not :chaotic
      }
    }

    observation = motions.observe(pendulum, push)
    if observation.motion is :chaotic { return observation }
  }

  none
}

// Returns a range from just before the first doubling to just inside chaos. Further on, the swings
// are so wide that they would squeeze the branches into a few columns.
pub fn road_to_chaos(pendulum: Pendulum) -> Range {
  // The diagram has a line for the answer table's first chaotic push.
  claim if first_chaos(pendulum) is some(chaos) { result.pushes().has(chaos) }

  // With no chaos to aim at, it shows all that was searched.
  claim if first_chaos(pendulum) is none { result == class_range }

  // From 1.04 on, it has no chaotic line before that push.
  claim every push in result.pushes() {
    if push >= 1.04 and motions.observe(pendulum, push).motion is :chaotic {
      first_chaos(pendulum) is some(first) and first <= push
    }
  }

  chaos = first_chaos(pendulum) else return class_range
  road = Range { from: chaos - 0.022, to: chaos + 0.006, step: class_range.step }
  prove road.pushes()[44] == chaos
  road
}
