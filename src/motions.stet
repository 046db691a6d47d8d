// Decides whether a motion is repeating, chaotic or undecided.
import ./cycles { Period }
import ./pendulum { Pendulum }
import ./runs { Run }
import ./swing { Push }

pub type Motion = repeating(Period) | chaotic | undecided

// Separation counts as growing above this rate, which multiplies it by 13 in a stretch.
pub const growing_rate = 0.01

// A verdict with its evidence. Only this module can make one, so the two always belong together.
pub type Observation {
  pub readonly push: Push,
  pub readonly coarse: Run,
  pub readonly fine: Run,
  pub readonly motion: Motion,
}
  claim @coarse.step_size == :coarse and @fine.step_size == :fine
  // SPEC.md's rules for a verdict are these two. They go both ways, so a verdict is neither guessed
  // nor withheld, and anything else stays undecided.
  //
  // A reported period is the smallest that repeats within tolerance, at both step sizes.
  claim every period: Period {
    (@motion == :repeating(period)) == (settled_on(@coarse, period) and settled_on(@fine, period))
  }
  // Motion is called chaotic only when separation keeps growing at both step sizes, and no cycle
  // was seen at either.
  claim (@motion is :chaotic) == (is_chaotic(@coarse) and is_chaotic(@fine))
  // A run that has settled is given its own cycle's rate, whatever the verdict.
  claim has_cycle_rate(@coarse) and has_cycle_rate(@fine)
  // A motion that's called repeating is never shown a rate of zero or more.
  claim if @motion is :repeating(_) { @coarse.rate() < 0.0 and @fine.rate() < 0.0 }

// The specs spell out the numbers that README.md promises, so that a change to one is noticed.
spec fn is_smallest_period(run: Run, period: Int) -> Bool {
  cycles.repeats(run.samples, period, 1e-6)
    and every shorter in 1..period { not cycles.repeats(run.samples, shorter, 1e-6) }
}

spec fn settled_on(run: Run, period: Period) -> Bool {
  is_smallest_period(run, period)
    and (every shorter in 1..period { not cycles.repeats(run.samples, shorter, 1e-3) })
    and runs.cycle_rate(run, period) < 0.0
}

// Probe shows both of these rates.
spec fn has_cycle_rate(run: Run) -> Bool {
  period = run.period() else return true
  rate = runs.cycle_rate(run, period)
  run.rate() == rate and run.slowest_rate() == rate
}

spec fn is_chaotic(run: Run) -> Bool { grew_throughout(run) and never_repeats(run) }

spec fn never_repeats(run: Run) -> Bool {
  every period in 1..=64 { not cycles.repeats(run.samples, period, 1e-6) }
}

spec fn grew_throughout(run: Run) -> Bool {
  run.stretch_rates.size == 8 and every rate in run.stretch_rates { rate > 0.01 }
}

pub fn observe(pendulum: Pendulum, push: Push) -> Observation uses nothing {
  // Both runs are of the pendulum and the push that were asked for.
  claim result.push == push
  claim identical(result.coarse, runs.follow(pendulum, push, :coarse))
  claim identical(result.fine, runs.follow(pendulum, push, :fine))

  coarse = runs.follow(pendulum, push, :coarse)
  fine = runs.follow(pendulum, push, :fine)
  Observation { push, motion: judge(coarse, fine), coarse, fine }
}

fn judge(coarse: Run, fine: Run) -> Motion {
  claim every period: Period {
    (result == :repeating(period)) == (settled_on(coarse, period) and settled_on(fine, period))
  }

  claim (result is :chaotic) == (is_chaotic(coarse) and is_chaotic(fine))

  if coarse.period() is some(period) and fine.period() == period { return :repeating(period) }
  if shows_chaos(coarse) and shows_chaos(fine) { :chaotic } else { :undecided }
}

fn shows_chaos(run: Run) -> Bool {
  claim result == is_chaotic(run)

  run.stretch_rates.size == runs.judged_stretches
    and run.stretch_rates.all(rate => rate > growing_rate)
    and cycles.smallest_period(run.samples, runs.tolerance) is none
}
