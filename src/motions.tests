import ./helpers { ada, textbook }
import ./swing { State }

test "the textbook's pendulum moves as the textbook says" {
  expect observe(textbook, 0.9).motion == :repeating(1)
  expect observe(textbook, 1.06).motion == :repeating(1)
  expect observe(textbook, 1.078).motion == :repeating(2)
  expect observe(textbook, 1.081).motion == :repeating(4)
  expect observe(textbook, 1.0826).motion == :repeating(8)
  expect observe(textbook, 1.105).motion == :chaotic
  expect observe(textbook, 1.13).motion == :repeating(3)
  expect observe(textbook, 1.503).motion == :chaotic
}

test "a pendulum that goes over the top once per push is repeating" {
  expect observe(textbook, 1.4).motion == :repeating(1)
}

fn at(angle: F64, speed: F64) -> State { State { angle, speed } }

// The periods, rates and states in the next two tests come from a separate program. It took 1,000
// steps per push by the 3/8 rule, and measured separation by the linearized equation, with no twin.
test "up to the strongest push, both runs find the cycle that a separate program finds" {
  // Where a row has two states, they're on a cycle and on its mirror image. The step size decides
  // which of those a run lands on, in the separate program too.
  cycles_found: List<(Push, Period, F64, List<State>)> = [
    (1.6, 3, -1.056, [at(1.336736, 1.865443)]),
    (1.85, 2, -0.139, [at(0.788888, 0.380819), at(0.422322, 2.637543)]),
    (2.15, 1, -0.974, [at(0.199557, 2.244505)]),
    (2.5, 1, -1.874, [at(-0.436463, 2.855526)]),
    (2.8, 3, -0.112, [at(-3.000797, 1.710065)]),
    (3, 1, -2.376, [at(0.435247, 3.217127), at(1.327270, 1.060941)]),
  ]

  (push, period, rate, states) = each(cycles_found)
  observation = observe(ada, push)
  expect observation.motion == :repeating(period)
  for run in [observation.coarse, observation.fine] {
    expect run.rate().is_near(rate, 0.02)
    cycle = run.samples[..period]
    expect cycle.any(sample => states.any(state => swing.distance(sample, state) < 1e-3))
  }
}

test "both runs of a chaotic motion separate at the rate that a separate program finds" {
  rates: List<(Push, F64)> = [(1.09, 0.194), (1.105, 0.714), (1.75, 1.182), (2.9, 1.070)]
  (push, rate) = each(rates)
  observation = observe(ada, push)
  expect observation.motion == :chaotic

  // Two programs follow different chaotic paths, so their averages agree only roughly.
  for run in [observation.coarse, observation.fine] { expect run.rate().is_near(rate, 0.1 * rate) }
}

test "chaos that would die out after 6,144 pushes still counts" {
  // If it went on, the fine run would settle on period 40.
  expect observe(pendulum.for_account("u180"), 1.089).motion == :chaotic
}

test "right at a doubling, the motion is undecided" {
  expect observe(textbook, 1.06637).motion == :undecided  // The cycle loses stability at 1.066374.
}

fn made_up(cycle_length: Int, stretch_rates: [F64]) -> Run {
  samples = List.filled_by(256, i => State { angle: 0.0, speed: F64(i % cycle_length) })
  push_rates = stretch_rates.last_items(1).flat_map(last => List.filled(256, last))
  Run { step_size: :coarse, discarded: 256, samples, push_rates, stretch_rates }
}

const growing = [0.5; 8]

test "step sizes that disagree leave the motion undecided" {
  kinds = [made_up(2, [-0.5]), made_up(4, [-0.5]), made_up(256, growing), made_up(256, [0.0; 8])]
  verdicts: List<Motion> = [:repeating(2), :repeating(4), :chaotic, :undecided]
  coarse = each(0..kinds.size)
  fine = each(0..kinds.size)
  expected = if coarse == fine { verdicts[coarse] } else { :undecided }
  expect judge(kinds[coarse], kinds[fine]) == expected
}

test "one stretch without growth, at either step size, rules out chaos" {
  var rates = growing
  rates[each(0..growing.size)] = each(0.01, -0.1, F64.nan())
  expect judge(made_up(256, rates), made_up(256, growing)) == :undecided
  expect judge(made_up(256, growing), made_up(256, rates)) == :undecided
}

test "growth that wasn't watched for long enough isn't chaos" {
  run = made_up(256, growing[..each(0, 7)])
  expect judge(run, run) == :undecided
}

test "an unstable cycle is neither repeating nor chaotic" {
  expect judge(made_up(2, growing), made_up(2, growing)) == :undecided
}
