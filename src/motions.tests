import ./swing { State }

// The pendulum in chapter 12 of Taylor's Classical Mechanics.
const textbook = Pendulum { damping: 0.5, rhythm: 0.666667 }

test "the textbook's pendulum moves as the textbook says" {
  expect observe(textbook, 0.9).motion == :repeating(1)
  expect observe(textbook, 1.06).motion == :repeating(1)
  expect observe(textbook, 1.078).motion == :repeating(2)
  expect observe(textbook, 1.081).motion == :repeating(4)
  expect observe(textbook, 1.0826).motion == :repeating(8)
  expect observe(textbook, 1.105).motion == :chaotic
  expect observe(textbook, 1.13).motion == :repeating(3)
  expect observe(textbook, 1.503).motion == :chaotic
}

test "a pendulum that goes over the top once per push is repeating" {
  expect observe(textbook, 1.4).motion == :repeating(1)
}

test "right at a doubling, the motion is undecided" {
  expect observe(textbook, 1.06637).motion == :undecided  // The cycle loses stability at 1.066374.
}

fn made_up(cycle_length: Int, growth: [F64]) -> Run {
  samples = List.filled_by(256, i => State { angle: 0.0, speed: F64(i % cycle_length) })
  Run { step_size: :coarse, discarded: 256, samples, growth }
}

const growing = [0.5; 8]

test "step sizes that disagree leave the motion undecided" {
  kinds = [made_up(2, [-0.5]), made_up(4, [-0.5]), made_up(256, growing), made_up(256, [0.0; 8])]
  verdicts: List<Motion> = [:repeating(2), :repeating(4), :chaotic, :undecided]
  coarse = each(0..4)
  fine = each(0..4)
  expected = if coarse == fine { verdicts[coarse] } else { :undecided }
  expect judge(kinds[coarse], kinds[fine]) == expected
}

test "one stretch without growth, at either step size, rules out chaos" {
  var growth = growing
  growth[each(0..8)] = each(0.01, -0.1, F64.nan())
  expect judge(made_up(256, growth), made_up(256, growing)) == :undecided
  expect judge(made_up(256, growing), made_up(256, growth)) == :undecided
}

test "growth that wasn't watched for long enough isn't chaos" {
  run = made_up(256, growing[..each(0, 7)])
  expect judge(run, run) == :undecided
}

test "an unstable cycle is neither repeating nor chaotic" {
  expect judge(made_up(2, growing), made_up(2, growing)) == :undecided
}
