import ./swing { Push }

fn probe(push: Push) -> Observation { motions.observe(pendulum.for_account("ada"), push) }

test "the evidence for chaos has each run's slowest stretch, and the fine run's samples" {
  expect evidence(probe(1.09)) == """
    Push 1.09000: chaotic

    steps per push  pushes discarded  period  separation rate  slowest stretch
                64              5888       -           +0.189           +0.178
               128              5888       -           +0.185           +0.173

    after push      angle     speed
          5889  -0.382198  2.013418
          5890  -0.061261  1.865159
          5891  -0.555924  2.025066
          5892  -0.104949  1.910675
          5893  -0.268502  1.989158
          5894  -0.067807  1.873283
          5895  -0.494643  2.023866
          5896  -0.082306  1.890092

    """
}

test "the evidence for an undecided push shows how the step sizes disagree" {
  cases: List<(Push, Text, Text)> = [
    (1.08825, "64 5888 - -0.000 -0.000", "128 3584 8 -0.001 -0.001"),   // Only one has settled.
    (1.08902, "64 5888 - -0.000 -0.013", "128 5888 - +0.024 +0.017"),   // Only one is chaotic.
    (1.08909, "64 1280 24 -0.005 -0.005", "128 512 48 -0.028 -0.028"),  // The periods differ.
  ]

  (push, coarse, fine) = each(cases)
  observation = probe(push)
  lines = evidence(observation).lines().map(line => line.words().list().join(" "))
  expect lines[0] == "Push {push}: undecided"
  expect lines[3] == coarse and lines[4] == fine

  // One run's period isn't a verdict, so eight samples are listed.
  run = observation.fine
  expect lines[7..] == List.filled_by(8, i => {
    "{run.discarded + i + 1} {run.samples[i].angle.to_fixed(6)} {run.samples[i].speed.to_fixed(6)}"
  })
}

test "a run's row has the mean and the least of its stretches, wherever that is" {
  var stretch_rates = List.filled(8, 0.5)
  stretch_rates[each(0..stretch_rates.size)] = -0.3
  run = Run { step_size: :fine, discarded: 5888, samples: [], push_rates: [], stretch_rates }
  expect run_row(run) == ["128", "5888", "-", "+0.400", "-0.300"]
}

test "a period is printed as it is" {
  period = each(1..=64)
  expect verdict(:repeating(period)) == "period {period}"
}

test "a long cycle is listed in full" {
  lines = evidence(probe(1.08899)).lines()  // The separate program in motions.tests finds 32 too.
  expect lines[0] == "Push 1.08899: period 32"
  expect lines[7..].size == 32
}
