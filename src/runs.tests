import math { tau }
import ./helpers { ada, textbook }

test "at rest, separation shrinks at the rate that the damping gives" {
  run = follow(textbook, 0, each(StepSize.all))
  expect run.period() == 1
  expect run.discarded == stretch_length
  expect run.stretch_rates.size == 1
  expect run.rate().is_near(-0.5 / 2.0 * tau / 0.666667, 0.002)
}

test "a slow wobble is given time to die away" {
  run = follow(textbook, 1.066, :coarse)
  expect run.period() == 1
  expect run.discarded > stretch_length
  expect run.slowest_rate() == run.rate()
}

test "a run that never settles keeps only its last stretches" {
  run = follow(textbook, 1.105, :coarse)
  expect run.period() is none
  expect run.discarded == 5888 and run.samples.size == 256
  expect run.stretch_rates.size == 8 and run.stretch_rates.all(rate => rate > 0.5)
}

test "the samples are the states that follow the discarded pushes" {
  push: Push = each(0.5, 1.066, 1.105, 3)
  step_size = each(StepSize.all)
  run = follow(textbook, push, step_size)

  simulator = Simulator.new(textbook, push, step_size)
  var state = State { angle: 0.0, speed: 1.9 }, states = List<State>()
  for _ in 0..run.discarded + 256 {
    state = simulator.after_push([state, state])[0]
    states.push(state)
  }

  expect run.samples == states[run.discarded..]
}

// The run has to be judged on just these rates: its cycle's, or those of its last stretches.
fn expect_rates(run: Run, rates: [F64]) {
  if run.period() is none { expect run.stretch_rates == rates } else { expect rates.size == 1 }
  expect run.rate() == rates.sum() / F64(rates.size)
  expect rates.has(run.slowest_rate()) and rates.all(rate => rate >= run.slowest_rate())
}

test "separation is judged over the last 8 stretches, or the last one if the run settled" {
  push: Push = each(1.066, 1.105)
  run = follow(textbook, push, :coarse)

  simulator = Simulator.new(textbook, push, :coarse)
  var twins = Twins.new(), rates = List<F64>()
  for _ in 0..run.discarded / 256 + 1 { rates.push(mean(twins.watch_stretch(simulator).1)) }

  expect run.stretch_rates == rates[1..].last_items(8)
  expect_rates(run, rates.last_items(if push == 1.066 { 1 } else { 8 }))
}

test "the twin is put back 1e-8 away after each push" (pendulum: Pendulum, push: Push) {
  simulator = Simulator.new(pendulum, push, :coarse)
  var twins = Twins.new()
  for _ in 0..20 {
    expect swing.distance(twins.state, twins.twin).is_near(1e-8, 1e-13)
    _ = twins.take_push(simulator)
  }
}

fn wobbling(size: F64, rate: F64) -> Run {
  samples = List.filled_by(256, i => State { angle: 0.0, speed: F64(i % 2) * size })
  push_rates = List.filled(256, rate)
  Run { step_size: :coarse, discarded: 256, samples, push_rates, stretch_rates: [rate] }
}

test "a faint wobble isn't trusted as a doubled cycle" {
  expect wobbling(1e-7, -0.1).period() == 1
  expect wobbling(1e-5, -0.1).period() is none
  expect wobbling(1e-2, -0.1).period() == 2
}

test "a cycle that nearby starts don't approach isn't trusted" {
  expect wobbling(0.0, each(0.0, 0.001, F64.nan())).period() is none
}

test "a cycle of any length is trusted by the sign of its rate over whole cycles" {
  period = each(1..=64)
  rate = each(-0.001, 0.001)

  // The pushes of a cycle are far from its rate, so a part of one can outweigh all the rest.
  swing_size = each(-2.0, 2.0)
  push_rates = List.filled_by(256, i => {
    rate + swing_size * (F64(i % period) - F64(period - 1) / 2.0)
  })

  samples = List.filled_by(256, i => State { angle: 0.0, speed: F64(i % period) })
  run = Run {
    step_size: :fine,
    discarded: 256,
    samples,
    push_rates,
    stretch_rates: [mean(push_rates)],
  }

  expect (run.period() == period) == (rate < 0.0)
}

// Returns how one push from `state` moves a small offset, by the slope between two nearby starts.
fn carried(simulator: Simulator, state: State, offset: State) -> State {
  scale = 1e-5 / offset.angle.hypot(offset.speed)
  [ahead, behind] = simulator.after_push([
    State { angle: state.angle + scale * offset.angle, speed: state.speed + scale * offset.speed },
    State { angle: state.angle - scale * offset.angle, speed: state.speed - scale * offset.speed },
  ])

  State {
    angle: swing.without_turns(ahead.angle - behind.angle) / (2.0 * scale),
    speed: (ahead.speed - behind.speed) / (2.0 * scale),
  }
}

// Returns a cycle's true rate, with no twin and no averaging. It comes from the larger eigenvalue
// of the matrix that takes an offset once around the cycle, which is its Floquet multiplier.
fn floquet_rate(simulator: Simulator, cycle: [State]) -> F64 {
  var left = State { angle: 1.0, speed: 0.0 }, right = State { angle: 0.0, speed: 1.0 }
  for state in cycle {
    left = carried(simulator, state, left)
    right = carried(simulator, state, right)
  }

  half_trace = (left.angle + right.speed) / 2.0
  determinant = left.angle * right.speed - right.angle * left.speed
  gap = half_trace * half_trace - determinant
  multiplier = if gap < 0.0 { determinant.sqrt() } else { half_trace.abs() + gap.sqrt() }
  multiplier.ln() / F64(cycle.size)
}

test "in the windows of chaos, every cycle gets its true rate" {
  set_time_limit(120s)
  windows: List<(Push, Push)> = [
    (1.08937, 1.0894),
    (1.09005, 1.09008),
    (1.09067, 1.09083),
    (1.09279, 1.0928),
    (1.09387, 1.09401),
    (1.0963, 1.09678),
    (1.09696, 1.09697),
  ]

  step_size = each(StepSize.all)
  var periods = Set<Int>()
  for (from, to) in windows {
    for units in from.units..=to.units {
      push: Push = swing.Strength.units(units)
      run = follow(ada, push, step_size)
      period = run.period() else continue
      periods.add(period)
      rate = floquet_rate(Simulator.new(ada, push, step_size), run.samples.last_items(period))
      expect run.rate().is_near(rate, 0.0005)  // That's half of the last digit that's shown.
    }
  }

  expect periods.has_all(Set.of([3, 5, 6, 7, 9, 10, 12, 14, 18, 20, 24]))
}

test "the steadiest cycles are within README.md's limit of their true rate" {
  push: Push = each(0, 0.776, 0.91, 1.348, 1.545, 3)
  step_size = each(StepSize.all)
  run = follow(ada, push, step_size)
  period = run.period() else panic("these pushes settle")
  rate = floquet_rate(Simulator.new(ada, push, step_size), run.samples.last_items(period))

  // At 1.545 the fine run has period 3, and the coarse run lands on a less steady cycle.
  expect rate.is_near(-2.375, 0.001) or (push == 1.545 and step_size == :coarse)
  expect run.rate().is_near(rate, 0.02)
}

// Returns the pushes discarded and the rates, by README.md's rules and with none of Run's code.
fn plain_run(pendulum: Pendulum, push: Push) -> (Int, List<F64>) {
  simulator = Simulator.new(pendulum, push, :coarse)
  var twins = Twins.new(), states = List<State>(), logs = List<F64>()
  for _ in 0..6144 {
    logs.push(twins.take_push(simulator).ln())
    states.push(twins.state)
    if states.size < 512 or states.size % 256 != 0 { continue }

    period = cycles.smallest_period(states.last_items(256), 1e-6) else continue
    if cycles.smallest_period(states.last_items(256), 1e-3) != period { continue }

    var count = 0
    while count + period <= 256 { count += period }
    rate = logs.last_items(count).sum() / F64(count)
    if rate < 0.0 { return (states.size - 256, [rate]) }
  }

  (5888, List.filled_by(8, i => logs[(16 + i) * 256..(17 + i) * 256].sum() / 256.0))
}

fn expect_plain_run(pendulum: Pendulum, push: Push) {
  run = follow(pendulum, push, :coarse)
  (discarded, rates) = plain_run(pendulum, push)
  expect run.discarded == discarded
  expect_rates(run, rates)
}

test "a run stops as soon as its cycle's rate is below zero" {
  // At each of these, a mean over 256 pushes is still above zero by then.
  push: Push = each(1.08909, 1.09084, 1.09178, 1.09671, 1.09672)
  expect_plain_run(ada, push)
}

test "any run has the rates that the rules give" (pendulum: Pendulum, push: Push) {
  set_time_limit(120s)
  expect_plain_run(pendulum, push)
}
