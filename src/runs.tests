import math { tau }

const even = Pendulum { damping: 0.5, rhythm: 0.666667 }

test "at rest, separation shrinks at the rate that the damping gives" {
  run = follow(even, 0, each(StepSize.all))
  expect run.period() == 1
  expect run.discarded == stretch_length
  expect run.growth.size == 1
  expect run.growth[0].is_near(-0.5 / 2.0 * tau / 0.666667, 0.002)
}

test "a slow wobble is given time to die away" {
  run = follow(even, 1.066, :coarse)
  expect run.period() == 1
  expect run.discarded > stretch_length
  expect run.growth.size == 1
}

test "a run that never settles keeps only its last stretches" {
  run = follow(even, 1.105, :coarse)
  expect run.period() is none
  expect run.discarded == 5888 and run.samples.size == 256
  expect run.growth.size == 8 and run.growth.all(growth => growth > 0.5)
}

test "the samples are the states that follow the discarded pushes" {
  push: Push = each(0.5, 1.066, 1.105, 3)
  step_size = each(StepSize.all)
  run = follow(even, push, step_size)

  simulator = Simulator.new(even, push, step_size)
  var state = State { angle: 0.0, speed: 1.9 }, states = List<State>()
  for _ in 0..run.discarded + 256 {
    state = simulator.after_push([state, state])[0]
    states.push(state)
  }

  expect run.samples == states[run.discarded..]
}

test "separation is judged over the last 8 stretches, or the last one if the run settled" {
  push: Push = each(1.066, 1.105)
  run = follow(even, push, :coarse)

  simulator = Simulator.new(even, push, :coarse)
  var twins = Twins.new(), growth = List<F64>()
  for _ in 0..run.discarded / 256 + 1 { growth.push(twins.watch_stretch(simulator).1) }

  expect run.growth == growth.last_items(if push == 1.066 { 1 } else { 8 })
}

test "the twin is put back 1e-8 away after each push" (pendulum: Pendulum, push: Push) {
  simulator = Simulator.new(pendulum, push, :coarse)
  var twins = Twins.new()
  for _ in 0..20 {
    expect swing.distance(twins.state, twins.twin).is_near(1e-8, 1e-13)
    _ = twins.take_push(simulator)
  }
}

fn wobbling(size: F64, growth: F64) -> Run {
  samples = List.filled_by(256, i => State { angle: 0.0, speed: F64(i % 2) * size })
  Run { step_size: :coarse, discarded: 256, samples, growth: [growth] }
}

test "a faint wobble isn't trusted as a doubled cycle" {
  expect wobbling(1e-7, -0.1).period() == 1
  expect wobbling(1e-5, -0.1).period() is none
  expect wobbling(1e-2, -0.1).period() == 2
}

test "a cycle that nearby starts don't approach isn't trusted" {
  expect wobbling(0.0, each(0.0, 0.001, F64.nan())).period() is none
}
