const round_numbers = Pendulum { damping: 0.5, rhythm: 0.665 }

fn after_pushes(push: Push, step_size: StepSize, count: Int) -> State {
  simulator = Simulator.new(round_numbers, push, step_size)
  var state = start
  for _ in 0..count { state = simulator.after_push([state, start])[0] }
  state
}

test "with no push, the pendulum comes to rest" {
  expect distance(after_pushes(0, each(StepSize.all), 20), State { angle: 0.0, speed: 0.0 }) < 1e-12
}

test "a gentle push gives the textbook response of a linear oscillator" {
  stiffness = 1.0 - 0.665 * 0.665
  drag = 0.5 * 0.665
  scale = 0.001 / (stiffness * stiffness + drag * drag)
  expected = State { angle: scale * stiffness, speed: scale * drag * 0.665 }
  expect distance(after_pushes(0.001, each(StepSize.all), 20), expected) < 1e-8
}

test "the step sizes differ, but agree closely over a push of any strength" (push: Push) {
  gap = distance(after_pushes(push, :coarse, 1), after_pushes(push, :fine, 1))
  expect 0.0 < gap < 0.01
}

// Solves README.md's equation for one push by the midpoint method, sharing no code with Simulator.
fn plain_push(pendulum: Pendulum, push: Push, before: State) -> State {
  (damping, rhythm) = (F64(pendulum.damping), F64(pendulum.rhythm))
  steps = 20_000
  step = 2.0 * pi / rhythm / F64(steps)
  var angle = before.angle, speed = before.speed
  for i in 0..steps {
    time = F64(i) * step
    half_angle = angle + step / 2.0 * speed
    half_speed =
      speed + step / 2.0 * (F64(push) * (rhythm * time).cos() - damping * speed - angle.sin())
    torque = F64(push) * (rhythm * (time + step / 2.0)).cos()
    angle += step * half_speed
    speed += step * (torque - damping * half_speed - half_angle.sin())
  }

  State { angle, speed }
}

test "any pendulum follows its equation, at any push" (pendulum: Pendulum, push: Push) {
  starts = [start, State { angle: -1.0, speed: 0.5 }]
  coarse = Simulator.new(pendulum, push, :coarse).after_push(starts)
  fine = Simulator.new(pendulum, push, :fine).after_push(starts)
  for i, before in starts {
    expected = plain_push(pendulum, push, before)
    expect distance(coarse[i], expected) < 1e-2
    expect distance(fine[i], expected) < 1e-3
    expect coarse[i].angle.abs() <= pi and fine[i].angle.abs() <= pi
  }
}

test "distance counts both angle and speed, and goes the short way around" {
  origin = State { angle: 0.0, speed: 0.0 }
  expect distance(origin, State { angle: 0.3, speed: -0.4 }).is_near(0.5, 1e-12)
  expect distance(origin, State { angle: 3.0 * tau, speed: 0.0 }) < 1e-12

  left_of_top = State { angle: 0.01 - pi, speed: 1.0 }
  right_of_top = State { angle: pi - 0.01, speed: 1.0 }
  expect distance(left_of_top, right_of_top).is_near(0.02, 1e-12)
}
